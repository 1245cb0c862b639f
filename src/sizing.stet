// Measures the finished carton, and decides whether it fits.
import extra/space { Bounds }
import ./design { MaxSize }
import ./fold { Folded, Spot }
import ./net { Net }
import ./numbers { rounded, rounded_within }

pub type Lengths = (F64, F64, F64)

// Whether a length is within a limit, either as it's measured or once it's rounded.
spec fn is_within(length: F64, limit: F64) -> Bool {
  length <= limit + 1e-7 or rounded(length, 3) <= limit
}

spec fn are_within(lengths: Lengths, limits: Lengths) -> Bool {
  is_within(lengths.0, limits.0)
    and is_within(lengths.1, limits.1)
    and is_within(lengths.2, limits.2)
}

spec fn orders_of(lengths: Lengths) -> [Lengths] {
  (a, b, c) = lengths
  [(a, b, c), (a, c, b), (b, a, c), (b, c, a), (c, a, b), (c, b, a)]
}

spec fn is_sorted_from(sorted: Lengths, lengths: Lengths) -> Bool {
  is_longest_first(sorted) and any order in orders_of(lengths) { identical(order, sorted) }
}

spec fn is_longest_first(lengths: Lengths) -> Bool {
  not (lengths.0 < lengths.1 or lengths.1 < lengths.2)
}

// Whether a box can be turned to go in another, with no regard to which sides are the longest.
pub spec fn goes_in(lengths: Lengths, limits: Lengths) -> Bool {
  any (a, b, c) in orders_of(limits) { lengths.0 <= a and lengths.1 <= b and lengths.2 <= c }
}

pub spec fn goes_in_once_rounded(lengths: Lengths, limits: Lengths) -> Bool {
  any order in orders_of(limits) { are_within(lengths, order) }
}

// The sides of the smallest box around the board, each with the thickness added, longest first. The
// box is along the first panel's axes, so that the panel that's held can't decide whether it fits.
pub fn measure(net: Net, folded: Folded) -> Lengths {
  proved require folded.poses.size == net.panels.size

  spec spans = box_around_board(net, folded).size()
  claim is_sorted_from(
    result,
    (spans.x + net.thickness, spans.y + net.thickness, spans.z + net.thickness),
  )

  sides = box_around_board(net, folded).size()
  longest_first((sides.x + net.thickness, sides.y + net.thickness, sides.z + net.thickness))
}

// Unlike a tab's gap, a length is reported the same whatever its limit is.
pub fn reported(lengths: Lengths) -> Lengths {
  (rounded(lengths.0, 3), rounded(lengths.1, 3), rounded(lengths.2, 3))
}

// The lengths are as they were measured, and not as they're reported.
pub fn is_too_big(lengths: Lengths, max_size: MaxSize?) -> Bool {
  claim result == (max_size is some(given) and not are_within(lengths, longest_first(given)))
  claim if max_size is some(given) and not result { goes_in_once_rounded(lengths, given) }
  claim if max_size is some(given) and is_longest_first(lengths) and goes_in(lengths, given) {
    not result
  }

  limits = longest_first(max_size else return false)
  prove if max_size is some(given) and is_longest_first(lengths) and goes_in(lengths, given) {
    lengths.0 <= limits.0 and lengths.1 <= limits.1 and lengths.2 <= limits.2
  }

  not (fits(lengths.0, limits.0) and fits(lengths.1, limits.1) and fits(lengths.2, limits.2))
}

fn fits(length: F64, limit: F64) -> Bool {
  claim result == is_within(length, limit)

  rounded_within(length, 3, limit) <= limit
}

spec fn holds(box: Bounds<F64>, spot: Spot) -> Bool {
  not (spot.x < box.low.x or spot.y < box.low.y or spot.z < box.low.z)
    and not (spot.x > box.high.x or spot.y > box.high.y or spot.z > box.high.z)
}

// This goes by the patches and not the outlines, since a hole can take off a corner or an end.
fn box_around_board(net: Net, folded: Folded) -> Bounds<F64> {
  proved require folded.poses.size == net.panels.size
  claim every number, panel in net.panels {
    every corner in panel.shape.patch.corners() {
      holds(result, folded.poses[number].place(corner))
    }
  }

  var box = Bounds<F64>.empty()
  for number, panel in net.panels {
    for corner in panel.shape.patch.corners() {
      box = box.expand_to_point(folded.poses[number].place(corner))
    }
  }

  box
}

pub fn longest_first(lengths: Lengths) -> Lengths {
  claim is_sorted_from(result, lengths)

  var (a, b, c) = lengths
  if a < b { swap(edit a, edit b) }
  if b < c { swap(edit b, edit c) }
  if a < b { swap(edit a, edit b) }
  (a, b, c)
}
