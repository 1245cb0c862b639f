// Measures the finished carton, and decides whether it fits.
import extra/space { Bounds }
import ./design { MaxSize }
import ./fold { Folded }
import ./net { Net }
import ./numbers { rounded, rounded_within }

pub type Lengths = (F64, F64, F64)

// The sides of the smallest box around the board, each with the thickness added, longest first. The
// box is along the first panel's axes, so that the panel that's held can't decide whether it fits.
pub fn measure(net: Net, folded: Folded) -> Lengths {
  sides = box_around_board(net, folded).size()
  longest_first((sides.x + net.thickness, sides.y + net.thickness, sides.z + net.thickness))
}

// Unlike a tab's gap, a length is reported the same whatever its limit is.
pub fn reported(lengths: Lengths) -> Lengths {
  (rounded(lengths.0, 3), rounded(lengths.1, 3), rounded(lengths.2, 3))
}

// The lengths are as they were measured, and not as they're reported.
pub fn is_too_big(lengths: Lengths, max_size: MaxSize?) -> Bool {
  limits = longest_first(max_size else return false)
  not (fits(lengths.0, limits.0) and fits(lengths.1, limits.1) and fits(lengths.2, limits.2))
}

fn fits(length: F64, limit: F64) -> Bool { rounded_within(length, 3, limit) <= limit }

// This goes by the patches and not the outlines, since a hole can take off a corner or an end.
fn box_around_board(net: Net, folded: Folded) -> Bounds<F64> {
  var box = Bounds<F64>.empty()
  for number, panel in net.panels {
    box = box.union(folded.poses[number].box_around(panel.shape.patch.corners()))
  }

  box
}

pub fn longest_first(lengths: Lengths) -> Lengths {
  var (a, b, c) = lengths
  if a < b { swap(edit a, edit b) }
  if b < c { swap(edit b, edit c) }
  if a < b { swap(edit a, edit b) }
  (a, b, c)
}
