// Cuts the board that some edges enclose into trapezoids.
import vectors { vec2 }
import ./edge { Edge }
import ./patch { Patch, Point }
import ./tolerances { speck }

// Sweeps from left to right, stopping at each corner. Between two stops, the board lies in strips
// between pairs of edges, and a strip grows for as long as its pair stays the same. Returns none
// if edges cross, or if a hole isn't inside the outline.
pub fn trapezoids(edges: [Edge]) -> Patch? {
  var stops = edges.map(edge => edge.from.x).sorted_by(x => x)
  stops.dedup()

  by_left = edges.sorted_by(edge => edge.left())
  var found = Patch.new(), active = List<Int>(), entered = 0
  var starts = Map<(Int, Int), F64>()
  for i, left in stops {
    while entered < by_left.size and by_left[entered].left() <= left {
      active.push(entered)
      entered += 1
    }

    active.retain(edge => by_left[edge].right() > left)

    var growing = Map<(Int, Int), F64>()
    if stops.get(i + 1) is some(right) {
      active.sort_by(edge => by_left[edge].y_at(left) + by_left[edge].y_at(right))
      for pair in try strips(by_left, active, left, right) {
        growing[pair] = starts.swap_remove(pair) else left
      }
    }

    for (below, above), start in starts {
      found.add(trapezoid(by_left[below], by_left[above], start, left))
    }

    starts = growing
  }

  found
}

// Given the edges between two stops from the bottom up, returns the pairs with board between them.
// In a proper shape, no two of them cross and no place is enclosed twice or inside out.
fn strips(edges: [Edge], upward: [Int], left: F64, right: F64) -> List<(Int, Int)>? {
  var pairs = List<(Int, Int)>(), winding = 0
  for i in 1..upward.size {
    below = edges[upward[i - 1]]
    above = edges[upward[i]]
    winding += if below.from.x < below.to.x { 1 } else { -1 }

    at_left = (above.y_at(left) - below.y_at(left)) * (right - left)
    at_right = (above.y_at(right) - below.y_at(right)) * (right - left)
    if min(at_left, at_right) < -speck { return none }
    if max(at_left, at_right) > speck and not 0 <= winding <= 1 { return none }
    if winding == 1 { pairs.push((upward[i - 1], upward[i])) }
  }

  pairs
}

fn trapezoid(below: Edge, above: Edge, left: F64, right: F64) -> List<Point> {
  [
    vec2(left, below.y_at(left)),
    vec2(right, below.y_at(right)),
    vec2(right, above.y_at(right)),
    vec2(left, above.y_at(left)),
  ]
}
