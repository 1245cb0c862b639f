// Measures the finished carton.
import extra/space { Bounds }
import ./fold { Folded }
import ./net { Net }

pub type Lengths = (F64, F64, F64)

// The sides of the smallest box around the board, each with the thickness added, longest first. The
// box is along the first panel's axes, so that the panel that's held can't decide whether it fits.
pub fn measure(net: Net, folded: Folded) -> Lengths {
  sides = box_around_board(net, folded).size()
  longest_first((sides.x + net.thickness, sides.y + net.thickness, sides.z + net.thickness))
}

// This goes by the patches and not the outlines, since a hole can take off a corner or an end.
fn box_around_board(net: Net, folded: Folded) -> Bounds<F64> {
  var box = Bounds<F64>.empty()
  for number, panel in net.panels {
    box = box.union(folded.poses[number].box_around(panel.shape.patch.corners()))
  }

  box
}

fn longest_first(lengths: Lengths) -> Lengths {
  var (a, b, c) = lengths
  if a < b { swap(edit a, edit b) }
  if b < c { swap(edit b, edit c) }
  if a < b { swap(edit a, edit b) }
  (a, b, c)
}
