// Where each panel's board goes on into another's.
import ./edge { Edge }
import ./fold { Folded }
import ./loops
import ./net { Net }
import ./patch { Patch }
import ./shape { Shape }
import ./tolerances { hair, precision }

// One stretch of a crease, which has `panel` on its left and `other` on its right. The turn is in
// degrees, which are positive for a valley.
pub data Joint { panel: Int, other: Int, turn: F64, stretch: Edge }

// Leaves out the creases of open loops, since their panels aren't where they should be.
pub fn of_each_panel(net: Net, folded: Folded) -> List<List<Joint>> {
  var joints = List.filled(net.panels.size, List<Joint>())
  for crease in net.creases {
    if not loops.is_met(net, folded, crease) { continue }

    (first, second, turn) = (crease.first, crease.second, crease.turn())
    for stretch in crease.stretches {
      joints[first].push(Joint { panel: first, other: second, turn, stretch })
      joints[second].push(Joint { panel: second, other: first, turn, stretch: stretch.reversed() })
    }
  }

  joints
}

// A crease's two panels may be drawn a little apart, and this carries the panel across that gap.
pub fn Joint.filler(self) -> Patch { @stretch.band(left: 0.0, right: precision) }

pub fn open_edges(shape: Shape, joints: [Joint]) -> List<Edge> {
  facing = joints.map(joint => joint.stretch.reversed())
  shape.edges.flat_map(edge => edge.without(facing, precision)).filter(edge => edge.length() > hair)
}
