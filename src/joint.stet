// Where each panel's board goes on into another's.
import ./edge { Edge }
import ./fold { Folded }
import ./loops
import ./net { Net }
import ./patch { Patch }
import ./shape { Shape }
import ./tolerances { hair, precision }

// One stretch of a crease, which has `panel` on its left and `other` on its right. The turn is in
// degrees, which are positive for a valley.
pub data Joint { panel: Int, other: Int, turn: F64, stretch: Edge }

// A joint for each stretch of each crease, as its first panel sees it. This leaves out the creases
// of open loops, since their panels aren't where they should be.
pub fn find(net: Net, folded: Folded) -> List<Joint> {
  var joints = List<Joint>()
  for crease in net.creases {
    if not loops.is_met(net, folded, crease) { continue }

    for stretch in crease.stretches {
      joints.push(Joint { panel: crease.first, other: crease.second, turn: crease.turn(), stretch })
    }
  }

  joints
}

// The same joints, as each of their two panels sees them.
pub fn of_each_panel(net: Net, folded: Folded) -> List<List<Joint>> {
  var joints = List.filled(net.panels.size, List<Joint>())
  for joint in find(net, folded) {
    joints[joint.panel].push(joint)
    joints[joint.other].push(joint.reversed())
  }

  joints
}

fn Joint.reversed(self) -> Joint {
  Joint { panel: @other, other: @panel, turn: @turn, stretch: @stretch.reversed() }
}

// A crease's two panels may be drawn a little apart, and this carries the panel across that gap.
pub fn Joint.filler(self) -> Patch { @stretch.band(left: 0.0, right: precision) }

pub fn open_edges(shape: Shape, joints: [Joint]) -> List<Edge> {
  facing = joints.map(joint => joint.stretch.reversed())
  shape.edges.flat_map(edge => edge.without(facing, precision)).filter(edge => edge.length() > hair)
}
