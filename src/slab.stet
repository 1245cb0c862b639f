// The room that a wall's board takes up. It's made of slabs, which each go from the middle of the
// board to one face: over a panel, along a crease, or off a point where creases
// meet.
import vectors { Vec3, vec2, vec3 }
import extra/space { Bounds }
import extra/space/bvh
import ./design { Side }
import ./fold { Folded, Pose, Spot }
import ./joint { Joint }
import ./net { Net, precision }
import ./patch { Patch, Point, hair }
import ./section { is_past }

// What's on one side of a patch and inside all of the fences, in a space where the panel lies as
// it's drawn. Slabs overlap on the inside of a bend.
pub data Slab { panel: Int, side: Side, patch: Patch, fences: List<Fence> = [] }

pub data Fence { pivot: Spot, inward: Spot }

fn Fence.depth_of(self, spot: Spot) -> F64 { @inward.dot(spot - @pivot) }

pub type Slabs { pub readonly all: List<Slab>, tree: bvh.Tree }

// The slabs of some panels, given the joints between them.
pub fn Slabs.new(net: Net, folded: Folded, panels: [Int], joints: [Joint]) -> Slabs {
  var slabs = List<Slab>()
  for side in Side.all {
    for panel in panels {
      slabs.push(Slab { panel, side, patch: net.panels[panel].shape.patch })
    }

    for joint in joints { slabs.push(mitered(joint, side, net.slack())) }
  }

  bends = joints.filter(joint => joint.turn != 0.0)
  for bend in bends {
    // Fewer than three can only go straight through a point, or end at an open edge.
    around =
      bends.filter(other => (other.stretch.from - bend.stretch.from).length() <= 2.0 * precision)
    if around.size >= 3 { slabs.append(tips(folded, bend, around, net.slack())) }
  }

  tree = bvh.new(slabs.map(slab => slab.box(folded, net.slack())))
  Slabs { all: slabs, tree }
}

// The positions of the slabs that may reach into a box.
pub fn Slabs.near(self, box: Bounds<F64>) -> List<Int> {
  var near = List<Int>()
  @tree.query_box(box, edit near)
  near.sorted()
}

pub fn Slabs.hold(self, net: Net, folded: Folded, spot: Spot) -> Bool {
  @near(Bounds.from_points([spot])).any(number => {
    slab = @all[number]
    slab.holds(folded.poses[slab.panel].locate(spot), net.slack())
  })
}

fn Slab.box(self, folded: Folded, slack: F64) -> Bounds<F64> {
  pose = folded.poses[@panel]
  (base, rise) = (pose.box_around(@patch.corners()), pose.normal() * (slack * @side.sign))
  Bounds.from_points([base.low, base.high, base.low + rise, base.high + rise]).expand(precision)
}

// Carries a panel's face on to the miter where it meets the other's, which is past the crease on
// the outside of a bend. The two overlap a little, so that a loop's rounding leaves no crack.
fn mitered(joint: Joint, side: Side, slack: F64) -> Slab {
  half = (joint.turn / 2.0).to_radians()
  inward = Vec3.of(joint.stretch.heading().perpendicular() * half.cos(), -half.sin())
  overlap = min(precision, slack / 10.0)
  Slab {
    panel: joint.panel,
    side,
    patch: joint.stretch.band(left: precision, right: slack * half.tan().abs() + precision),
    fences: [Fence { pivot: Vec3.of(joint.stretch.from, 0.0) - inward * overlap, inward }],
  }
}

// Carries a panel's faces past the start of its crease, where the others `around` start too. That
// takes in what's behind all of those creases, and isn't past any of their panels' faces.
fn tips(folded: Folded, bend: Joint, around: [Joint], slack: F64) -> List<Slab> {
  pivot = Vec3.of(bend.stretch.from, 0.0)
  in_order = around.sorted_by(joint => bearing(joint))
  poses = in_order.map(joint => folded.poses[joint.panel].seen_from(folded.poses[bend.panel]))

  // The print side is the way that the panels face, if each counts by its angle at the point.
  var behind = List<Fence>(), print_faces = vec3(0.0, 0.0, 0.0)
  for i, joint in in_order {
    heading = poses[i].motion.linear.apply(Vec3.of(joint.stretch.heading(), 0.0))
    behind.push(Fence { pivot, inward: -heading })

    angle = (bearing(in_order[(i + 1) % in_order.size]) - bearing(joint)).floor_mod(360.0)
    print_faces = print_faces + poses[i].normal() * angle
  }

  Side.all.map(side => {
    faces = poses.map(pose => {
      outward = pose.normal() * side.sign
      Fence { pivot: pivot + outward * just_past(slack), inward: -outward }
    })

    Slab {
      panel: bend.panel,
      side,
      patch: patch.square(bend.stretch.from, 8.0 * slack),
      fences: behind + faces + [Fence { pivot, inward: print_faces * side.sign }],
    }
  })
}

fn bearing(joint: Joint) -> F64 { space.angle_of(joint.stretch.heading()).to_degrees() }

fn just_past(slack: F64) -> F64 { slack + 2.0 * hair }

// The convex parts of some board that are in the slab, or just past its face. The board's pose is
// as the slab's panel sees it.
pub fn Slab.parts_of(self, board: Patch, pose: Pose, slack: F64) -> List<Patch> {
  var inside = board
    .part_where(point => just_past(slack) - pose.place(point).z * @side.sign)
    .part_where(point => pose.place(point).z * @side.sign + hair)
  for fence in @fences {
    inside = inside.part_where(point => fence.depth_of(pose.place(point)) + hair)
  }

  inside.parts_over(@patch, point => pose.place(point).xy())
}

fn Slab.holds(self, spot: Spot, slack: F64) -> Bool {
  height = spot.z * @side.sign
  height >= -hair
    and not is_past(height, slack)
    and @fences.all(fence => fence.depth_of(spot) > hair)
    and @patch.has(spot.xy())
}
