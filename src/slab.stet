// The room that a wall's board takes up. It's made of slabs, which each go from the middle of the
// board to one face: over a panel, along a crease, or off a point where creases meet.
import vectors { Vec3, vec2, vec3 }
import extra/space { Bounds }
import ./box_tree { BoxTree }
import ./design { Side }
import ./fold { Folded, Pose, Spot }
import ./joint { Joint }
import ./net { Net }
import ./patch { Patch }
import ./tolerances { hair, is_past, precision }

// A slab off a point stands on a square that's this many allowances across, which its fences then
// cut down. Faces meet farther from the point the sharper it is, and 4 allowances each way is
// enough for a point as sharp as 30°.
const tip_allowances = 8.0

// What's on one side of a patch and inside all of the fences, in a space where the panel lies as
// it's drawn. Slabs overlap on the inside of a bend.
pub data Slab { panel: Int, side: Side, footing: Footing, patch: Patch, fences: List<Fence> = [] }

// The part of the wall that a slab stands on.
pub type Footing = panel | crease(Joint) | point

pub data Fence { pivot: Spot, inward: Spot }

fn Fence.depth_of(self, spot: Spot) -> F64 { @inward.dot(spot - @pivot) }

pub type Slabs {
  pub readonly all: List<Slab>,
  pub readonly tree: BoxTree,
  // a panel, its side that's inside a bend, and the bend's other one
  insides: Set<(Int, Side, Int)>,
}

// The slabs of some panels, given the joints between them.
pub fn Slabs.new(net: Net, folded: Folded, panels: [Int], joints: [Joint]) -> Slabs {
  var slabs = List<Slab>()
  for side in Side.all {
    for panel in panels {
      slabs.push(Slab { panel, side, footing: :panel, patch: net.panels[panel].shape.patch })
    }

    for joint in joints { slabs.push(mitered(joint, side, net.allowance())) }
  }

  bends = joints.filter(joint => joint.turn != 0.0)
  for bend in bends {
    // Fewer than three can only go straight through a point, or end at an open edge.
    around =
      bends.filter(other => (other.stretch.from - bend.stretch.from).length() <= 2.0 * precision)
    if around.size >= 3 { slabs.append(tips(folded, bend, around, net.allowance())) }
  }

  tree = BoxTree(slabs.map(slab => slab.box(folded, net.allowance())))
  insides = bends.map(bend => {
    (bend.panel, if bend.turn > 0.0 { Side.print } else { Side.reverse }, bend.other)
  })

  Slabs { all: slabs, tree, insides: Set.of(insides) }
}

pub fn Slabs.hold(self, net: Net, folded: Folded, spot: Spot) -> Bool {
  @tree.near(Bounds.from_points([spot])).any(number => {
    slab = @all[number]
    slab.holds(folded.poses[slab.panel].locate(spot), net.allowance())
  })
}

// Whether a spot that's just past a panel's face is on that side of the whole wall. It isn't if the
// face has come out of the wall's other side, and there are two ways that it can. A face is carried
// on past its creases, which can take it through a part of the wall that's then nearer the spot.
// And a loop may shift a panel by the allowance, and so push the inside of a bend through its other
// panel.
pub fn Slabs.is_on_side(
  self,
  net: Net,
  folded: Folded,
  spot: Spot,
  panel: Int,
  side: Side,
) -> Bool {
  seen = folded.poses[panel].locate(spot)
  own = net.panels[panel].shape.distance_to(seen.xy()).hypot(seen.z)
  shifted = max(own, 2.0 * just_past(net.allowance()))

  rivals = @tree.near(Bounds.from_points([spot]).expand(shifted)).filter_map(number => {
    slab = @all[number]
    distance = try slab.distance_to(folded.poses[slab.panel].locate(spot))
    reach = if @insides.has((panel, side, slab.panel)) { shifted } else { own }
    if distance < reach { (distance, slab.side) } else { none }
  })

  nearest = rivals.min_by(rival => rival.0) else return true
  nearest.1 == side
}

// How far a spot is from the slab's panel or crease, if it's straight out from that on this side.
fn Slab.distance_to(self, spot: Spot) -> F64? {
  match @footing {
    :panel => if spot.z * @side.sign > 0.0 and @patch.has(spot.xy()) { spot.z.abs() } else { none }
    :crease(joint) => {
      (seen, half) = (joint.stretch.view(spot.xy()), (joint.turn / 2.0).to_radians())
      is_out = (seen.y * half.sin() + spot.z * half.cos()) * @side.sign > 0.0
      if is_out and 0.0 < seen.x < joint.stretch.length() { seen.y.hypot(spot.z) } else { none }
    }
    :point => none
  }
}

fn Slab.box(self, folded: Folded, allowance: F64) -> Bounds<F64> {
  pose = folded.poses[@panel]
  (flat, rise) = (pose.box_around(@patch.corners()), pose.normal() * (allowance * @side.sign))
  Bounds.from_points([flat.low, flat.high, flat.low + rise, flat.high + rise]).expand(precision)
}

// Carries a panel's face on to the miter where it meets the other's, which is past the crease on
// the outside of a bend. The two overlap a little, so that a loop's rounding leaves no crack.
fn mitered(joint: Joint, side: Side, allowance: F64) -> Slab {
  half = (joint.turn / 2.0).to_radians()
  inward = Vec3.of(joint.stretch.heading().perpendicular() * half.cos(), -half.sin())
  overlap = min(precision, allowance / 10.0)
  Slab {
    panel: joint.panel,
    side,
    footing: :crease(joint),
    patch: joint.stretch.band(left: precision, right: allowance * half.tan().abs() + precision),
    fences: [Fence { pivot: Vec3.of(joint.stretch.from, 0.0) - inward * overlap, inward }],
  }
}

// Carries a panel's faces past the start of its crease, where the others `around` start too. That
// takes in what's behind all of those creases, and isn't past any of their panels' faces.
fn tips(folded: Folded, bend: Joint, around: [Joint], allowance: F64) -> List<Slab> {
  pivot = Vec3.of(bend.stretch.from, 0.0)
  in_order = around.sorted_by(joint => bearing(joint))
  poses = in_order.map(joint => folded.poses[joint.panel].seen_from(folded.poses[bend.panel]))

  // The print side is the way that the panels face, if each counts by its angle at the point.
  var behind = List<Fence>(), print_faces = vec3(0.0, 0.0, 0.0)
  for i, joint in in_order {
    heading = poses[i].motion.linear.apply(Vec3.of(joint.stretch.heading(), 0.0))
    behind.push(Fence { pivot, inward: -heading })

    angle = (bearing(in_order[(i + 1) % in_order.size]) - bearing(joint)).floor_mod(360.0)
    print_faces = print_faces + poses[i].normal() * angle
  }

  Side.all.map(side => {
    faces = poses.map(pose => {
      outward = pose.normal() * side.sign
      Fence { pivot: pivot + outward * just_past(allowance), inward: -outward }
    })

    Slab {
      panel: bend.panel,
      side,
      footing: :point,
      patch: patch.square(bend.stretch.from, tip_allowances * allowance),
      fences: behind + faces + [Fence { pivot, inward: print_faces * side.sign }],
    }
  })
}

fn bearing(joint: Joint) -> F64 { space.angle_of(joint.stretch.heading()).to_degrees() }

fn just_past(allowance: F64) -> F64 { allowance + 2.0 * hair }

// The convex parts of some board that are in the slab, or just past its face. The board's pose is
// as the slab's panel sees it.
pub fn Slab.parts_of(self, board: Patch, pose: Pose, allowance: F64) -> List<Patch> {
  var inside = board
    .part_where(point => just_past(allowance) - pose.place(point).z * @side.sign)
    .part_where(point => pose.place(point).z * @side.sign + hair)
  for fence in @fences {
    inside = inside.part_where(point => fence.depth_of(pose.place(point)) + hair)
  }

  inside.parts_over(@patch, point => pose.place(point).xy())
}

fn Slab.holds(self, spot: Spot, allowance: F64) -> Bool {
  height = spot.z * @side.sign
  height >= -hair
    and not is_past(height, allowance)
    and @fences.all(fence => fence.depth_of(spot) > hair)
    and @patch.has(spot.xy())
}
