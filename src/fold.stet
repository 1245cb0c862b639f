// Folds a net into three dimensions. Each panel is a rigid plane, which stands for the middle of
// the board. The first panel always stays put here, so that no check can depend on which is held.
import vectors { Vec3, vec2, vec3 }
import extra/space { Affine, Bounds, Mat3 }
import ./box_tree { BoxTree }
import ./design { Direction, Position }
import ./edge { Edge }
import ./net { Crease, Net }
import ./patch { Point }

pub type Spot = Vec3<F64>

// A rigid motion, which takes a panel from the flat net to its place.
pub data Pose { motion: Affine<F64> }

pub type Folded {
  pub readonly poses: List<Pose>,         // one for each panel
  pub readonly boxes: List<Bounds<F64>>,  // Each is around a panel, including its thickness.
  tree: BoxTree,
  links: List<Link?>,  // Only the first panel has none.
}

// The panel and the crease that another was folded from, and how many creases that one is from the
// first.
data Link { parent: Int, crease: Int, depth: Int }

pub spec fn do_meet(a: Bounds<F64>, b: Bounds<F64>) -> Bool {
  not a.is_empty() and not b.is_empty() and a.intersects(b)
}

spec fn joins(crease: Crease, a: Int, b: Int) -> Bool {
  (crease.first == a and crease.second == b) or (crease.first == b and crease.second == a)
}

// Whether a link leads along one of the panel's creases to a panel that's nearer the first.
spec fn leads_back(net: Net, links: [Link?], panel: Int, link: Link) -> Bool {
  0 <= link.crease < net.creases.size
    and joins(net.creases[link.crease], link.parent, panel)
    and is_at_depth(links, link.parent, link.depth - 1)
}

spec fn is_crease_of(net: Net, number: Int, panel: Int) -> Bool {
  0 <= number < net.creases.size
    and (net.creases[number].first == panel or net.creases[number].second == panel)
}

spec fn is_at_depth(links: [Link?], panel: Int, depth: Int) -> Bool {
  0 <= panel < links.size
    and if panel == 0 { depth == 0 } else { links[panel] is some(link) and link.depth == depth }
}

// Works outward from the first panel. A crease that leads to a panel that's already placed closes a
// loop, and isn't used.
pub fn Folded.new(net: Net) -> Folded {
  claim result.poses.size == net.panels.size and result.links.size == net.panels.size
  claim identical(result.poses[0], Pose.flat())

  claim result.boxes.size == net.panels.size

  // The search tree never hides a neighbor.
  claim every box in result.boxes {
    every other, other_box in result.boxes {
      if do_meet(box, other_box) { result.panels_near(box).has(other) }
    }
  }

  // Every other panel is where one of its creases puts it.
  claim every panel in 1..net.panels.size {
    result.links[panel] is some(link)
      and leads_back(net, result.links, panel, link)
      and identical(
        result.poses[panel],
        result.poses[link.parent].across(net.creases[link.crease], link.parent),
      )
  }

  var creases_of = List.filled(net.panels.size, List<Int>())
  for number, crease in net.creases {
    invariant every panel, numbers in creases_of {
      every each in numbers { is_crease_of(net, each, panel) }
    }

    creases_of[crease.first].push(number)
    creases_of[crease.second].push(number)
  }

  var poses = List.filled(net.panels.size, Pose.flat())
  var links = List<Link?>.filled(net.panels.size, none)
  var waiting = Deque<(Int, Int)>()
  waiting.push_back((0, 0))
  while waiting.pop_front() is some((parent, depth)) {
    invariant identical(poses[0], Pose.flat())
    invariant every (panel, at) in waiting { is_at_depth(links, panel, at) }

    for number in creases_of[parent] {
      invariant is_at_depth(links, parent, depth)
      invariant every panel in 1..links.size {
        if links[panel] is some(link) {
          leads_back(net, links, panel, link)
            and identical(
              poses[panel],
              poses[link.parent].across(net.creases[link.crease], link.parent),
            )
        }
      }

      crease = net.creases[number]
      child = if crease.first == parent { crease.second } else { crease.first }
      if child == 0 or links[child] is not none { continue }

      poses[child] = poses[parent].across(crease, parent)
      links[child] = Link { parent, crease: number, depth: depth + 1 }
      waiting.push_back((child, depth + 1))
    }
  }

  if links[1..].any(link => link is none) { panic("a net's creases join all of its panels") }

  boxes = List.filled_by(
    poses.size,
    i => poses[i].box_around(net.panels[i].shape.outline).expand(net.allowance()),
  )
  Folded { poses, boxes, tree: BoxTree(boxes), links }
}

// The panels that may reach into a box, in the design's order.
pub fn Folded.panels_near(self, box: Bounds<F64>) -> List<Int> { @tree.near(box) }

// The box around the board that's along an edge of a panel's drawing, including its thickness.
pub fn Folded.box_along(self, net: Net, panel: Int, edge: Edge) -> Bounds<F64> {
  @poses[panel].box_around([edge.from, edge.to]).expand(net.allowance())
}

pub fn Folded.depth(self, panel: Int) -> Int { @links[panel]?.depth else 0 }

pub fn Folded.parent(self, panel: Int) -> Int {
  @links[panel]?.parent else panic("the first panel has no parent")
}

// The pose of a panel that lies as it's drawn.
pub fn Pose.flat() -> Pose { Pose { motion: Affine.identity() } }

pub proof fn flat_pose_moves_nothing(position: Position) {
  claim Pose.flat().place(vec2(position.0, position.1)) == vec3(position.0, position.1, 0.0)
  claim Pose.flat().normal() == vec3(0.0, 0.0, 1.0)
}

// Given the pose of the panel `from`, returns the one that the crease gives to its other panel.
pub fn Pose.across(self, crease: Crease, from: Int) -> Pose {
  cos_sin = space.direction_from_degrees(crease.angle)
  turn = hinge(crease.axis.heading(), cos_sin, crease.direction, is_on_left: from != crease.first)
  pivot = Vec3.of(crease.axis.from, 0.0)
  Pose { motion: @motion.times(Affine { linear: turn, at: pivot - turn.apply(pivot) }) }
}

spec fn is_near(a: Spot, b: Spot) -> Bool {
  (a.x - b.x).abs() <= 1e-12 and (a.y - b.y).abs() <= 1e-12 and (a.z - b.z).abs() <= 1e-12
}

fn is_unit(way: Point) -> Bool {
  way.x.abs() <= 1.001
    and way.y.abs() <= 1.001
    and (way.x * way.x + way.y * way.y - 1.0).abs() <= 1e-14
}

// The turn of a panel that's on one side of a crease, as seen by the panel on the other.
fn hinge(along: Point, cos_sin: Point, direction: Direction, is_on_left: Bool) -> Mat3<F64> {
  require is_unit(along), is_unit(cos_sin)

  spec onward = if is_on_left { vec2(-along.y, along.x) } else { vec2(along.y, -along.x) }
  spec lift = if direction is :valley { cos_sin.y } else { -cos_sin.y }

  claim is_near(result.apply(Vec3.of(along, 0.0)), Vec3.of(along, 0.0))
  claim is_near(result.apply(Vec3.of(onward, 0.0)), Vec3.of(onward * cos_sin.x, lift))
  claim is_near(result.z, Vec3.of(onward * -lift, cos_sin.x))

  // A positive turn takes what's on the axis's right away from the print side.
  is_positive = (direction is :valley) == is_on_left
  turn = vec2(cos_sin.x, if is_positive { cos_sin.y } else { -cos_sin.y })
  Mat3.from_axis_cos_sin(Vec3.of(along, 0.0), turn) else panic("a crease's axis has a length")
}

// Where a point of the panel's drawing ends up.
pub fn Pose.place(self, point: Point) -> Spot { @motion.transform_point(Vec3.of(point, 0.0)) }

pub fn Pose.box_around(self, points: [Point]) -> Bounds<F64> {
  Bounds.from_points(points.map(point => @place(point)))
}

// The way that the panel's print side faces.
pub fn Pose.normal(self) -> Spot { @motion.linear.z }

// A spot as the panel sees it: x and y are in its drawing, and z is the height above its print
// side.
pub fn Pose.locate(self, spot: Spot) -> Spot { @motion.linear.transpose().apply(spot - @motion.at) }

// This pose, in a space where the other panel lies as it's drawn.
pub fn Pose.seen_from(self, other: Pose) -> Pose {
  linear = other.motion.linear.transpose().times(@motion.linear)
  Pose { motion: Affine { linear, at: other.locate(@motion.at) } }
}
