// Finds the panels that pass through each other's faces. A panel does that only if it comes out on
// both sides of the other's board, so one that ends at the other or lies along it doesn't.
import vectors { Vec3, vec2 }
import ./fold { Folded, Pose }
import ./net { Net }
import ./numbers { rounded }
import ./section { Span }
import ./shape { Edge, Shape }

// Planes are parallel if the sine of their angle is this small.
const level = 1e-12

// Each list has one panel, or the two panels of a crease. The ends of the cut are given where they
// are in the flat drawing of `through`. If they cross in several places, this is one.
pub data Cut { panels: List<Text>, through: List<Text>, from: (F64, F64), to: (F64, F64) }

pub fn Cut.new(net: Net, panels: [Int], through: [Int], place: Edge) -> Cut {
  Cut {
    panels: panels.map(number => net.panels[number].name),
    through: through.map(number => net.panels[number].name),
    from: (rounded(place.from.x, 3), rounded(place.from.y, 3)),
    to: (rounded(place.to.x, 3), rounded(place.to.y, 3)),
  }
}

// Whether the two cuts name one pair of panels, with one of the pair on each side.
pub fn Cut.is_like(self, other: Cut) -> Bool {
  (share_a_name(@panels, other.panels) and share_a_name(@through, other.through))
    or (share_a_name(@panels, other.through) and share_a_name(@through, other.panels))
}

fn share_a_name(names: [Text], others: [Text]) -> Bool { names.any(name => others.has(name)) }

pub fn find(net: Net, folded: Folded) -> List<Cut> {
  var cuts = List<Cut>()
  for wall, panel in net.panels {
    for other in folded.panels_near(folded.boxes[wall]) {
      if other <= wall { continue }

      pose = folded.poses[other].seen_from(folded.poses[wall])
      place = crossing(panel.shape, net.panels[other].shape, pose, net.slack()) else continue
      cuts.push(Cut(net, [other], [wall], place))
    }
  }

  cuts
}

// Where the other shape, in that pose, cuts through a wall that lies as it's drawn.
fn crossing(wall: Shape, other: Shape, pose: Pose, slack: F64) -> Edge? {
  tilt = pose.normal().xy()
  if tilt.length() <= level { return none }

  // Both shapes are measured along the line where their planes meet, and by their height above the
  // other's plane.
  along = (tilt / tilt.length()).perpendicular()
  in_wall = section.solid_spans(
    wall,
    slack,
    point => vec2(point.dot(along), pose.locate(Vec3.of(point, 0.0)).z),
  )
  in_other = section.solid_spans(other, slack, point => {
    spot = pose.place(point)
    vec2(spot.xy().dot(along), spot.z)
  })

  commons = in_wall.flat_map(
    span => in_other.filter_map(other_span => span.deep_overlap(other_span, slack))
  )

  // Board that goes squarely through shows the place best.
  common = try commons.min_by(span => span.is_backward())
  place = Span.between(common.low, common.high)
  origin = tilt * (pose.normal().dot(pose.motion.at) / tilt.length_squared())
  Edge { from: origin + along * place.low, to: origin + along * place.high }
}
