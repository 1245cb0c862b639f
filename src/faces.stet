// Finds the panels that pass through each other's faces, which is the first of the three checks
// that cuts.stet describes. A panel does that only if it comes out on both sides of the other's
// board, so one that ends at the other or lies along it doesn't.
import vectors { Vec3, vec2 }
import ./cuts { Cut }
import ./edge { Edge }
import ./fold { Folded, Pose }
import ./net { Net }
import ./patch { Point }
import ./section { Span }
import ./shape { Shape }

// Planes are parallel if the sine of their angle is this small.
const level = 1e-12

// Whether an outline has corners that are farther than the allowance from a plane, on both sides.
pub spec fn straddles(outline: [Point], allowance: F64, height: fn(Point) -> F64) -> Bool {
  not outline.all(corner => height(corner) >= -allowance)
    and not outline.all(corner => height(corner) <= allowance)
}

// Whether a cut names two panels that each come out on both sides of the other's plane. So neither
// one just touches the other, lies flat on it or ends inside its board.
pub spec fn is_between(cut: Cut, net: Net, poses: [Pose], base: Int, other: Int) -> Bool {
  if not (0 <= base < other < min(net.panels.size, poses.size)) { return false }

  pose = poses[other].seen_from(poses[base])
  allowance = net.thickness / 2.0 + 0.01
  cut.through == [net.panels[base].name]
    and cut.panels == [net.panels[other].name]
    and straddles(net.panels[other].shape.outline, allowance, corner => pose.place(corner).z)
    and straddles(
      net.panels[base].shape.outline,
      allowance,
      corner => pose.locate(Vec3.of(corner, 0.0)).z,
    )
}

pub spec fn is_face_cut(cut: Cut, net: Net, poses: [Pose]) -> Bool {
  any base in 0..poses.size {
    any other in 0..poses.size { is_between(cut, net, poses, base, other) }
  }
}

pub fn find(net: Net, folded: Folded) -> List<Cut> {
  claim every cut in result { is_face_cut(cut, net, folded.poses) }
  claim every base in 0..net.panels.size {
    every other in folded.panels_near(folded.boxes[base]) {
      if other > base and between(net, folded, base, other) is some(cut) { cut.is_in(result) }
    }
  }

  var cuts = List<Cut>()
  for base in 0..net.panels.size {
    for other in folded.panels_near(folded.boxes[base]) {
      if other > base and between(net, folded, base, other) is some(cut) { cuts.push(cut) }
    }
  }

  cuts
}

// The cut that a later panel's face makes in an earlier one's.
pub fn between(net: Net, folded: Folded, base: Int, other: Int) -> Cut? {
  require base < other

  claim if result is some(cut) { is_between(cut, net, folded.poses, base, other) }

  pose = folded.poses[other].seen_from(folded.poses[base])
  place = try crossing(net.panels[base].shape, net.panels[other].shape, pose, net.allowance())
  Cut(net, [other], [base], place)
}

// Where the other shape, in that pose, cuts through a base that lies as it's drawn.
fn crossing(base: Shape, other: Shape, pose: Pose, allowance: F64) -> Edge? {
  tilt = pose.normal().xy()
  if tilt.length() <= level { return none }

  // Both shapes are measured along the line where their planes meet, and by their height above the
  // other's plane.
  along = (tilt / tilt.length()).perpendicular()
  in_base = section.solid_spans(
    base,
    allowance,
    point => vec2(point.dot(along), pose.locate(Vec3.of(point, 0.0)).z),
  )
  in_other = section.solid_spans(other, allowance, point => {
    spot = pose.place(point)
    vec2(spot.xy().dot(along), spot.z)
  })

  commons = in_base.flat_map(
    span => in_other.filter_map(other_span => span.deep_overlap(other_span, allowance))
  )

  // Board that goes squarely through shows the place best.
  common = try commons.min_by(span => span.is_backward())
  place = Span.between(common.low, common.high)
  origin = tilt * (pose.normal().dot(pose.motion.at) / tilt.length_squared())
  Edge { from: origin + along * place.low, to: origin + along * place.high }
}
