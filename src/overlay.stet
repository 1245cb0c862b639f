// The part of one panel that's straight above or below another, which is called the base.
import ./design { Side }
import ./fold { Folded, Pose }
import ./net { Net }
import ./patch { Patch, Point }
import ./section { Span }
import ./tolerances { is_past, max_slope, precision, touching_distance }

// The pose and the patch are in a space where the base lies as it's drawn.
pub data Overlay { panel: Int, pose: Pose, patch: Patch }

pub fn Overlay.new(net: Net, folded: Folded, panel: Int, base: Int) -> Overlay {
  pose = folded.poses[panel].seen_from(folded.poses[base])
  shadow = net.panels[panel].shape.patch.mapped(point => pose.place(point).xy())
  Overlay { panel, pose, patch: shadow.intersection(net.panels[base].shape.patch) }
}

// The overlays of the panels that lie flat on a base, so near that their order can't be measured.
// If there are any, it also has those that are clear of the base and may be as near to one of them.
pub fn stack_on(net: Net, folded: Folded, base: Int) -> List<Overlay> {
  allowance = net.allowance()
  others = folded.panels_near(folded.boxes[base].expand(2.0 * precision))
    .filter(panel => { panel != base and are_parallel(folded, panel, base) })
  stack = others.map(panel => Overlay(net, folded, panel, base)).filter(overlay => {
    span = overlay.heights(overlay.patch) else return false
    goes_through = is_past(span.high, allowance) and is_past(-span.low, allowance)
    not goes_through and max(span.low, -span.high) <= touching_distance(allowance)
  })

  if stack.any(overlay => overlay.is_flush(allowance)) { stack } else { [] }
}

// Whether some of the panel is over the base, and all of that is within the allowance of it. Their
// positions then can't say which is on top, so that's up to the order of the layers.
pub fn Overlay.is_flush(self, allowance: F64) -> Bool {
  @heights(@patch) is some(span) and span.is_within(allowance)
}

// The side of the base that a panel in its stack is drawn on, or none if it's flush with the base.
pub fn Overlay.measured_side(self, allowance: F64) -> Side? {
  if @is_flush(allowance) { return none }

  span = try @heights(@patch)
  if span.middle() > 0.0 { :print } else { :reverse }
}

fn are_parallel(folded: Folded, a: Int, b: Int) -> Bool {
  folded.poses[a].normal().cross(folded.poses[b].normal()).length() <= max_slope
}

// How high the panel is above the base's print side, over some part of the overlay's patch.
pub fn Overlay.heights(self, part: Patch) -> Span? {
  claim every corner in part.corners() { result is some(span) and span.covers(@height_at(corner)) }

  heights = part.corners().map(corner => @height_at(corner))
  Span { low: try heights.min(), high: try heights.max() }
}

pub fn Overlay.height_at(self, point: Point) -> F64 {
  normal = @pose.normal()
  (normal.dot(@pose.motion.at) - normal.xy().dot(point)) / normal.z
}
