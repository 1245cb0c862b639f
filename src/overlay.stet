// The part of one panel that's straight above or below another, which is called the wall.
import ./fold { Folded, Pose }
import ./net { Net }
import ./patch { Patch, Point }
import ./section { Span }
import ./seam { max_slope }

// The pose and the patch are in a space where the wall lies as it's drawn.
pub data Overlay { panel: Int, pose: Pose, patch: Patch }

pub fn Overlay.new(net: Net, folded: Folded, panel: Int, wall: Int) -> Overlay {
  pose = folded.poses[panel].seen_from(folded.poses[wall])
  shadow = net.panels[panel].shape.patch.mapped(point => pose.place(point).xy())
  Overlay { panel, pose, patch: shadow.intersection(net.panels[wall].shape.patch) }
}

// The overlays of the panels that lie flat on a wall, so near that their order can't be measured.
pub fn flush_with(net: Net, folded: Folded, wall: Int) -> List<Overlay> {
  others = folded.panels_near(folded.boxes[wall])
    .filter(panel => { panel != wall and are_parallel(folded, panel, wall) })
  others.map(panel => Overlay(net, folded, panel, wall)).filter(overlay => {
    overlay.heights(overlay.patch) is some(span) and span.is_within(net.slack())
  })
}

fn are_parallel(folded: Folded, a: Int, b: Int) -> Bool {
  folded.poses[a].normal().cross(folded.poses[b].normal()).length() <= max_slope
}

// How high the panel is above the wall's print side, over some part of the overlay's patch.
pub fn Overlay.heights(self, part: Patch) -> Span? {
  claim every corner in part.corners() { result is some(span) and span.covers(@height_at(corner)) }

  heights = part.corners().map(corner => @height_at(corner))
  Span { low: try heights.min(), high: try heights.max() }
}

pub fn Overlay.height_at(self, point: Point) -> F64 {
  normal = @pose.normal()
  (normal.dot(@pose.motion.at) - normal.xy().dot(point)) / normal.z
}
