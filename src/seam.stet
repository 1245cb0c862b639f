// A seam is one unbroken stretch of a crease in the folded shape, with a panel on each side of it.
import vectors { Vec3, vec2 }
import extra/space { Bounds }
import ./design { Side }
import ./fold { Folded, Spot }
import ./loops
import ./net { Crease, Net, precision }
import ./patch { Point, hair }
import ./section { Span }
import ./shape { Edge }

// Lines and planes run together if the sine of their angle is at most this, which is about 6°.
pub const max_slope = 0.1

pub data Seam { crease: Crease, stretch: Edge, box: Bounds<F64> }

// One of a seam's panels, as it goes straight away from a point on the seam in the drawing. Only
// the board in `window` counts, which is measured to the left of that way.
pub data Leaf { panel: Int, start: Point, heading: Point, window: Span }

// Leaves out the creases of open loops, since their panels aren't where they should be.
pub fn seams_in(net: Net, folded: Folded) -> List<Seam> {
  net.creases.filter(crease => loops.is_met(net, folded, crease)).flat_map(crease => {
    crease.stretches.map(stretch => {
      box = folded.poses[crease.first].box_around([stretch.from, stretch.to]).expand(net.slack())
      Seam { crease, stretch, box }
    })
  })
}

pub fn Seam.panels(self) -> [Int; 2] { [@crease.first, @crease.second] }

// The first and the second panel's leaves, starting this fraction of the way along the seam. They
// take in the board that's beside a span of such fractions, less the slack at each end.
pub fn Seam.leaves(self, fraction: F64, beside: Span, slack: F64) -> [Leaf; 2] {
  start = @stretch.from.mix(@stretch.to, fraction)
  left = @stretch.heading().perpendicular()
  window = Span {
    low: min((beside.low - fraction) * @stretch.length() + slack, 0.0),
    high: max((beside.high - fraction) * @stretch.length() - slack, 0.0),
  }

  [
    Leaf { panel: @crease.first, start, heading: left, window: window.scaled(-1.0) },
    Leaf { panel: @crease.second, start, heading: -left, window },
  ]
}

// Where another seam's ends are, as fractions of the way along this one.
pub fn Seam.extent_of(self, other: Seam, folded: Folded) -> Span {
  pose = folded.poses[other.crease.first].seen_from(folded.poses[@crease.first])
  ends = [other.stretch.from, other.stretch.to].map(end => @stretch.view(pose.place(end).xy()).x)
  Span.between(ends[0], ends[1]).scaled(1.0 / @stretch.length())
}

// What's between two fractions of the way along the seam, in the drawing.
pub fn Seam.part(self, fractions: Span) -> Edge {
  @stretch.part(fractions.low * @stretch.length(), fractions.high * @stretch.length())
}

// Where two seams run together, as fractions of this one and of the other.
pub fn Seam.shared_with(self, other: Seam, folded: Folded, slack: F64) -> (Span, Span)? {
  pose = folded.poses[@crease.first].seen_from(folded.poses[other.crease.first])
  ends = [@stretch.from, @stretch.to].map(end => pose.place(end))
  (from, to) = (other.stretch.view(ends[0].xy()), other.stretch.view(ends[1].xy()))
  if (to.y - from.y).hypot(ends[1].z - ends[0].z) > max_slope * @stretch.length() { return none }

  // This reaches all that's within the slack of the edge of either panel, at any angle.
  reach = slack * 2.0.sqrt()
  beside = try section.within_band(from.y, to.y, reach)
  level = try section.within_band(ends[0].z, ends[1].z, reach)
  near = try beside.deep_overlap(level, 0.0)

  length = other.stretch.length()
  along = Span.between(from.mix(to, near.low).x, from.mix(to, near.high).x)
  common = try along.deep_overlap(Span { low: 0.0, high: length }, slack)
  own = Span.between(
    (common.low - from.x) / (to.x - from.x),
    (common.high - from.x) / (to.x - from.x),
  )
  (own, common.scaled(1.0 / length))
}

// The way that the leaf goes, in a space where the wall lies as it's drawn.
pub fn Leaf.heading_from(self, folded: Folded, wall: Int) -> Spot {
  pose = folded.poses[@panel].seen_from(folded.poses[wall])
  pose.motion.linear.apply(Vec3.of(@heading, 0.0))
}

// The side on which the leaf comes out of a wall's board, taking the wall to be endless.
pub fn Leaf.exit_from(self, net: Net, folded: Folded, wall: Int) -> Side? {
  pose = folded.poses[@panel].seen_from(folded.poses[wall])
  side: Side = if @heading_from(folded, wall).z > 0.0 { :print } else { :reverse }
  if @gets_past_slack(net, point => pose.place(point).z * side.sign) { side } else { none }
}

// Whether the leaf goes no farther than the slack past the start of a leaf that's beside it.
pub fn Leaf.stops_at(self, net: Net, folded: Folded, other: Leaf) -> Bool {
  mark = folded.poses[other.panel].seen_from(folded.poses[@panel]).place(other.start).xy()
  not @gets_past_slack(net, point => @heading.dot(point - mark))
}

// Whether board goes on unbroken from the seam until `level` is over the slack. That's a linear
// measure, which doesn't fall along the leaf's heading.
fn Leaf.gets_past_slack(self, net: Net, level: fn(Point) -> F64) -> Bool {
  // The panel's own edge may be this far from the seam, and a smaller rise means nothing.
  step = precision + 2.0 * hair
  climb = Span.between(level(@start + @heading * step), max(net.slack(), level(@start) + step))
  spans = section.solid_spans(
    net.panels[@panel].shape,
    climb.high - climb.middle(),
    point => vec2(@heading.cross(point - @start), level(point) - climb.middle()),
  )
  spans.any(span => span.deep_overlap(@window, 0.0) is not none)
}
