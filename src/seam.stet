// A seam is one unbroken stretch of a crease in the folded shape, with a panel on each side of it.
import extra/space { Bounds }
import ./fold { Folded }
import ./loops
import ./net { Crease, Net, precision }
import ./patch { Point }
import ./section { Span }
import ./shape { Edge }

// Lines and planes run together if the sine of their angle is at most this, which is about 6°.
pub const max_slope = 0.1

pub data Seam { crease: Crease, stretch: Edge, box: Bounds<F64> }

// A straight walk across a panel, from the seam to the panel's far edge, as it is in the drawing.
pub data Leaf { panel: Int, start: Point, tip: Point }

// Leaves out the creases of open loops, since their panels aren't where they should be.
pub fn seams_in(net: Net, folded: Folded) -> List<Seam> {
  net.creases.filter(crease => loops.is_met(net, folded, crease)).flat_map(crease => {
    crease.stretches.map(stretch => {
      box = folded.poses[crease.first].box_around([stretch.from, stretch.to]).expand(net.slack())
      Seam { crease, stretch, box }
    })
  })
}

pub fn Seam.panels(self) -> [Int; 2] { [@crease.first, @crease.second] }

// The first and the second panel's leaves, starting this fraction of the way along the seam.
pub fn Seam.leaves(self, net: Net, fraction: F64) -> [Leaf; 2] {
  start = @stretch.from.mix(@stretch.to, fraction)
  left = @stretch.heading().perpendicular()
  [leaf(net, @crease.first, start, left), leaf(net, @crease.second, start, -left)]
}

// What's between two fractions of the way along the seam, in the drawing.
pub fn Seam.part(self, fractions: Span) -> Edge {
  @stretch.part(fractions.low * @stretch.length(), fractions.high * @stretch.length())
}

// Where two seams run together, as fractions of this one and of the other.
pub fn Seam.shared_with(self, other: Seam, folded: Folded, slack: F64) -> (Span, Span)? {
  pose = folded.poses[@crease.first].seen_from(folded.poses[other.crease.first])
  ends = [@stretch.from, @stretch.to].map(end => pose.place(end))
  (from, to) = (other.stretch.view(ends[0].xy()), other.stretch.view(ends[1].xy()))
  if (to.y - from.y).hypot(ends[1].z - ends[0].z) > max_slope * @stretch.length() { return none }

  // This reaches all that's within the slack of the edge of either panel, at any angle.
  reach = slack * 2.0.sqrt()
  beside = try section.within_band(from.y, to.y, reach)
  level = try section.within_band(ends[0].z, ends[1].z, reach)
  near = try beside.deep_overlap(level, 0.0)

  length = other.stretch.length()
  along = Span.between(from.mix(to, near.low).x, from.mix(to, near.high).x)
  common = try along.deep_overlap(Span { low: 0.0, high: length }, slack)
  own = Span.between(
    (common.low - from.x) / (to.x - from.x),
    (common.high - from.x) / (to.x - from.x),
  )
  (own, common.scaled(1.0 / length))
}

fn leaf(net: Net, panel: Int, start: Point, heading: Point) -> Leaf {
  line = Edge { from: start, to: start + heading }
  spans = section.solid_spans(net.panels[panel].shape, 0.0, point => line.view(point))

  // There's no span if the seam is on a part of the panel that has no width.
  reach = spans.first_where(span => span.high > precision)?.high else 0.0
  Leaf { panel, start, tip: start + heading * reach }
}
