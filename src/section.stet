// Cross-sections of a shape along a line. Each function takes a `view`, a linear map that gives a
// point's distance along the line as x, and its distance from the line as y.
import ./patch { Point, hair }
import ./shape { Shape }

pub data Span { low: F64, high: F64 }

// Where an edge comes near the line, and whether it goes from one side to the other.
data Obstacle { span: Span, crosses: Bool }

// The stretches of the line that have unbroken board for `margin` on both sides, in order.
pub fn solid_spans(shape: Shape, margin: F64, view: fn(Point) -> Point) -> List<Span> {
  var obstacles = List<Obstacle>()
  for edge in shape.edges {
    (from, to) = (view(edge.from), view(edge.to))
    near = within_band(from.y, to.y, margin) else continue
    span = Span.between(from.mix(to, near.low).x, from.mix(to, near.high).x)
    obstacles.push(Obstacle { span, crosses: (from.y < 0.0) != (to.y < 0.0) })
  }

  obstacles.sort_by(obstacle => obstacle.span.low)

  var spans = List<Span>(), is_inside = false, reached = -F64.infinity()
  for Obstacle { span, crosses } in obstacles {
    // Rounding can part edges that meet, and there's no board between those.
    if is_inside and reached + hair < span.low { spans.push(Span { low: reached, high: span.low }) }
    reached = max(reached, span.high)
    if crosses { is_inside = not is_inside }
  }

  spans
}

// As a value goes steadily from `start` to `end`, the fractions of the way between which it's
// within `margin` of 0.
pub fn within_band(start: F64, end: F64, margin: F64) -> Span? {
  if min(start, end) > margin or max(start, end) < -margin { return none }
  if start == end { return Span { low: 0.0, high: 1.0 } }

  (a, b) = ((-margin - start) / (end - start), (margin - start) / (end - start))
  Span { low: max(min(a, b), 0.0), high: min(max(a, b), 1.0) }
}

pub fn Span.between(a: F64, b: F64) -> Span { Span { low: min(a, b), high: max(a, b) } }

pub fn Span.middle(self) -> F64 { (@low + @high) / 2.0 }

pub fn Span.scaled(self, factor: F64) -> Span { Span.between(@low * factor, @high * factor) }

pub fn Span.is_within(self, margin: F64) -> Bool { -margin <= @low and @high <= margin }

// The common part of two spans, if sliding one by `margin` wouldn't free it. So a narrow spike in
// the middle of a wide span counts, and two ends that just catch each other don't.
pub fn Span.deep_overlap(self, other: Span, margin: F64) -> Span? {
  if min(@high - other.low, other.high - @low) <= margin { return none }
  Span { low: max(@low, other.low), high: min(@high, other.high) }
}
