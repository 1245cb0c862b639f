// Cross-sections of a shape along a line. Each function takes a `view`, a linear map that gives a
// point's distance along the line as x, and its distance from the line as y.
import graph { UnionFind }
import vectors { Vec3 }
import extra/space { Bounds }
import extra/space/shapes
import ./box_tree { BoxTree }
import ./patch { Point }
import ./shape { Shape }
import ./tolerances { hair, is_past }

pub data Span { low: F64, high: F64 }

// The part of an edge that's near the line, and whether it goes from one side to the other.
data Piece { ends: [Vec3<F64>; 2], span: Span, crosses: Bool }

// Pieces that touch each other. It crosses the line if an odd number of them do.
data Obstacle { span: Span, crosses: Bool = false }

// The stretches of the line where board passes unbroken from `margin` on one side to `margin` on
// the other. Board that leans by more than its width has no such stretch of its own. It gives a
// backward span, from where its left edge ends back to where its right edge begins. Each kind is in
// order, and the backward ones come last.
pub fn solid_spans(shape: Shape, margin: F64, view: fn(Point) -> Point) -> List<Span> {
  claim if shape.outline.all(corner => view(corner).y >= -margin) { result.is_empty() }
  claim if shape.outline.all(corner => view(corner).y <= margin) { result.is_empty() }

  // Most shapes don't reach both sides, and can be ruled out quickly.
  if shape.outline.all(corner => view(corner).y >= -margin) { return [] }
  if shape.outline.all(corner => view(corner).y <= margin) { return [] }

  var pieces = List<Piece>()
  for edge in shape.edges {
    (from, to) = (view(edge.from), view(edge.to))
    near = within_band(from.y, to.y, margin) else continue
    ends = [Vec3.of(from.mix(to, near.low), 0.0), Vec3.of(from.mix(to, near.high), 0.0)]
    span = Span.between(ends[0].x, ends[1].x)
    pieces.push(Piece { ends, span, crosses: (from.y < 0.0) != (to.y < 0.0) })
  }

  var spans = List<Span>(), is_inside = false, reached = -F64.infinity()
  for Obstacle { span, crosses } in obstacles_of(pieces) {
    if is_inside and reached < span.high { spans.push(Span { low: reached, high: span.low }) }
    reached = max(reached, span.high)
    if crosses { is_inside = not is_inside }
  }

  spans.sorted_by(span => span.is_backward())
}

// Joins the pieces that have no board between them, and returns them in order of their starts.
// Rounding can part edges that meet, so those within a hair of each other are joined.
fn obstacles_of(take pieces: List<Piece>) -> List<Obstacle> {
  pieces.sort_by(piece => piece.span.low)

  boxes = pieces.map(piece => Bounds.from_points(piece.ends).expand(hair))
  tree = BoxTree(boxes)
  var groups = UnionFind()
  for i, piece in pieces {
    for other in tree.near_unsorted(boxes[i]) {
      if other != i and piece.ends_on(pieces[other]) { _ = groups.union(i, other) }
    }
  }

  var obstacles = Map<Size, Obstacle>()
  for i, piece in pieces {
    edit obstacle = obstacles.get_or_insert(groups.find(i), Obstacle { span: piece.span })
    obstacle.span.high = max(obstacle.span.high, piece.span.high)
    if piece.crosses { obstacle.crosses = not obstacle.crosses }
  }

  obstacles.values()
}

// A shape's edges never cross, so two of them touch only if one ends on the other.
fn Piece.ends_on(self, other: Piece) -> Bool {
  [from, to] = other.ends
  @ends.any(end => (shapes.closest_point_on_segment(end, from, to) - end).length() <= hair)
}

// As a value goes steadily from `start` to `end`, the fractions of the way between which it's
// within `margin` of 0.
pub fn within_band(start: F64, end: F64, margin: F64) -> Span? {
  (from, to) = (snapped(start, margin), snapped(end, margin))
  if min(from, to) > margin or max(from, to) < -margin { return none }
  if from == to { return Span { low: 0.0, high: 1.0 } }

  (a, b) = ((-margin - from) / (to - from), (margin - from) / (to - from))
  Span { low: max(min(a, b), 0.0), high: min(max(a, b), 1.0) }
}

fn snapped(value: F64, margin: F64) -> F64 {
  if is_past(value.abs(), margin) { value } else { value.clamp(-margin, margin) }
}

pub fn Span.between(a: F64, b: F64) -> Span { Span { low: min(a, b), high: max(a, b) } }

// A NaN can't be placed, so a span that's made from one has NaNs for its ends.
pub spec fn Span.covers(self, value: F64) -> Bool {
  @low <= value <= @high or (@low.is_nan() and @high.is_nan())
}

pub fn Span.is_backward(self) -> Bool { @high < @low }

pub fn Span.middle(self) -> F64 { (@low + @high) / 2.0 }

pub fn Span.scaled(self, factor: F64) -> Span { Span.between(@low * factor, @high * factor) }

pub fn Span.is_within(self, margin: F64) -> Bool {
  not is_past(-@low, margin) and not is_past(@high, margin)
}

// The common part of two spans, if sliding one by `margin` wouldn't free it. So a narrow spike in
// the middle of a wide span counts, and two ends that just catch each other don't. A backward span
// counts only if all of it is that far inside the other, and then it's the common part.
pub fn Span.deep_overlap(self, other: Span, margin: F64) -> Span? {
  if not is_past(min(@high - other.low, other.high - @low), margin) { return none }
  Span { low: max(@low, other.low), high: min(@high, other.high) }
}
