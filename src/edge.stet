// A straight edge in the flat net, and the rings that edges make.
import vectors { Vec3, vec2, vec3 }
import extra/space { Bounds }
import ./patch { Patch, Point, flat_box }

pub data Edge { from: Point, to: Point }

pub fn Edge.reversed(self) -> Edge { Edge { from: @to, to: @from } }

// The direction of the edge, with a length of 1.
pub fn Edge.heading(self) -> Point { (@to - @from) / @length() }

pub fn Edge.length(self) -> F64 { (@to - @from).length() }

// A point's distance along the edge from its start, and its distance to the left.
pub fn Edge.view(self, point: Point) -> Point {
  heading = @heading()
  vec2(heading.dot(point - @from), heading.cross(point - @from))
}

pub fn Edge.distance_to(self, point: Point) -> F64 {
  if @length() == 0.0 { return (point - @from).length() }

  seen = @view(point)
  (seen.x - seen.x.clamp(0.0, @length())).hypot(seen.y)
}

// Whether either end is within a distance of the other edge.
pub fn Edge.ends_near(self, other: Edge, distance: F64) -> Bool {
  other.distance_to(@from) <= distance or other.distance_to(@to) <= distance
}

// What's between two distances along the edge.
pub fn Edge.part(self, start: F64, end: F64) -> Edge {
  Edge { from: @from + @heading() * start, to: @from + @heading() * end }
}

// The rectangle that reaches this far to each side of the edge.
pub fn Edge.band(self, left: F64, right: F64) -> Patch {
  across = @heading().perpendicular()
  Patch.of([
    @from - across * right,
    @to - across * right,
    @to + across * left,
    @from + across * left,
  ])
}

// What's left of a patch without all that's within `width` of the edge: beside it, above or below
// it, or past its ends. A linear map places the patch in a space where the edge lies as it's drawn.
pub fn Edge.carve(self, take whole: Patch, width: F64, place: fn(Point) -> Vec3<F64>) -> Patch {
  (heading, middle) = (@heading(), @from.mix(@to, 0.5))
  whole.outside_box(vec3(@length() / 2.0 + width, width, width), point => {
    spot = place(point)
    vec3(heading.dot(spot.xy() - middle), heading.cross(spot.xy() - middle), spot.z)
  })
}

// Whether both ends are near the endless line through the other edge.
pub fn Edge.is_along(self, line: Edge, tolerance: F64) -> Bool {
  line.length() > 0.0 and [@from, @to].all(end => line.view(end).y.abs() <= tolerance)
}

// What's left of the edge where none of the others runs back along it.
pub fn Edge.without(self, others: [Edge], tolerance: F64) -> List<Edge> {
  shared = others.filter_map(other => @shared_with(other, tolerance))
  if shared.is_empty() { return [self] }

  var rest = List<Edge>(), from = @from
  for stretch in shared.sorted_by(stretch => @view(stretch.from).x) {
    if @view(stretch.from).x - @view(from).x > tolerance {
      rest.push(Edge { from, to: stretch.from })
    }

    if @view(stretch.to).x > @view(from).x { from = stretch.to }
  }

  if @length() - @view(from).x > tolerance { rest.push(Edge { from, to: @to }) }
  rest
}

// The stretch of the edge that the other runs back along.
pub fn Edge.shared_with(self, facing: Edge, tolerance: F64) -> Edge? {
  if (@to - @from).dot(facing.to - facing.from) >= 0.0 { return none }

  start = max(@view(facing.to).x, 0.0)
  end = min(@view(facing.from).x, @length())
  stretch = @part(start, end)
  if end - start > tolerance and stretch.is_along(facing, tolerance) { stretch } else { none }
}

pub fn Edge.box(self) -> Bounds<F64> { flat_box([@from, @to]) }

// The least and the greatest x on the edge.
pub fn Edge.left(self) -> F64 { min(@from.x, @to.x) }
pub fn Edge.right(self) -> F64 { max(@from.x, @to.x) }

pub fn Edge.y_at(self, x: F64) -> F64 {
  @from.y + (@to.y - @from.y) * ((x - @from.x) / (@to.x - @from.x))
}

// Each edge has the board on its left, whichever way around the ring is drawn.
pub fn ring_edges(ring: [Point], is_hole: Bool) -> List<Edge> {
  is_backward = (patch.signed_area(ring) < 0.0) != is_hole
  var edges = List<Edge>()
  for i, from in ring {
    to = ring[(i + 1) % ring.size]
    if from == to { continue }
    edges.push(if is_backward { Edge { from: to, to: from } } else { Edge { from, to } })
  }

  edges
}

// Whether a point is inside an odd number of the rings that these edges make.
pub fn encloses(edges: [Edge], point: Point) -> Bool {
  below =
    edges.count(edge => edge.left() <= point.x < edge.right() and edge.y_at(point.x) < point.y)
  below % 2 == 1
}
