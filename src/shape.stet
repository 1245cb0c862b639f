// The flat shape of a panel: a polygon in one piece, which may be concave and may have holes.
import ./edge { Edge, ring_edges }
import ./patch { Patch, Point }
import ./pieces { is_in_pieces }
import ./sweep
import ./tolerances { hair, speck }
import ./welding { welded }

pub type Shape {
  pub readonly outline: List<Point>,  // as it was given
  pub readonly holes: List<List<Point>>,
  pub readonly edges: List<Edge>,  // Each has the board on its left.
  pub readonly patch: Patch,
}

// A hole that isn't inside the outline also counts as crossing it.
pub type Flaw = no_area | self_crossing | in_pieces

// The outline and the holes may each go either way around. Edges may touch, so a slit can be drawn
// with no width, and those that cross by no more than `tolerance` are taken to touch. Board that's
// narrower than that is neither a piece nor a bridge between pieces.
pub fn Shape.new(
  take outline: List<Point>,
  take holes: List<List<Point>>,
  tolerance: F64 = 0.0,
  is_traced: Bool = false,  // If so, it may have holes with no area.
) -> Shape fails Flaw {
  claim if succeeds {
    identical(result.outline, outline) and identical(result.holes, holes)
  }

  var drawn = ring_edges(outline, is_hole: false)
  for hole in holes { drawn.append(ring_edges(hole, is_hole: true)) }

  var edges = drawn
  inside = sweep.trapezoids(edges) else {
    edges = welded(edges, tolerance)
    sweep.trapezoids(edges) else fail :self_crossing
  }

  if inside.is_empty() { fail :no_area }
  if not is_traced and holes.any(hole => patch.signed_area(hole).abs() <= speck) { fail :no_area }

  if is_in_pieces(inside, drawn, tolerance) { fail :in_pieces }

  Shape { outline, holes, edges, patch: inside }
}

// The stretches of this shape's edges that have its board on one side, and the other's across them.
pub fn Shape.shared_edges(self, other: Shape, tolerance: F64) -> List<Edge> {
  @edges
    .flat_map(edge => other.edges.filter_map(facing => edge.shared_with(facing, tolerance)))
    .flat_map(stretch => @backed_parts(stretch, tolerance))
    .flat_map(stretch => other.backed_parts(stretch.reversed(), tolerance))
    .map(stretch => stretch.reversed())
}

// How far a point is from the board.
pub fn Shape.distance_to(self, point: Point) -> F64 {
  if @patch.has(point) { return 0.0 }
  @edges.map(edge => edge.distance_to(point)).min() else panic("a shape has edges")
}

// Whether both ends of a stretch are near edges of this shape that go its way.
pub fn Shape.borders(self, stretch: Edge, tolerance: F64) -> Bool {
  [stretch.from, stretch.to].all(end => @edges.any(edge => {
    (edge.to - edge.from).dot(stretch.to - stretch.from) > 0.0
      and edge.distance_to(end) <= tolerance
  }))
}

// There's no board behind an edge where another of the shape's runs back along it. A hole only has
// to come near the outline for that, but an outline that comes near itself is a thin panel.
fn Shape.backed_parts(self, stretch: Edge, tolerance: F64) -> List<Edge> {
  stretch.without(@edges, if @holes.is_empty() { hair } else { tolerance })
}
