// The flat shape of a panel: a polygon in one piece, which may be concave and may have holes.
import vectors { Vec3, vec2, vec3 }
import extra/space { Bounds }
import ./box_tree { BoxTree }
import ./patch { Patch, Point }
import ./tolerances { hair }

// An area in square millimeters that's only a rounding error.
const speck = 1e-9

pub data Edge { from: Point, to: Point }

pub type Shape {
  pub readonly outline: List<Point>,  // as it was given
  pub readonly holes: List<List<Point>>,
  pub readonly edges: List<Edge>,  // Each has the board on its left.
  pub readonly patch: Patch,
}

// A shape is tangled if its edges cross, or if it has a hole that isn't inside it.
pub type Flaw = no_area | tangled | in_pieces

// The outline and the holes may each go either way around. Edges may touch, so a slit can be drawn
// with no width, and those that cross by no more than `tolerance` are taken to touch. Board that's
// narrower than that is neither a piece nor a bridge between pieces.
pub fn Shape.new(
  take outline: List<Point>,
  take holes: List<List<Point>>,
  tolerance: F64 = 0.0,
  is_traced: Bool = false,  // If so, it may have holes with no area.
) -> Shape fails Flaw {
  claim if succeeds {
    identical(result.outline, outline) and identical(result.holes, holes)
  }

  var drawn = ring_edges(outline, is_hole: false)
  for hole in holes { drawn.append(ring_edges(hole, is_hole: true)) }

  var edges = drawn
  inside = trapezoids(edges) catch _ {
    edges = welded(edges, tolerance)
    trapezoids(edges)
  }

  if inside.is_empty() { fail :no_area }
  if not is_traced and holes.any(hole => patch.signed_area(hole).abs() <= speck) { fail :no_area }

  if is_in_pieces(inside, drawn, tolerance) { fail :in_pieces }

  Shape { outline, holes, edges, patch: inside }
}

// Shaves every edge by enough to take away what's narrower than the tolerance. Even at a corner,
// that leaves some of what's twice as wide. Welding changes widths, so this goes by the drawn
// edges.
fn is_in_pieces(inside: Patch, drawn: [Edge], tolerance: F64) -> Bool {
  if is_convex(drawn) { return false }

  border = Border(drawn)
  cores = border.shave(inside, 0.6 * tolerance).convex_parts()
  groups = patch.touching_groups(cores, 0.01 * tolerance + hair, (_, _) => true)
  if groups.size <= 1 { return false }

  var count = 0
  for group in groups {
    // Shaving a cusp can leave a crumb near its tip, which shaving a little more takes away.
    if group.all(core => border.shave(cores[core], 0.7 * tolerance).is_empty()) { continue }

    // Welding may have added a scrap of board where none was drawn.
    if encloses(drawn, cores[group[0]].corners()[0]) { count += 1 }
    if count > 1 { return true }
  }

  false
}

fn is_convex(edges: [Edge]) -> Bool {
  for i, edge in edges {
    next = edges[(i + 1) % edges.size]
    if next.from != edge.to or edge.view(next.to).y <= hair { return false }
  }

  true
}

pub fn encloses(edges: [Edge], point: Point) -> Bool {
  below =
    edges.count(edge => edge.left() <= point.x < edge.right() and edge.y_at(point.x) < point.y)
  below % 2 == 1
}

// Edges that are quick to find by where they are.
pub type Border { edges: List<Edge>, tree: BoxTree }

pub fn Border.new(take edges: List<Edge>) -> Border {
  tree = BoxTree(edges.map(edge => edge.box()))
  Border { edges, tree }
}

// The positions of the edges that may come within `margin` of another, in order.
pub fn Border.around(self, edge: Edge, margin: F64) -> List<Int> {
  @tree.near(edge.box().expand(margin))
}

// The positions of the edges that are within a distance of a point, in order.
pub fn Border.within(self, point: Point, distance: F64) -> List<Int> {
  @around(Edge { from: point, to: point }, distance)
    .filter(number => @edges[number].distance_to(point) <= distance)
}

// What's left of a patch without all that's within `width` of any edge.
pub fn Border.shave(self, whole: Patch, width: F64) -> Patch {
  var shaved = Patch.new()
  for part in whole.convex_parts() {
    near = @tree.near_unsorted(box_around(part.corners()).expand(2.0 * width))
    var rest = part
    for number in near {
      rest = @edges[number].carve(rest, width, point => Vec3.of(point, 0.0))
    }

    shaved.append(rest)
  }

  shaved
}

// The stretches of this shape's edges that have its board on one side, and the other's across them.
pub fn Shape.shared_edges(self, other: Shape, tolerance: F64) -> List<Edge> {
  @edges
    .flat_map(edge => other.edges.filter_map(facing => edge.shared_with(facing, tolerance)))
    .flat_map(stretch => @backed_parts(stretch, tolerance))
    .flat_map(stretch => other.backed_parts(stretch.reversed(), tolerance))
    .map(stretch => stretch.reversed())
}

// How far a point is from the board.
pub fn Shape.distance_to(self, point: Point) -> F64 {
  if @patch.has(point) { return 0.0 }
  @edges.map(edge => edge.distance_to(point)).min() else panic("a shape has edges")
}

// Whether both ends of a stretch are near edges of this shape that go its way.
pub fn Shape.borders(self, stretch: Edge, tolerance: F64) -> Bool {
  [stretch.from, stretch.to].all(end => @edges.any(edge => {
    (edge.to - edge.from).dot(stretch.to - stretch.from) > 0.0
      and edge.distance_to(end) <= tolerance
  }))
}

// There's no board behind an edge where another of the shape's runs back along it. A hole only has
// to come near the outline for that, but an outline that comes near itself is a thin panel.
fn Shape.backed_parts(self, stretch: Edge, tolerance: F64) -> List<Edge> {
  stretch.without(@edges, if @holes.is_empty() { hair } else { tolerance })
}

pub fn Edge.reversed(self) -> Edge { Edge { from: @to, to: @from } }

// The direction of the edge, with a length of 1.
pub fn Edge.heading(self) -> Point { (@to - @from) / @length() }

pub fn Edge.length(self) -> F64 { (@to - @from).length() }

// A point's distance along the edge from its start, and its distance to the left.
pub fn Edge.view(self, point: Point) -> Point {
  heading = @heading()
  vec2(heading.dot(point - @from), heading.cross(point - @from))
}

pub fn Edge.distance_to(self, point: Point) -> F64 {
  if @length() == 0.0 { return (point - @from).length() }

  seen = @view(point)
  (seen.x - seen.x.clamp(0.0, @length())).hypot(seen.y)
}

// Whether either end is within a distance of the other edge.
pub fn Edge.ends_near(self, other: Edge, distance: F64) -> Bool {
  other.distance_to(@from) <= distance or other.distance_to(@to) <= distance
}

// What's between two distances along the edge.
pub fn Edge.part(self, start: F64, end: F64) -> Edge {
  Edge { from: @from + @heading() * start, to: @from + @heading() * end }
}

// The rectangle that reaches this far to each side of the edge.
pub fn Edge.band(self, left: F64, right: F64) -> Patch {
  across = @heading().perpendicular()
  Patch.of([
    @from - across * right,
    @to - across * right,
    @to + across * left,
    @from + across * left,
  ])
}

// What's left of a patch without all that's within `width` of the edge: beside it, above or below
// it, or past its ends. A linear map places the patch in a space where the edge lies as it's drawn.
pub fn Edge.carve(self, take whole: Patch, width: F64, place: fn(Point) -> Vec3<F64>) -> Patch {
  (heading, middle) = (@heading(), @from.mix(@to, 0.5))
  whole.outside_box(vec3(@length() / 2.0 + width, width, width), point => {
    spot = place(point)
    vec3(heading.dot(spot.xy() - middle), heading.cross(spot.xy() - middle), spot.z)
  })
}

// Whether both ends are near the endless line through the other edge.
pub fn Edge.is_along(self, line: Edge, tolerance: F64) -> Bool {
  line.length() > 0.0 and [@from, @to].all(end => line.view(end).y.abs() <= tolerance)
}

// What's left of the edge where none of the others runs back along it.
pub fn Edge.without(self, others: [Edge], tolerance: F64) -> List<Edge> {
  shared = others.filter_map(other => @shared_with(other, tolerance))
  if shared.is_empty() { return [self] }

  var rest = List<Edge>(), from = @from
  for stretch in shared.sorted_by(stretch => @view(stretch.from).x) {
    if @view(stretch.from).x - @view(from).x > tolerance {
      rest.push(Edge { from, to: stretch.from })
    }

    if @view(stretch.to).x > @view(from).x { from = stretch.to }
  }

  if @length() - @view(from).x > tolerance { rest.push(Edge { from, to: @to }) }
  rest
}

fn Edge.shared_with(self, facing: Edge, tolerance: F64) -> Edge? {
  if (@to - @from).dot(facing.to - facing.from) >= 0.0 { return none }

  start = max(@view(facing.to).x, 0.0)
  end = min(@view(facing.from).x, @length())
  stretch = @part(start, end)
  if end - start > tolerance and stretch.is_along(facing, tolerance) { stretch } else { none }
}

pub fn ring_edges(ring: [Point], is_hole: Bool) -> List<Edge> {
  is_backward = (patch.signed_area(ring) < 0.0) != is_hole
  var edges = List<Edge>()
  for i, from in ring {
    to = ring[(i + 1) % ring.size]
    if from == to { continue }
    edges.push(if is_backward { Edge { from: to, to: from } } else { Edge { from, to } })
  }

  edges
}

// Makes edges that nearly touch do so exactly. Corners that are near each other become one, and an
// edge is led through each corner that's near it.
fn welded(edges: [Edge], tolerance: F64) -> List<Edge> {
  tree = BoxTree(edges.map(edge => edge.box()))
  moved = edges.map(edge => Edge {
    from: first_corner_near(edge.from, edges, tree, tolerance),
    to: first_corner_near(edge.to, edges, tree, tolerance),
  })

  var parts = List<Edge>()
  for edge in moved.filter(edge => edge.from != edge.to) {
    near = tree.near_unsorted(edge.box().expand(2.0 * tolerance))
    on_edge = near.map(other => moved[other].from).filter(corner => {
      0.0 < edge.view(corner).x < edge.length() and edge.view(corner).y.abs() <= tolerance
    })

    var stops = [edge.from] + on_edge.sorted_by(corner => edge.view(corner).x) + [edge.to]
    stops.dedup()
    for i in 1..stops.size { parts.push(Edge { from: stops[i - 1], to: stops[i] }) }
  }

  parts
}

fn first_corner_near(corner: Point, edges: [Edge], tree: BoxTree, tolerance: F64) -> Point {
  near = tree.near_unsorted(box_around([corner]).expand(tolerance))
  first = near.filter(other => (edges[other].from - corner).length() <= tolerance).min()
  edges[first else panic("each corner starts an edge")].from
}

// Sweeps from left to right, stopping at each corner. Between two stops, the board lies in strips
// between pairs of edges, and a strip grows for as long as its pair stays the same.
fn trapezoids(edges: [Edge]) -> Patch fails Flaw {
  var stops = edges.map(edge => edge.from.x).sorted_by(x => x)
  stops.dedup()

  by_left = edges.sorted_by(edge => edge.left())
  var found = Patch.new(), active = List<Int>(), entered = 0
  var starts = Map<(Int, Int), F64>()
  for i, left in stops {
    while entered < by_left.size and by_left[entered].left() <= left {
      active.push(entered)
      entered += 1
    }

    active.retain(edge => by_left[edge].right() > left)

    var growing = Map<(Int, Int), F64>()
    if stops.get(i + 1) is some(right) {
      active.sort_by(edge => by_left[edge].y_at(left) + by_left[edge].y_at(right))
      for pair in strips(by_left, active, left, right) {
        growing[pair] = starts.swap_remove(pair) else left
      }
    }

    for (below, above), start in starts {
      found.add(trapezoid(by_left[below], by_left[above], start, left))
    }

    starts = growing
  }

  found
}

// Given the edges between two stops from the bottom up, returns the pairs with board between them.
// In a proper shape, no two of them cross and no place is enclosed twice or inside out.
fn strips(edges: [Edge], upward: [Int], left: F64, right: F64) -> List<(Int, Int)> fails Flaw {
  var pairs = List<(Int, Int)>(), winding = 0
  for i in 1..upward.size {
    below = edges[upward[i - 1]]
    above = edges[upward[i]]
    winding += if below.from.x < below.to.x { 1 } else { -1 }

    at_left = (above.y_at(left) - below.y_at(left)) * (right - left)
    at_right = (above.y_at(right) - below.y_at(right)) * (right - left)
    if min(at_left, at_right) < -speck { fail :tangled }
    if max(at_left, at_right) > speck and not 0 <= winding <= 1 { fail :tangled }
    if winding == 1 { pairs.push((upward[i - 1], upward[i])) }
  }

  pairs
}

fn trapezoid(below: Edge, above: Edge, left: F64, right: F64) -> List<Point> {
  [
    vec2(left, below.y_at(left)),
    vec2(right, below.y_at(right)),
    vec2(right, above.y_at(right)),
    vec2(left, above.y_at(left)),
  ]
}

pub fn box_around(points: [Point]) -> Bounds<F64> {
  Bounds.from_points(points.map(point => Vec3.of(point, 0.0)))
}

pub fn Edge.box(self) -> Bounds<F64> { box_around([@from, @to]) }

fn Edge.left(self) -> F64 { min(@from.x, @to.x) }
fn Edge.right(self) -> F64 { max(@from.x, @to.x) }

fn Edge.y_at(self, x: F64) -> F64 {
  @from.y + (@to.y - @from.y) * ((x - @from.x) / (@to.x - @from.x))
}
