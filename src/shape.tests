import vectors { vec2 }
import extra/space

fn ring(points: [(F64, F64)]) -> List<Point> { points.map(((x, y)) => vec2(x, y)) }

fn square(x: F64, y: F64, side: F64) -> List<Point> {
  ring([(x, y), (x + side, y), (x + side, y + side), (x, y + side)])
}

test "a shape's area leaves out its holes, whichever way they're drawn" {
  outline = each(square(0.0, 0.0, 10.0), square(0.0, 0.0, 10.0).reversed())
  hole = each(square(2.0, 2.0, 3.0), square(2.0, 2.0, 3.0).reversed())
  expect Shape(outline, [hole]).patch.area() == 91.0
}

test "an outline may repeat its first point, and may have a slit" {
  slit = ring([(0, 0), (4, 0), (4, 4), (0, 4), (0, 2), (3, 2), (0, 2), (0, 0)])
  expect Shape(slit, []).patch.area() == 16.0
}

test "a shape with no area is refused" {
  expect Shape([], []) fails :no_area
  expect Shape(ring([(0, 0), (1, 1), (2, 2)]), []) fails :no_area
  expect Shape(square(0.0, 0.0, 10.0), [ring([(1, 1), (2, 2)])]) fails :no_area
  expect Shape(square(0.0, 0.0, 10.0), [square(0.0, 0.0, 10.0)]) fails :no_area
}

test "crossed edges and stray holes are refused" {
  expect Shape(ring([(0, 0), (4, 4), (4, 0), (0, 4)]), []) fails :self_crossing
  expect Shape(ring([(0, 0), (4, 4), (0, 4), (4, 0)]), []) fails :self_crossing

  outline = square(0.0, 0.0, 10.0)
  expect Shape(outline, [square(20.0, 0.0, 1.0)]) fails :self_crossing
  expect Shape(outline, [square(9.0, 1.0, 2.0)]) fails :self_crossing
  expect Shape(outline, [square(1.0, 1.0, 3.0), square(2.0, 2.0, 3.0)]) fails :self_crossing
}

type Height = Int where 1 <= it <= 5
type Skyline = List<Height> where 1 <= it.size <= 8

// Draws columns of these heights side by side, and turns the drawing.
fn skyline(heights: Skyline, degrees: u8) -> Shape {
  var points = ring([(F64(heights.size), 0.0), (0.0, 0.0)])
  for x, height in heights {
    points += ring([(F64(x), F64(height)), (F64(x + 1), F64(height))])
  }

  Shape(points.map(point => point.rotate(space.direction_from_degrees(F64(degrees)))), [])
}

test "two concave shapes share the cells that both cover" (a: Skyline, b: Skyline, degrees: u8) {
  var shared = 0
  for x in 0..min(a.size, b.size) { shared += min(a[x], b[x]) }

  common = skyline(a, degrees).patch.intersection(skyline(b, degrees).patch)
  expect common.area().is_near(F64(shared), 1e-5)

  rest = skyline(a, degrees).patch.without(skyline(b, degrees).patch)
  expect rest.area().is_near(F64(a.sum() - shared), 1e-5)
}
