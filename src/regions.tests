import graph { UnionFind }
import random

fn path(points: [(F64, F64)]) -> List<Point> { points.map(((x, y)) => vec2(x, y)) }

fn edges_along(points: [(F64, F64)]) -> List<Edge> {
  corners = path(points)
  List.filled_by(points.size - 1, i => Edge { from: corners[i], to: corners[i + 1] })
}

test "a window that a slit joins to the outline is still a hole" {
  regions = Regions(
    edges_along([(0, 0), (4, 0), (9, 0), (9, 9), (0, 9), (0, 0)])
      + edges_along([(0, 0), (1, 2), (3, 3), (5, 3), (5, 5), (3, 3)])
  )
  expect regions.all == [
    Region { outline: path([(3, 3), (5, 3), (5, 5)]) },
    Region {
      outline: path([(0, 0), (9, 0), (9, 9), (0, 9)]),
      holes: [path([(3, 3), (5, 5), (5, 3)])],
      slits: [path([(3, 3), (1, 2), (0, 0), (1, 2)])],
    },
  ]
}

test "the regions of a random maze are those that a flood fill finds" {
  var rng = random.new(1)
  for _ in 0..300 {
    // The cells are 10 by 10, and those around the rim are outside. A wall has one on each side.
    density = rng.float()
    var rooms = UnionFind(), walls = List<(Edge, Int, Int)>()
    for cell in 0..100 {
      (x, y) = (cell % 10, cell / 10)
      from = vec2(F64(x), F64(y))
      for (to, left, right, across, along) in [
        (from + vec2(0.0, 1.0), cell - 1, cell, x, y),
        (from + vec2(1.0, 0.0), cell, cell - 10, y, x),
      ] {
        if across == 0 { continue }
        if 0 < along < 9 and rng.chance(density) {
          walls.push((Edge { from, to }, left, right))
        } else {
          _ = rooms.union(left, right)
        }
      }
    }

    regions = Regions(walls.map(wall => wall.0))
    found =
      List.filled_by(100, cell => regions.at(vec2(F64(cell % 10) + 0.5, F64(cell / 10) + 0.5)))
    labels = rooms.labels(100)
    expect found[0] is none and regions.all.size == Set.of(labels).size - 1
    for cell in 0..100 { expect found.find(found[cell]) == labels.find(labels[cell]) }
    for i, (_, left, right) in walls { expect regions.beside(i) == (found[left], found[right]) }
    for number, region in regions.all {
      var area = signed_area(region.outline)
      for hole in region.holes { area += signed_area(hole) }
      expect area == F64(found.count(each => each == number))
      expect region.slits.sum(slit => slit.size)
        == 2 * walls.count(((_, left, right)) => found[left] == number and found[right] == number)
    }
  }
}
