import random { Rng }
import vectors { vec2 }
import extra/space { direction_from_degrees }
import ./arc
import ./helpers/designs { anywhere }

fn random_point(edit rng: Rng, size: F64) -> Point {
  vec2(anywhere(edit rng, 0, size), anywhere(edit rng, 0, size))
}

fn scribble(edit rng: Rng, size: F64) -> List<Line> {
  List<Line>.filled_by(rng.between(1, 9), _ => [
    random_point(edit rng, size),
    random_point(edit rng, size),
  ])
}

fn loose_ends(strokes: [Stroke]) -> Int {
  corners_of(strokes).count(corner => {
    strokes.count(stroke => stroke.edge.from == corner or stroke.edge.to == corner) == 1
  })
}

test "an end that's short of a line or past it is moved onto it" {
  (left, middle, right, top) = (vec2(0.0, 0.0), vec2(4.0, 0.0), vec2(8.0, 0.0), vec2(4.0, 5.0))
  expect of(Drawing { cuts: [[left, right]], creases: [[top, vec2(4.0, each(0.01, 0.0, -0.01))]] })
    == [Stroke(left, middle, :cut), Stroke(middle, top, :crease), Stroke(middle, right, :cut)]
}

test "an end meets a line, an end or a curve at 0.01 mm, and not at over 0.02" {
  (gap, meets) = each((0.01, true), (0.0201, false))
  var rng = random.new(1)
  for _ in 0..60 {
    (at, out) = (random_point(edit rng, 9e5), direction_from_degrees(anywhere(edit rng, 0, 360)))
    slant = out.rotate(direction_from_degrees(anywhere(edit rng, -80, 80)))
    stem: Line = [at + out * gap, at + slant * 9.0]
    bar: Line = [at + out.perpendicular(), at - out.perpendicular()]
    ring = arc.around(at - out * 3.0, 3, 0, 360) else panic("it's on the sheet")
    expect loose_ends(of(Drawing { cuts: [stem, bar] })) == if meets { 3 } else { 4 }
    expect loose_ends(of(Drawing { cuts: [stem, [at, at - out]] })) == if meets { 2 } else { 4 }
    expect loose_ends(of(Drawing { cuts: [stem], curves: [ring] })) == if meets { 1 } else { 2 }
  }
}

fn do_cross(a: Edge, b: Edge) -> Bool {
  a.view(b.from).y * a.view(b.to).y < -1e-9 and b.view(a.from).y * b.view(a.to).y < -1e-9
}

test "however crowded the lines are, strokes meet only at their ends" {
  var rng = random.new(2)
  for round in 0..400 {
    size = [0.05, 0.1, 0.3, 10.0][round % 4]
    strokes = of(Drawing { cuts: scribble(edit rng, size), creases: scribble(edit rng, size) })
    corners = corners_of(strokes)
    for Stroke { edge, .. } in strokes {
      expect corners.count(corner => edge.distance_to(corner) <= 0.01) == 2
      expect not strokes.any(other => do_cross(edge, other.edge))
    }
  }
}

// Each line in two pieces that may overlap, with a part of it drawn again.
fn redrawn(edit rng: Rng, lines: [Line]) -> List<Line> {
  var pieces = List<Line>()
  for line in lines {
    stops = List.filled_by(3, _ => rng.float()).sorted_by(x => x).map(x => line[0].mix(line[1], x))
    pieces.append([[line[0], stops[rng.below(2)]], [line[1], stops[0]], [stops[2], stops[1]]])
  }

  rng.shuffle(edit pieces)
  pieces
}

test "the mesh is the same however the lines are ordered, directed, split or repeated" {
  var rng = random.new(3)
  for round in 0..200 {
    size = [0.5, 100.0][round % 2]
    (cuts, creases) = (scribble(edit rng, size), scribble(edit rng, size))
    expect of(Drawing { cuts, creases })
      == of(Drawing { cuts: redrawn(edit rng, cuts), creases: redrawn(edit rng, creases) })
  }
}

test "where a crease's end nearly meets a corner, the crease keeps its line" {
  (corner, start, end) = (vec2(0.0, 0.0), vec2(0.0, 0.009), vec2(9.0, 0.009))
  cuts: List<Line> = [[corner, vec2(-9.0, 1.0)], [corner, vec2(-9.0, -1.0)]]
  strokes = of(Drawing { cuts, creases: [[start, end]] })
  expect strokes.has(Stroke(start, end, :crease)) and loose_ends(strokes) == 3
}

test "a crease isn't bent toward a corner that's just beside where it ends" {
  (corner, start, end) = (vec2(0.0, 0.018), vec2(0.0, 0.0), vec2(9.0, 0.0))
  cuts: List<Line> = [[corner, vec2(0.0, -9.0)], [corner, vec2(-1.0, 9.0)]]
  creases: List<Line> = [[start, end], [vec2(0.0, 0.004), end], [vec2(0.0, -0.004), end]]
  expect of(Drawing { cuts, creases }).filter(stroke => stroke.kind is :crease)
    == [Stroke(start, end, :crease)]
}
