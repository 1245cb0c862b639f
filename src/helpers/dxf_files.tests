// Short ways for tests to write a DXF file.
import random { Rng }
import extra/space { direction_from_degrees }
import ../design { Design, Position }
import ../dxf { Drawing, Line }
import ../net { Net }
import ../patch { Point }
import ./designs { anywhere }

// Puts each of the words on a line of its own.
pub fn groups(words: Str) -> Text { words.replace(" ", "\n") + "\n" }

pub fn section(name: Str, contents: Str) -> Text {
  groups("0 SECTION 2 {name}") + contents + groups("0 ENDSEC")
}

pub fn file(entities: Str) -> Text { section("ENTITIES", entities) + groups("0 EOF") }

pub fn line(layer: Str, from: Position, to: Position) -> Text {
  groups("0 LINE 8 {layer} 10 {from.0} 20 {from.1} 11 {to.0} 21 {to.1}")
}

pub fn polyline(layer: Str, points: [Position], is_closed: Bool = true) -> Text {
  groups("0 LWPOLYLINE 8 {layer} 90 {points.size} 70 {if is_closed { 1 } else { 0 }}")
    + points.map(((x, y)) => groups("10 {x} 20 {y}")).join("")
}

pub fn label(name: Str, x: F64, y: F64) -> Text {
  groups("0 TEXT 8 names 10 {x} 20 {y} 40 2.5 1") + name + "\n"
}

pub fn circle(x: F64, y: F64, radius: F64) -> Text {
  groups("0 CIRCLE 8 cut 10 {x} 20 {y} 40 {radius}")
}

pub fn arc(x: F64, y: F64, radius: F64, start: F64, end: F64) -> Text {
  groups("0 ARC 8 cut 10 {x} 20 {y} 40 {radius} 50 {start} 51 {end}")
}

// A crease up the whole height of the sleeve.
pub fn upright(x: F64) -> Text { line("crease", (x, 0), (x, 80)) }

pub fn sleeve_outline() -> Text { polyline("cut", [(0, 0), (143, 0), (143, 80), (0, 80)]) }

pub fn four_labels() -> Text {
  label("base", 25, 40) + label("wall", 60, 40) + label("top", 90, 40) + label("prop", 120, 40)
}

// The net of examples/bad-sleeve.json.
pub fn sleeve() -> Text {
  sleeve_outline()
    + [50.0, 70.0, 110.0, 133.0].map(upright).join("")
    + four_labels()
    + label("foot", 138, 40)
}

// A line for each edge of each panel, so each crease is drawn twice, and a label in each panel.
pub fn traced(design: Design) -> Text {
  net = Net(design)
  var entities = ""
  for number, panel in net.panels {
    var facing =
      net.creases.filter(crease => crease.second == number).flat_map(crease => crease.stretches)
    for crease in net.creases.filter(crease => crease.first == number) {
      facing.append(crease.stretches.map(stretch => stretch.reversed()))
    }

    for edge in facing {
      entities.add(line("crease", (edge.from.x, edge.from.y), (edge.to.x, edge.to.y)))
    }

    for edge in panel.shape.edges.flat_map(edge => edge.without(facing, 1e-6)) {
      entities.add(line("cut", (edge.from.x, edge.from.y), (edge.to.x, edge.to.y)))
    }

    largest =
      panel.shape.patch.convex_parts().max_by(part => part.area()) else panic("a panel has board")
    [a, b, c, d] = largest.corners() else panic("a shape is made of trapezoids")
    middle = (a + b + c + d) / 4.0
    entities.add(label(panel.name, middle.x, middle.y))
  }

  entities
}

// The same drawing with its lines shuffled, and its straight ones turned around, split and
// repeated. Each of their ends is moved by up to `wobble`.
pub fn muddled(edit rng: Rng, drawing: Drawing, wobble: F64) -> Drawing {
  cuts = muddled_lines(edit rng, drawing.cuts, wobble)
  Drawing { ..drawing, cuts, creases: muddled_lines(edit rng, drawing.creases, wobble) }
}

fn muddled_lines(edit rng: Rng, lines: [Line], wobble: F64) -> List<Line> {
  var pieces = List<Line>()
  for whole in lines {
    for _ in 0..rng.between(1, 2) {
      [from, to] = whole else {
        pieces.push(whole)
        continue
      }

      middle = from.mix(to, anywhere(edit rng, 0.2, 0.8))
      parts: List<Line> = if rng.chance(0.5) {
        [[to, from]]
      } else {
        [[from, middle], [to, middle]]
      }

      for part in parts { pieces.push(part.map(end => nudged(edit rng, end, wobble))) }
    }
  }

  rng.shuffle(edit pieces)
  pieces
}

fn nudged(edit rng: Rng, point: Point, wobble: F64) -> Point {
  point + direction_from_degrees(anywhere(edit rng, 0, 360)) * (wobble * rng.float().sqrt())
}
