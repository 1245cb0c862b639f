// Short ways for tests to write a DXF file.
import ./design { Position }

// Puts each of the words on a line of its own.
pub fn groups(words: Str) -> Text { words.replace(" ", "\n") + "\n" }

pub fn section(name: Str, contents: Str) -> Text {
  groups("0 SECTION 2 {name}") + contents + groups("0 ENDSEC")
}

pub fn file(entities: Str) -> Text { section("ENTITIES", entities) + groups("0 EOF") }

pub fn line(layer: Str, from: Position, to: Position) -> Text {
  groups("0 LINE 8 {layer} 10 {from.0} 20 {from.1} 11 {to.0} 21 {to.1}")
}

pub fn polyline(layer: Str, points: [Position], is_closed: Bool = true) -> Text {
  groups("0 LWPOLYLINE 8 {layer} 90 {points.size} 70 {if is_closed { 1 } else { 0 }}")
    + points.map(((x, y)) => groups("10 {x} 20 {y}")).join("")
}

pub fn label(name: Str, x: F64, y: F64) -> Text {
  groups("0 TEXT 8 names 10 {x} 20 {y} 40 2.5 1") + name + "\n"
}

pub fn circle(x: F64, y: F64, radius: F64) -> Text {
  groups("0 CIRCLE 8 cut 10 {x} 20 {y} 40 {radius}")
}

pub fn arc(x: F64, y: F64, radius: F64, start: F64, end: F64) -> Text {
  groups("0 ARC 8 cut 10 {x} 20 {y} 40 {radius} 50 {start} 51 {end}")
}

// A crease up the whole height of the sleeve.
pub fn upright(x: F64) -> Text { line("crease", (x, 0), (x, 80)) }

pub fn sleeve_outline() -> Text { polyline("cut", [(0, 0), (143, 0), (143, 80), (0, 80)]) }

pub fn four_labels() -> Text {
  label("base", 25, 40) + label("wall", 60, 40) + label("top", 90, 40) + label("prop", 120, 40)
}

// The net of examples/bad-sleeve.json.
pub fn sleeve() -> Text {
  sleeve_outline()
    + [50.0, 70.0, 110.0, 133.0].map(upright).join("")
    + four_labels()
    + label("foot", 138, 40)
}
