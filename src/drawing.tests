// Short ways for tests to draw a design.
import ./design { Crease, Design, Panel, Position }

pub fn corners(x: F64, y: F64, width: F64, height: F64) -> List<Position> {
  [(x, y), (x + width, y), (x + width, y + height), (x, y + height)]
}

pub fn rectangle(name: Str, x: F64, y: F64, width: F64, height: F64) -> Panel {
  Panel { name, outline: corners(x, y, width, height) }
}

// A positive angle is a valley fold, which lifts the second panel, and a negative one a mountain.
pub fn bend(first: Str, second: Str, angle: F64) -> Crease {
  Crease {
    between: (first, second),
    angle: angle.abs(),
    direction: if angle < 0.0 { :mountain } else { :valley },
  }
}

// A row of panels named a, b, c and so on, each 20 mm high, in board that's 0.4 mm thick.
pub fn strip(widths: [F64], angles: [F64]) -> Design {
  var panels = List<Panel>(), x = 0.0
  for i, width in widths {
    panels.push(rectangle(letter(i), x, 0.0, width, 20.0))
    x += width
  }

  creases = List.filled_by(angles.size, i => bend(letter(i), letter(i + 1), angles[i]))
  Design { thickness: 0.4, panels, creases }
}

pub fn letter(number: Int) -> Text { "{Char(u8(97 + number))}" }
