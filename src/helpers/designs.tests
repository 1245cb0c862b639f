// Short ways for tests to draw a design.
import random { Rng }
import ../design { Crease, Design, Panel, Position, Side, Tab }

pub fn corners(x: F64, y: F64, width: F64, height: F64) -> List<Position> {
  [(x, y), (x + width, y), (x + width, y + height), (x, y + height)]
}

pub fn rectangle(name: Str, x: F64, y: F64, width: F64, height: F64) -> Panel {
  Panel { name, outline: corners(x, y, width, height) }
}

// A positive angle is a valley fold, which lifts the second panel, and a negative one a mountain.
pub fn bend(first: Str, second: Str, angle: F64) -> Crease {
  Crease {
    between: (first, second),
    angle: angle.abs(),
    direction: if angle < 0.0 { :mountain } else { :valley },
  }
}

// A row of panels named a, b, c and so on, each 20 mm high, in board that's 0.4 mm thick.
pub fn strip(widths: [F64], angles: [F64]) -> Design {
  var panels = List<Panel>(), x = 0.0
  for i, width in widths {
    panels.push(rectangle(letter(i), x, 0.0, width, 20.0))
    x += width
  }

  creases = List.filled_by(angles.size, i => bend(letter(i), letter(i + 1), angles[i]))
  Design { thickness: 0.4, panels, creases }
}

// A tab that may be 0.1 mm off, and needs 80% of its area on the target.
pub fn glue(panel: Str, glue_side: Side, target: Str, target_side: Side) -> Tab {
  Tab { panel, glue_side, target, target_side, max_gap: 0.1, min_overlap: 0.8 }
}

pub fn letter(number: Int) -> Text { "{Char(u8(97 + number))}" }

// The same design, drawn at another angle and place on the sheet.
pub fn turned(take design: Design, degrees: F64) -> Design {
  redrawn(design, point => turned_point(point, degrees))
}

pub fn moved(take design: Design, right: F64, up: F64) -> Design {
  redrawn(design, ((x, y)) => (x + right, y + up))
}

pub fn mirrored(take design: Design) -> Design { redrawn(design, ((x, y)) => (-x, y)) }

pub fn to_two_decimals(take design: Design) -> Design {
  redrawn(design, ((x, y)) => (x.round_to(2), y.round_to(2)))
}

fn redrawn(take design: Design, move: fn(Position) -> Position) -> Design {
  for edit panel in design.panels {
    panel.outline = panel.outline.map(move)
    panel.holes = panel.holes.map(hole => hole.map(move))
  }

  for edit crease in design.creases {
    crease.line = crease.line.map(((a, b)) => (move(a), move(b)))
  }

  design
}

fn turned_point(point: Position, degrees: F64) -> Position {
  (cos, sin) = (degrees.to_radians().cos(), degrees.to_radians().sin())
  (point.0 * cos - point.1 * sin + degrees, point.0 * sin + point.1 * cos - degrees)
}

// Every angle that's a whole number of degrees, in either direction.
pub type Angle = Int where -180 <= it <= 180

// A 3 by 3 grid of 10 mm squares, a to i, which is joined along its bottom row and up each column.
// Every other crease names its panels the other way around.
pub fn comb(angles: [Angle; 8]) -> Design {
  panels = List.filled_by(9, i => rectangle(letter(i), F64(i % 3 * 10), F64(i / 3 * 10), 10, 10))
  creases = List.filled_by(8, i => {
    (child, parent) = (letter(i + 1), letter(if i < 2 { i } else { i - 2 }))
    if i % 2 == 0 {
      bend(parent, child, F64(angles[i]))
    } else {
      bend(child, parent, F64(angles[i]))
    }
  })

  Design { thickness: 0.4, panels, creases }
}

// A length from `low` to `high`, to a tenth of a millimeter.
pub fn tenths(edit rng: Rng, low: Int, high: Int) -> F64 {
  F64(rng.between(low * 10, high * 10)) / 10.0
}

// An outline that starts from x = 0, between y = 0 and 20, and goes just as far as x = `reach`. Its
// corners are joined in order around (0, 10), which gives tapers, notches and leaning spikes.
pub fn random_outline(edit rng: Rng, reach: F64) -> List<Position> {
  var points: List<Position> = [(reach, tenths(edit rng, -30, 50))]
  for _ in 0..rng.below(8) {
    short_by = [0.0, tenths(edit rng, 0, 1), tenths(edit rng, 0, 9)][rng.below(3)]
    if short_by < reach { points.push((reach - short_by, tenths(edit rng, -30, 50))) }
  }

  points.sort_by(((x, y)) => (y - 10.0) / x)
  points.dedup_by(((x, y)) => ((y - 10.0) / x).round_to(9))
  [(0.0, 0.0)] + points + [(0.0, 20.0)]
}

// The same carton, anywhere on the sheet and with its parts in any order.
pub fn scrambled(edit rng: Rng, take design: Design) -> Design {
  if rng.chance(0.5) { design = turned(design, tenths(edit rng, 0, 360)) }
  range = [0, 100, 900_000][rng.below(3)]
  design = moved(design, tenths(edit rng, -range, range), tenths(edit rng, -range, range))

  rng.shuffle(edit design.panels)
  rng.shuffle(edit design.creases)
  for edit panel in design.panels {
    if rng.chance(0.5) { panel.outline.reverse() }
  }

  for edit crease in design.creases {
    if rng.chance(0.5) { crease.between = (crease.between.1, crease.between.0) }
  }

  design
}

// The same carton or its mirror image, anywhere on the sheet and with its parts in any order.
pub fn any_way(edit rng: Rng, take design: Design) -> Design {
  if rng.chance(0.5) { design = mirrored(design) }
  scrambled(edit rng, design)
}

// The design as it's given, and drawn in many other ways.
pub fn many_ways(design: Design) -> List<Design> {
  var rng = random.new(1), ways: List<Design> = [design]
  for _ in 0..20 { ways.push(any_way(edit rng, design)) }
  ways
}

// A length from `low` to `high`, with all of its decimals.
pub fn anywhere(edit rng: Rng, low: F64, high: F64) -> F64 { low + (high - low) * rng.float() }

// A 4 by 3 grid of uneven four-sided panels, a to l, so that no two creases are square or parallel.
// A random choice of creases joins them with no loop, and each turns by up to `max_angle`.
pub fn patchwork(edit rng: Rng, max_angle: F64) -> Design {
  var points = List<Position>()
  for i in 0..20 {
    (right, up) = (anywhere(edit rng, -4, 4), anywhere(edit rng, -4, 4))
    points.push((F64(i % 5 * 20) + right, F64(i / 5 * 20) + up))
  }

  panels = List.filled_by(12, i => {
    corner = i + i / 4
    Panel { name: letter(i), outline: [0, 1, 6, 5].map(step => points[corner + step]) }
  })

  var joined: List<Int> = [0], creases = List<Crease>()
  while joined.size < 12 {
    (parent, child) = (joined[rng.below(joined.size)], rng.below(12))
    is_beside = (parent % 4 - child % 4).abs() + (parent / 4 - child / 4).abs() == 1
    if joined.has(child) or not is_beside { continue }

    joined.push(child)
    creases.push(bend(letter(parent), letter(child), anywhere(edit rng, -max_angle, max_angle)))
  }

  Design { thickness: 0.4, panels, creases }
}
