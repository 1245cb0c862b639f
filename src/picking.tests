// A crease's `line` picks an edge, and changes nothing else.
import random { Rng }
import ./carton
import ./cuts { Cut }
import ./design { Crease, Design, Panel, Plan, Position }
import ./dieline
import ./dxf
import ./helpers/designs { anywhere, bend, corners, rectangle, to_two_decimals, turned }
import ./helpers/dxf_files { file, label, polyline }
import ./net { Net, Refusal }

fn with_line(take design: Design, from: Position, to: Position) -> Design {
  design.creases[0].line = (from, to)
  design
}

// A slot interrupts the crease between base and lip. The prop reaches that crease at x = 130.
fn slotted(prop_end: F64) -> Design {
  var design = Design {
    thickness: 0.4,
    panels: [
      rectangle("base", 10, 0, 40, 80),
      rectangle("lip", 0, 0, 10, 80),
      rectangle("wall", 50, 0, 20, 80),
      rectangle("top", 70, 0, 40, 80),
      rectangle("prop", 110, 50, prop_end - 110.0, 20),
    ],
    creases: [
      bend("base", "lip", 0),
      bend("base", "wall", -90),
      bend("wall", "top", -90),
      bend("top", "prop", -90),
    ],
  }

  design.panels[0].holes = [corners(10, 10, 2, 20)]
  design
}

test "a line that's a little off doesn't hide a cut in a slotted crease" {
  x = each(10.0, 10.005)
  expect carton.check(with_line(slotted(135), (10, 0), (x, 10))).findings.cuts
    == [Cut { panels: ["base", "lip"], through: ["prop"], from: (130, 70), to: (130, 50) }]
  expect carton.check(with_line(slotted(130), (10, 0), (x, 10))).findings.is_sound()
}

test "nor does a line that's turned and rounded with its net" {
  design = turned(with_line(slotted(135), (10, 0), (10, 10)), F64(each(0..180)))
  expect carton.check(to_two_decimals(design)).findings.cuts.size == 1
}

test "a line may be a little off its crease, but not far off" {
  card = Design {
    thickness: 0.4,
    panels: [rectangle("a", 0, 0, 50, 100), rectangle("b", 50, 0, 30, 100)],
    creases: [bend("a", "b", -90)],
  }

  report = carton.check(with_line(card, (50, 0), (50.003, 20)))
  expect report.findings.is_sound() and report.size == (100.4, 50.4, 30.4)
  expect carton.check(with_line(card, (50, 0), (51, 20))) fails Refusal {
    mistake: :no_shared_edge,
    ..,
  }
}

// The crease along x = 10 has up to three slots below the prop, which take a notch out of both
// panels. The lip may also go around a corner of the base, so that they share a second edge.
fn notched(edit rng: Rng, has_second_edge: Bool) -> Design {
  var design = slotted(135), base = List<Position>(), lip = List<Position>()
  for i in 0..rng.below(4) {
    (low, high) = (F64(i * 15 + rng.between(1, 7)), F64(i * 15 + rng.between(8, 15)))
    base += [(10, low), (12, low), (12, high), (10, high)]
    lip += [(10, low), (8, low), (8, high), (10, high)]
  }

  around: List<Position> = if has_second_edge { [(50, 80), (50, 90), (0, 90)] } else { [(0, 80)] }
  design.panels[0].holes = []
  design.panels[0].outline = base + [(10.0, 80.0), (50.0, 80.0), (50.0, 0.0), (10.0, 0.0)]
  design.panels[1].outline = lip + [(10.0, 80.0)] + around + [(0.0, 0.0), (10.0, 0.0)]

  // The top has the prop's corners too, so that rounding can't part the two.
  design.panels[3].outline = [(70, 0), (110, 0), (110, 50), (110, 70), (110, 80), (70, 80)]
  design
}

// Two points that are within 0.01 mm of that crease, and may be very close together.
fn near_crease(edit rng: Rng) -> (Position, Position) {
  start = anywhere(edit rng, 0, 79)
  end = [start + 0.001, start + 1.0, anywhere(edit rng, 0, 79)][rng.below(3)]
  offsets = List.filled_by(2, _ => [-0.01, 0.01, anywhere(edit rng, -0.01, 0.01)][rng.below(3)])
  ((10.0 + offsets[0], start), (10.0 + offsets[1], end))
}

test "any two points on an edge give the same report, which is the one with no line" {
  var rng = random.new(1)
  for _ in 0..500 {
    (has_second_edge, degrees) = (rng.chance(0.5), [0.0, anywhere(edit rng, 0, 360)][rng.below(2)])
    design = notched(edit rng, has_second_edge)
    (from, to) = near_crease(edit rng)
    report = carton.check(turned(with_line(design, from, to), degrees))
    expect report.findings.cuts.size == 1
    expect report == carton.check(turned(with_line(design, (10, 0), (10, 80)), degrees))
    if not has_second_edge { expect report == carton.check(turned(design, degrees)) }
  }
}

test "any two corners pick all of their edge, however rounding bends it" {
  set_time_limit(120s)
  var rng = random.new(2)
  for _ in 0..2000 {
    has_second_edge = rng.chance(0.5)
    design = notched(edit rng, has_second_edge)
    var ends = design.panels[0].outline.filter(((x, _)) => x == 10.0)
    rng.shuffle(edit ends)

    degrees = anywhere(edit rng, 0, 360)
    rounded = to_two_decimals(turned(with_line(design, ends[0], ends[1]), degrees))
    expect (rounded, carton.check(rounded).findings.cuts.size) == (rounded, 1)
  }
}

test "a line picks the edge that it's on, though it's nearly in line with the next one" {
  // The edge is level as far as x = 100, and then rises.
  (rise, start, off) = (each(0.1, 0.5, 5.0), each(0.0, 98.0, 99.0), each(0.0, 0.005, -0.005))
  path: List<Position> = [(0, 0), (100, 0), (200, rise)]
  entry = Crease { ..bend("a", "b", 0), line: ((start, 0), (start + 1.0, off)) }

  typed = Design {
    thickness: 0.4,
    panels: [
      Panel { name: "a", outline: path + [(200.0, 20.0), (0.0, 20.0)] },
      Panel { name: "b", outline: path + [(200.0, -20.0), (0.0, -20.0)] },
    ],
    creases: [entry],
  }

  expect Net(typed).creases[0].stretches.map(stretch => stretch.to.x) == [100.0]

  entities = polyline("cut", corners(0, -20, 200, 40))
    + polyline("crease", path, is_closed: false)
    + label("a", 5, 10)
    + label("b", 5, -10)
  drawn = dieline.to_design(Plan { thickness: 0.4, creases: [entry] }, dxf.parse(file(entities)))
  expect drawn.creases.filter(crease => crease.angle == 0.0).map(crease => crease.stretches)
    == [[((0.0, 0.0), (100.0, 0.0))]]
}
