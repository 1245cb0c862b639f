// A crease's `line` picks an edge, and changes nothing else.
import ./carton
import ./cuts { Cut }
import ./design { Design, Position }
import ./drawing { bend, corners, rectangle, to_two_decimals, turned }
import ./net { Refusal }

fn with_line(take design: Design, from: Position, to: Position) -> Design {
  design.creases[0].line = (from, to)
  design
}

// A slot interrupts the crease between base and lip. The prop reaches that crease at x = 130.
fn slotted(prop_end: F64) -> Design {
  var design = Design {
    thickness: 0.4,
    panels: [
      rectangle("base", 10, 0, 40, 80),
      rectangle("lip", 0, 0, 10, 80),
      rectangle("wall", 50, 0, 20, 80),
      rectangle("top", 70, 0, 40, 80),
      rectangle("prop", 110, 50, prop_end - 110.0, 20),
    ],
    creases: [
      bend("base", "lip", 0),
      bend("base", "wall", -90),
      bend("wall", "top", -90),
      bend("top", "prop", -90),
    ],
  }

  design.panels[0].holes = [corners(10, 10, 2, 20)]
  design
}

test "a line that's a little off doesn't hide a cut in a slotted crease" {
  x = each(10.0, 10.005)
  expect carton.check(with_line(slotted(135), (10, 0), (x, 10))).findings.cuts
    == [Cut { panels: ["base", "lip"], through: ["prop"], from: (130, 70), to: (130, 50) }]
  expect carton.check(with_line(slotted(130), (10, 0), (x, 10))).findings.is_sound()
}

test "nor does a line that's turned and rounded with its net" {
  design = turned(with_line(slotted(135), (10, 0), (10, 10)), F64(each(0..180)))
  expect carton.check(to_two_decimals(design)).findings.cuts.size == 1
}

test "a line may be a little off its crease, but not far off" {
  card = Design {
    thickness: 0.4,
    panels: [rectangle("a", 0, 0, 50, 100), rectangle("b", 50, 0, 30, 100)],
    creases: [bend("a", "b", -90)],
  }

  report = carton.check(with_line(card, (50, 0), (50.003, 20)))
  expect report.findings.is_sound() and report.size == (100.4, 50.4, 30.4)
  expect carton.check(with_line(card, (50, 0), (51, 20))) fails Refusal {
    mistake: :no_shared_edge,
    ..,
  }
}
