import random
import ./carton { Report }
import ./design { Design, Panel, Position }
import ./dieline
import ./drafting { circle, file, label }
import ./drawing { anywhere, bend, corners, patchwork, rectangle, scrambled }
import ./dxf

const tuck_box: [u8] = embed "../examples/tuck-box.json"
const bad_sleeve: [u8] = embed "../examples/bad-sleeve.json"

fn open_box() -> Design {
  var box = design.parse(tuck_box)
  box.creases[4] = bend("back", "lid", 0)
  box.creases[5] = bend("lid", "tuck", 0)
  box
}

fn card_with_flap(angle: F64) -> Design {
  Design {
    thickness: 0.4,
    panels: [rectangle("card", 0, 0, 50, 30), rectangle("flap", 50, 0, 20, 30)],
    creases: [bend("card", "flap", angle)],
  }
}

fn thin_square() -> Design {
  Design { thickness: 0, panels: [rectangle("a", 100, 100, 50, 50)] }
}

fn size_of(given: Design) -> Lengths { carton.check(given).size }

test "the size is the folded carton's, with its thickness, longest first" {
  expect size_of(design.parse(tuck_box)) == (100.4, 60.4, 40.4)
  expect size_of(open_box()) == (155.4, 60.4, 40.4)
  expect size_of(design.parse(bad_sleeve)) == (80.4, 50.4, 23.4)
  expect size_of(thin_square()) == (50, 50, 0)
}

test "a flap adds as much as it stands out" {
  way = each(1.0, -1.0)
  expect size_of(card_with_flap(60.0 * way)) == (60.4, 30.4, 17.721)
  expect size_of(card_with_flap(180.0 * way)) == (50.4, 30.4, 0.4)
}

test "holding a slanted panel doesn't change the size" {
  expect carton.check(card_with_flap(60), "flap").size == (60.4, 30.4, 17.721)
}

test "what a hole takes off a panel's end isn't measured" {
  var card = card_with_flap(90)
  card.panels[1].holes = [corners(62, 0, 8, 30)]
  expect size_of(card) == (50.4, 30.4, 12.4)

  card.panels[1].holes = [corners(62, 0, 8, 29.9)]
  expect size_of(card) == (50.4, 30.4, 20.4)
}

test "a narrow spike is measured to its tip" {
  var card = card_with_flap(90)
  card.panels[1].outline = [(50, 0), (70, 0), (70, 10), (95, 10), (70, 10.005), (70, 30), (50, 30)]
  expect size_of(card) == (50.4, 45.4, 30.4)
}

test "a dieline's circle is as wide as it's drawn" {
  disk = dxf.parse(file(circle(7, 3, 25) + label("disk", 7, 3)))
  expect size_of(dieline.to_design(design.Plan { thickness: 0.4 }, disk)) == (50.4, 50.4, 0.4)
}

// A plain model, which works the size out from the reported corners as a designer would.
fn by_hand(report: Report, thickness: F64) -> List<F64> {
  points = report.panels.flat_map(panel => panel.outline).map(((x, y, z)) => [x, y, z])
  lengths = List.filled_by(3, axis => {
    along = points.map(point => point[axis]).sorted_by(value => value)
    along[along.size - 1] - along[0] + thickness
  })

  lengths.sorted_by(length => -length)
}

test "a random net has the size of its corners with the first panel held, whichever is held" {
  var rng = random.new(1)
  for _ in 0..300 {
    drawn = scrambled(edit rng, patchwork(edit rng, 180))
    given = Design { ..drawn, thickness: anywhere(edit rng, 0, 3) }
    report = carton.check(given)
    expected = by_hand(report, given.thickness)

    // The size is rounded to 0.001 mm, and each corner to 0.000001 mm.
    for i, length in [report.size.0, report.size.1, report.size.2] {
      expect (length - expected[i]).abs() <= 0.000502
    }

    expect carton.check(given, given.panels[rng.below(12)].name).size == report.size
  }
}
