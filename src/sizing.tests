import random
import ./carton { Findings, Report }
import ./design { Design }
import ./dieline
import ./dxf
import ./helpers/designs { anywhere, bend, corners, patchwork, rectangle, scrambled }
import ./helpers/dxf_files { circle, file, label }
import ./helpers/examples { bad_sleeve, tuck_box }

fn open_box() -> Design {
  var box = design.parse(tuck_box)
  box.creases[4] = bend("back", "lid", 0)
  box.creases[5] = bend("lid", "tuck", 0)
  box
}

fn card_with_flap(angle: F64) -> Design {
  Design {
    thickness: 0.4,
    panels: [rectangle("card", 0, 0, 50, 30), rectangle("flap", 50, 0, 20, 30)],
    creases: [bend("card", "flap", angle)],
  }
}

fn thin_square() -> Design {
  Design { thickness: 0, panels: [rectangle("a", 100, 100, 50, 50)] }
}

fn size_of(given: Design) -> Lengths { carton.check(given).size }

test "the size is the folded carton's, with its thickness, longest first" {
  expect size_of(design.parse(tuck_box)) == (100.4, 60.4, 40.4)
  expect size_of(open_box()) == (155.4, 60.4, 40.4)
  expect size_of(design.parse(bad_sleeve)) == (80.4, 50.4, 23.4)
  expect size_of(thin_square()) == (50, 50, 0)
}

test "a flap adds as much as it stands out" {
  way = each(1.0, -1.0)
  expect size_of(card_with_flap(60.0 * way)) == (60.4, 30.4, 17.721)
  expect size_of(card_with_flap(180.0 * way)) == (50.4, 30.4, 0.4)
}

test "holding a slanted panel doesn't change the size" {
  expect carton.check(card_with_flap(60), "flap").size == (60.4, 30.4, 17.721)
}

test "what a hole takes off a panel's end isn't measured" {
  var card = card_with_flap(90)
  card.panels[1].holes = [corners(62, 0, 8, 30)]
  expect size_of(card) == (50.4, 30.4, 12.4)

  card.panels[1].holes = [corners(62, 0, 8, 29.9)]
  expect size_of(card) == (50.4, 30.4, 20.4)
}

test "a narrow spike is measured to its tip" {
  var card = card_with_flap(90)
  card.panels[1].outline = [(50, 0), (70, 0), (70, 10), (95, 10), (70, 10.005), (70, 30), (50, 30)]
  expect size_of(card) == (50.4, 45.4, 30.4)
}

test "a dieline's circle is as wide as it's drawn" {
  disk = dxf.parse(file(circle(7, 3, 25) + label("disk", 7, 3)))
  expect size_of(dieline.to_design(design.Plan { thickness: 0.4 }, disk)) == (50.4, 50.4, 0.4)
}

// A plain model, which works the size out from the reported corners as a designer would.
fn by_hand(report: Report, thickness: F64) -> List<F64> {
  points = report.panels.flat_map(panel => panel.outline).map(((x, y, z)) => [x, y, z])
  lengths = List.filled_by(3, axis => {
    along = points.map(point => point[axis]).sorted_by(value => value)
    along[along.size - 1] - along[0] + thickness
  })

  lengths.sorted_by(length => -length)
}

test "a random net has the size of its corners with the first panel held, whichever is held" {
  var rng = random.new(1)
  for _ in 0..300 {
    drawn = scrambled(edit rng, patchwork(edit rng, 180))
    given = Design { ..drawn, thickness: anywhere(edit rng, 0, 3) }
    report = carton.check(given)
    expected = by_hand(report, given.thickness)

    // The size is rounded to 0.001 mm, and each corner to 0.000001 mm.
    for i, length in [report.size.0, report.size.1, report.size.2] {
      expect (length - expected[i]).abs() <= 0.000502
    }

    expect carton.check(given, given.panels[rng.below(12)].name).size == report.size
  }
}

// The carton has to have no other fault.
fn verdict(given: Design, max_size: MaxSize?, hold: Str? = none) -> Text {
  findings = carton.check(Design { ..given, max_size }, hold).findings
  expect findings.is_sound() != findings.too_big
  if findings.too_big { "too big" } else { "sound" }
}

test "each length is compared with the limit of its rank, and fits if it equals it" {
  box = design.parse(tuck_box)
  expect verdict(box, (40.4, 100.4, 60.4)) == "sound"
  expect verdict(box, (61, 41, 101)) == "sound"
  expect verdict(box, (100.4, 60.4, 40.399)) == "too big"
  expect verdict(box, (200, 200, 40)) == "too big"
  expect verdict(open_box(), none) == "sound"
  expect verdict(open_box(), (61, 41, 101)) == "too big"
  expect verdict(thin_square(), (0, 50, 50)) == "sound"
}

test "a slanted flap fits or doesn't, whichever panel is held" {
  (card, hold) = (card_with_flap(each(60.0, -60.0)), each("card", "flap"))
  expect verdict(card, (61, 31, 17.721), hold) == "sound"
  expect verdict(card, (61, 31, 17.72), hold) == "too big"

  // It would fit in this along the flap's axes.
  expect verdict(card, (46, 44, 31), hold) == "too big"
}

test "a length is rounded as a gap is, but isn't reported as its limit" {
  // This is 17.72051 mm high, which rounds up.
  card = card_with_flap(60)
  expect verdict(card, (61, 31, 17.7206)) == "sound"
  expect verdict(card, (61, 31, 17.7205)) == "too big"
  expect size_of(Design { ..card, max_size: (61, 31, 17.7206) }) == (60.4, 30.4, 17.721)

  // This one rounds down.
  thin = Design { ..thin_square(), thickness: 0.0004 }
  expect verdict(thin, (0, 50, 50)) == "sound"
  expect verdict(thin, (0, 50, 49.9999)) == "too big"
}

test "a random net is too big just when no order of its limits holds it, and nothing else changes" {
  var rng = random.new(2), big_count = 0
  for _ in 0..300 {
    given = scrambled(edit rng, patchwork(edit rng, 180))
    lengths = by_hand(carton.check(given), given.thickness)
    var limits = lengths.map(length => length + [-0.0006, 0.000002, 0.3, 40.0][rng.below(4)])
    rng.shuffle(edit limits)
    too_big = not [[0, 1, 2], [0, 2, 1], [1, 0, 2], [1, 2, 0], [2, 0, 1], [2, 1, 0]].any(
      order => [0, 1, 2].all(i => lengths[i] <= limits[order[i]])
    )

    hold = given.panels[rng.below(12)].name
    unlimited = carton.check(given, hold)
    expect carton.check(Design { ..given, max_size: (limits[0], limits[1], limits[2]) }, hold)
      == Report { ..unlimited, findings: Findings { ..unlimited.findings, too_big } }
    if too_big { big_count += 1 }
  }

  expect 80 < big_count < 220
}
