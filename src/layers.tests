import random
import ./carton
import ./design { Design }
import ./helpers/designs { anywhere, bend, corners, letter, rectangle, scrambled, strip, turned }
import ./helpers/reports { cuts_in, names_of }

// The strip curls around, so that d comes straight down and ends on a at x = 20. More panels
// follow.
fn landing(widths: [F64], angles: [F64]) -> Design {
  strip([30.0, 10.0, 10.0, 10.0] + widths, [90.0, 90.0, 90.0] + angles)
}

test "board that goes through a wall exactly at a crease cuts it" {
  expect cuts_in(landing([5.0], [each(0.0, 45.0, -80.0)]))
    == [Cut { panels: ["d", "e"], through: ["a"], from: (20, 0), to: (20, 20) }]
}

test "a panel that comes out from a crease cuts, even if it's short at the crease's middle" {
  var pointed = landing([5.0], [0.0])
  pointed.panels[4].outline = [(60, 0), (60.35, 1), (60, 20)]
  var windowed = landing([5.0], [0.0])
  windowed.panels[4].holes = [corners(60.1, 8, 3, 4)]
  expect cuts_in(each(pointed, windowed))
    == [Cut { panels: ["d", "e"], through: ["a"], from: (20, 0), to: (20, 20) }]
}

test "the same holds where the crease goes through another crease" {
  var design = strip([20.0, 10.0, 10.0, 200.0.sqrt(), 5.0], [90.0, 90.0, 135.0, 0.0])
  design.panels[4].holes = [corners(40.1 + 200.0.sqrt(), 8, 3, 4)]
  expect cuts_in(design)
    == [Cut { panels: ["d", "e"], through: ["a", "b"], from: (20, 0), to: (20, 20) }]
}

test "a crease may rest on a wall, if both of its panels stay on one side" (degrees: u8) {
  expect cuts_in(turned(landing([5.0], [each(90.0, -90.0, 135.0, 180.0, -180.0)]), F64(degrees)))
    .is_empty()
}

test "a crease may sit in a slot" {
  var design = landing([5.0], [0.0])
  design.panels[0].outline = corners(0, -5, 30, 30)
  design.panels[0].holes = [corners(19.8, 0, 0.4, 20)]
  expect cuts_in(design).is_empty()
}

test "a tongue may go through a slot that's drawn as a hole beside a crease" {
  var design = strip([20.0, 10.0, 10.0, 10.0, 15.0], [0.0, 90.0, 90.0, 90.0])
  design.panels[4].outline = corners(50, 5, 15, 10)
  expect cuts_in(design).size == 1

  design.panels[1].holes = [corners(20, 5, 0.5, 10)]
  expect cuts_in(design).is_empty()
}

test "a panel that lies flat on a wall can't come from one side and leave on the other" {
  expect cuts_in(landing([5.0, 5.0], [90.0, 90.0])).is_empty()
  expect cuts_in(landing([5.0, 5.0], [90.0, -90.0]))
    == [Cut { panels: ["e", "f"], through: ["a"], from: (25, 0), to: (25, 20) }]

  // Past the wall's end, it can go around.
  expect cuts_in(landing([20.0, 5.0], [-90.0, 90.0])).is_empty()
}

test "a panel that lies flat on a wall may droop once it's past the wall's end" {
  expect cuts_in(landing([100.0], [-89.5])).is_empty()

  // It may not droop out of the wall's far side, nor leave under the crease at the other end.
  expect cuts_in(landing([100.0], [each(-89.0, 89.5)])).size == 1
}

test "a hem is on the side that it was folded toward" {
  expect cuts_in(strip([30.0, 10.0, 5.0], [180.0, -90.0])).is_empty()
  expect cuts_in(strip([30.0, 10.0, 5.0], [180.0, 90.0])).size == 1
  expect cuts_in(strip([30.0, 10.0, 5.0], [-180.0, 90.0])).is_empty()
  expect cuts_in(strip([30.0, 10.0, 5.0], [-180.0, -90.0])).size == 1
}

test "a panel can't be doubled over in both directions" {
  var design = strip([30.0, 10.0], [180.0])
  design.creases += strip([30.0, 10.0], [-180.0]).creases
  expect names_of(cuts_in(design)) == [["b", "a"]]
}

test "a crease may nest in another, or touch it, but not pass through it" (degrees: u8) {
  // The crease between e and f lies on the one between a and b, with e along b.
  nested = strip([10.0, 10.0, 10.0, 10.0, 10.0, 10.0, 5.0], [90.0, 90.0, 90.0, 90.0, 90.0, 90.0])
  expect cuts_in(turned(nested, F64(degrees))).is_empty()

  // Here d comes diagonally into the corner between a and b.
  widths = [20.0, 10.0, 10.0, 200.0.sqrt(), 5.0]
  expect cuts_in(turned(strip(widths, [90.0, 90.0, 135.0, 160.0]), F64(degrees))).is_empty()
  expect cuts_in(strip(widths, [90.0, 90.0, 135.0, each(0.0, 90.0, -90.0)]))
    == [Cut { panels: ["d", "e"], through: ["a", "b"], from: (20, 0), to: (20, 20) }]
}

test "a sheet that's folded in quarters needs three folds one way and one the other" {
  angles = [each(180.0, -180.0), each(180.0, -180.0), each(180.0, -180.0), each(180.0, -180.0)]
  quarters = Design {
    thickness: 0.4,
    panels: List.filled_by(4, i => rectangle(letter(i), F64(i % 2 * 10), F64(i / 2 * 10), 10, 10)),
    creases: [
      bend("a", "b", angles[0]),
      bend("c", "d", angles[1]),
      bend("a", "c", angles[2]),
      bend("b", "d", angles[3]),
    ],
  }

  findings = carton.check(quarters, letter(each(0..4))).findings
  expect findings.is_sound() == (angles.count(angle => angle > 0.0) % 2 == 1)
}

test "a roll is a tangle if its last panel is too long to fit inside" {
  expect carton.check(strip([20.0, 10.0, 10.0, 10.0], [180.0, 180.0, 180.0])).findings.is_sound()

  findings = carton.check(strip([20.0, 10.0, 10.0, 20.0], [180.0, 180.0, 180.0])).findings
  expect findings.tangles.size == 1 and findings.tangles[0].panels.has("d")
  expect not findings.is_sound()
}

test "a lip that ends inside a bend doesn't cut it, though its own crease is close by" {
  // The roll's inner panel goes on as d, which starts 0.25 mm before the bend between a and b.
  (lip, way) = (each(0.25, 0.46, 0.47), each(180.0, -180.0))
  roll = strip([20.0, 10.0, 9.75, lip], [way, way, 0.0])
  expect carton.check(turned(roll, each(0.0, 31.0))).findings.is_sound() == (lip <= 0.46)
}

test "board that carries on from a narrow panel is followed through a bend" {
  widths = [20.0, 10.0, 10.0, 200.0.sqrt(), each(0.05, 0.2), 5.0]
  expect names_of(cuts_in(strip(widths, [90.0, 90.0, 135.0, 0.0, 0.0]))) == [["d", "f", "a", "b"]]
  expect cuts_in(strip(widths, [90.0, 90.0, 135.0, 80.0, 80.0])).is_empty()
}

test "a crease can't slip through a wall where that has a narrow panel" {
  width = each(0.1, 0.3, 0.42)
  widths = [20.0, width, 10.0, 10.0, 10.0 + width / 2.0, 10.0, 5.0]
  expect cuts_in(strip(widths, [0.0, 0.0, 90.0, 90.0, 90.0, 0.0])).size == 1
}

test "a hem with a narrow spine is on the side that it was folded toward, and is cut once" {
  widths = [30.0, each(0.1, 0.2, 0.4), 10.0, 5.0]
  expect cuts_in(strip(widths, [90.0, 90.0, -90.0])).is_empty()
  expect cuts_in(strip(widths, [90.0, 90.0, 90.0])).size == 1
}

test "a hem that's not quite closed is on the side that it was folded toward" {
  way = each(1.0, -1.0)
  expect cuts_in(strip([30.0, 10.0, 5.0], [179.0 * way, -90.0 * way])).is_empty()
  expect cuts_in(strip([30.0, 10.0, 5.0], [179.0 * way, 90.0 * way])).size == 1
}

test "a cut across a narrow panel is reported beside another in the same wall" {
  // The strip goes down through the narrow panel b, and comes back up through a.
  widths = [20.0, 0.2, 10.0, 10.0, 10.1, 10.0, 5.0, 10.0, 5.0, 5.0]
  design = strip(widths, [0.0, 0.0, 90.0, 90.0, 90.0, 0.0, -90.0, -90.0, 0.0])
  expect cuts_in(design).map(cut => (cut.panels + cut.through).sorted())
    == [["a", "i", "j"], ["a", "c", "f", "g"]]
}

test "a crease that's left open isn't also called a cut" {
  var design = strip([30.0, 10.0], [180.0])
  design.creases += strip([30.0, 10.0], [-170.0]).creases
  findings = carton.check(design).findings
  expect findings.open_loops.size == 1 and findings.cuts.is_empty()
}

// A roll whose inner panel c ends in a flat crease, from `near` to `far` short of the bend between
// a and b. The lip d goes on from there, to `past` beyond that bend.
fn lipped_roll(near: F64, far: F64, past: F64, way: F64) -> Design {
  var roll = strip([20.0, 10.0, 10.0, 1.0], [way, way, 0.0])
  roll.panels[2].outline = [(30, 0), (40.0 - near, 0), (40.0 - far, 20), (30, 20)]
  roll.panels[3].outline = [(40.0 - near, 0), (40.0 + past, 0), (40.0 + past, 20), (40.0 - far, 20)]
  roll
}

test "a tapered lip that ends at a bend doesn't cut it" {
  expect cuts_in(lipped_roll(0, 1.5, 0, 180)) == []
}

test "a lip cuts a bend just when it comes out of it, however its crease slants" {
  var rng = random.new(1)
  for _ in 0..1000 {
    past = [0.0, 0.1, 0.21, 0.23, 1.0, 5.0][rng.below(6)]
    (near, far) = (anywhere(edit rng, 0.02, 0.3), anywhere(edit rng, 0.02, 4))
    way = [180.0, -180.0][rng.below(2)]
    is_sound =
      carton.check(scrambled(edit rng, lipped_roll(near, far, past, way))).findings.is_sound()
    expect (near, far, past, is_sound) == (near, far, past, past <= 0.21)
  }
}

// A hem c on the floor a and b, with a 10 mm flap d that's creased down through the floor at x =
// 20, or up away from it. The floor's own crease crosses that place, `slant` to each side of it.
fn flap_on_crease(thickness: F64, slant: F64, angle: F64) -> Design {
  var design = Design { ..strip([20.0, 10.0, 10.0, 10.0], [0.0, 180.0, angle]), thickness }
  design.panels[0].outline = [(0, 0), (20.0 - slant * 2.0, 0), (20.0 + slant * 2.0, 20), (0, 20)]
  design.panels[1].outline = [(20.0 - slant * 2.0, 0), (30, 0), (30, 20), (20.0 + slant * 2.0, 20)]
  design.panels[3].outline = corners(40, 5, 10, 10)
  design
}

test "a hem's flap can't go through the floor where that has a slanted crease" {
  expect cuts_in(flap_on_crease(1.5, 0.75, 90)).size == 1
}

test "a hem's flap cuts a creased floor just when it turns into it, however that crease slants" {
  var rng = random.new(2)
  for _ in 0..1000 {
    (thickness, slant) = ([0.4, 1.5, 3.0][rng.below(3)], anywhere(edit rng, -3, 3))
    angle = anywhere(edit rng, 45, 135) * [1.0, -1.0][rng.below(2)]
    is_sound = cuts_in(scrambled(edit rng, flap_on_crease(thickness, slant, angle))).is_empty()
    expect (thickness, slant, angle, is_sound) == (thickness, slant, angle, angle < 0.0)
  }
}
