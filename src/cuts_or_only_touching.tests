// Tells panels that touch from panels that cut, in cartons that are drawn with decimals.
import random { Rng }
import ./carton
import ./design { Design, Panel, Position }
import ./helpers/designs {
  bend, corners, moved, random_outline, rectangle, scrambled, tenths, turned,
}
import ./helpers/reports { names_of }

// Names what passes through what, if that's all that's wrong.
fn only_cuts(design: Design) -> List<List<Text>> {
  findings = carton.check(design).findings
  if findings.is_sound() != findings.cuts.is_empty() { panic("there's a fault that isn't a cut") }
  names_of(findings.cuts)
}

// A tray with a tapered rollover wall, which reaches the middle of the floor if it ends at -104.
fn tray(end: F64) -> Design {
  Design {
    thickness: 1.5,
    panels: [
      rectangle("base", 0, 0, 150, 100),
      rectangle("outer", -50, 0, 50, 100),
      rectangle("rim", -54, 0, 4, 100),
      Panel { name: "inner", outline: [(-54, 1), (end, 6.2), (end, 93.8), (-54, 99)] },
    ],
    creases: [bend("base", "outer", -90), bend("outer", "rim", -90), bend("rim", "inner", -90)],
  }
}

test "a tapered wall may stand on the floor" {
  var design = Design { ..tray(-104), thickness: each(1.5, 0.0) }
  if each(false, true) { design.panels.reverse() }
  expect only_cuts(design).is_empty()
}

test "a tapered wall may end inside the floor's board" { expect only_cuts(tray(-104.7)).is_empty() }

test "a tapered wall that comes out below the floor cuts it" {
  expect only_cuts(tray(-104.8)) == [["inner", "base"]]
}

// A sleeve with a pointed prop, whose tip reaches the middle of the base if it's at 156.
fn sleeve(tip: F64) -> Design {
  Design {
    thickness: 0.4,
    panels: [
      rectangle("base", 0, 0, 50, 80),
      rectangle("wall", 50, 0, 33, 80),
      rectangle("top", 83, 0, 40, 80),
      Panel { name: "prop", outline: [(123, 9.8), (tip, 58.6), (123, 76.2)] },
    ],
    creases: [bend("base", "wall", -90), bend("wall", "top", -90), bend("top", "prop", -90)],
  }
}

test "a pointed flap may rest on a panel" { expect only_cuts(sleeve(156)).is_empty() }

test "a pointed flap whose tip comes out cuts the panel" {
  expect only_cuts(sleeve(156.3)) == [["prop", "base"]]
}

// A box that's 60 mm wide, and is closed by two tapered flaps of this length.
fn two_flaps(length: F64) -> Design {
  (left, right) = (-30.0 - length, 90.0 + length)
  Design {
    thickness: 0.4,
    panels: [
      rectangle("base", 0, -20, 60, 40),
      rectangle("left", -30, -20, 30, 40),
      rectangle("right", 60, -20, 30, 40),
      Panel { name: "left flap", outline: [(-30, -18), (left, -16.3), (left, 16.3), (-30, 18)] },
      Panel { name: "right flap", outline: [(90, -18), (right, -16.3), (right, 16.3), (90, 18)] },
    ],
    creases: [
      bend("base", "left", -90),
      bend("base", "right", -90),
      bend("left", "left flap", -90),
      bend("right", "right flap", -90),
    ],
  }
}

test "two flaps may each end at the other's crease" {
  expect only_cuts(moved(two_flaps(60), 0, each(0.0, 20.0))).is_empty()
}

test "of two flaps that overhang each other's crease, one goes through the far wall" {
  expect only_cuts(two_flaps(62)) == [["right", "right flap", "left flap"]]
}

test "a wall may go just as far past the floor as a drawing's precision, wherever it's drawn" {
  expect only_cuts(moved(tray(-104.76), F64(each(0..20)) * 1.1, 0)).is_empty()
}

// A wall and a top carry a prop, which comes straight down from `height` to the floor at x = 20.
// The floor may have a flat crease just there.
fn propped(thickness: F64, height: F64, outline: [Position], is_creased: Bool) -> Design {
  start = if is_creased { 20.0 } else { 0.0 }
  var design = Design {
    thickness,
    panels: [
      rectangle("floor", start, -40, 30.0 - start, 100),
      rectangle("wall", 30, 0, height, 20),
      rectangle("top", 30.0 + height, 0, 10, 20),
      Panel { name: "prop", outline: outline.map(((x, y)) => (40.0 + height + x, y)) },
    ],
    creases: [bend("floor", "wall", 90), bend("wall", "top", 90), bend("top", "prop", 90)],
  }

  if is_creased {
    design.panels.push(rectangle("far floor", 0, -40, 20, 100))
    design.creases.push(bend("floor", "far floor", 0))
  }

  design
}

const thicknesses = [0.0, 0.4, 1.5, 4.0]

// A prop of any outline, whose lowest corner over the floor is this far below the middle of the
// floor's board.
fn random_prop(edit rng: Rng, thickness: F64, depth: F64) -> Design {
  height = tenths(edit rng, 12, 60)
  var outline = random_outline(edit rng, height + depth)

  // It may also have a leg that goes on down beside the floor.
  if rng.chance(0.5) {
    _ = outline.pop()
    outline += [(0.5, 62), (99, 62), (99, 70), (0, 70)]
  }

  is_creased = rng.chance(0.5)
  scrambled(edit rng, propped(thickness, height, outline, is_creased))
}

test "a panel of any outline that ends on another, or inside its board, never cuts it" {
  var rng = random.new(5)
  for _ in 0..2000 {
    thickness = thicknesses[rng.below(4)]
    half = thickness / 2.0
    depth = [-half, 0.0, half, half + 0.01, thickness * rng.float() - half][rng.below(5)]
    design = random_prop(edit rng, thickness, depth)
    expect (design, only_cuts(design)) == (design, [])
  }
}

test "a panel of any outline that comes out of the far side of another always cuts it" {
  var rng = random.new(7)
  for _ in 0..2000 {
    thickness = thicknesses[rng.below(4)]
    depth = thickness / 2.0 + [0.02, 0.1, 0.1 + tenths(edit rng, 0, 9)][rng.below(3)]
    design = random_prop(edit rng, thickness, depth)
    expect (design, only_cuts(design).map(names => names.has("prop"))) == (design, [true])
  }
}

// Continues a prop that's 20 mm wide with a foot, which is creased to it at `depth` in the floor.
fn footed(thickness: F64, depth: F64, angle: F64, outline: [Position], is_creased: Bool) -> Design {
  var design = propped(thickness, 30, corners(0, 0, 30.0 + depth, 20), is_creased)
  foot = Panel { name: "foot", outline: outline.map(((x, y)) => (100.0 + depth + x, y)) }
  design.panels.push(foot)
  design.creases.push(bend("prop", "foot", angle))
  design
}

test "a panel that's creased inside another's board cuts it just when it comes out of the far side" {
  var rng = random.new(9)
  for _ in 0..2000 {
    thickness = thicknesses[rng.below(4)]
    half = thickness / 2.0
    depth = [-half, 0.0, half, thickness * rng.float() - half][rng.below(4)]
    end_depth = half + [-0.1, 0.0, 0.02, 0.1, tenths(edit rng, 0, 5)][rng.below(5)]
    if end_depth - depth < 0.02 { continue }

    angle = [0.0, tenths(edit rng, -45, 45)][rng.below(2)]
    outline = random_outline(edit rng, (end_depth - depth) / angle.to_radians().cos())
    is_creased = rng.chance(0.5)
    design = scrambled(edit rng, footed(thickness, depth, angle, outline, is_creased))
    cuts = only_cuts(design) catch refusal {
      // A notch that leaves only a sliver along the crease parts the foot.
      expect refusal.mistake is :in_pieces and outline.any(((x, _)) => 0.0 < x < 0.01)
      continue
    }

    expect (design, cuts.is_empty()) == (design, end_depth <= half)
  }
}

test "a panel that lies flat in another's board never cuts it, wherever it goes past its end" {
  var rng = random.new(8)
  for _ in 0..1000 {
    // The floor ends 20 mm from the foot's crease, so in this board the foot slopes by under 6°.
    thickness = tenths(edit rng, 0, 2)
    (depth, end_depth) = (thickness * (rng.float() - 0.5), thickness * (rng.float() - 0.5))
    droop = (end_depth - depth).atan2(20.0).to_degrees()
    outline = random_outline(edit rng, tenths(edit rng, 1, 200))
    design = scrambled(edit rng, footed(thickness, depth, droop - 90.0, outline, false))
    expect (design, only_cuts(design)) == (design, [])
  }
}

test "an edge that's drawn twice has no board along it to cut with" {
  var rng = random.new(6)
  for _ in 0..500 {
    (height, past) = (tenths(edit rng, 12, 60), tenths(edit rng, 1, 9))
    lean = [0.0, tenths(edit rng, -2, 2)][rng.below(2)]

    // A line with no width goes through the floor.
    tip = (height + past, 7.3 + past * lean)
    whisker: List<Position> = [(0, 0), (9, 0), (9, 7.3), tip, (9, 7.3), (9, 20), (0, 20)]
    expect only_cuts(scrambled(edit rng, propped(0.4, height, whisker, false))).is_empty()

    // A hole that shares three edges with the outline takes away all that would have gone through.
    drop = (height + past) * lean / 4.0
    outline: List<Position> = [(0, 0), (height + past, drop), (height + past, 20.0 + drop), (0, 20)]
    var trimmed = propped(0.4, height, outline, false)
    far = trimmed.panels[3].outline[1..3]
    (x, y) = (40.0 + height * 2.0, height * lean / 4.0)
    trimmed.panels[3].holes = [[(x, y), far[0], far[1], (x, 20.0 + y)]]
    expect only_cuts(turned(trimmed, tenths(edit rng, 0, 360))).is_empty()
  }
}
