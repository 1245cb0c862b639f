import random
import ./carton
import ./design { Design, Panel }
import ./helpers/designs { Angle, anywhere, bend, comb, letter, rectangle, scrambled, turned }
import ./helpers/fans { Fan }
import ./numbers { rounded }

fn open_loops(design: Design, hold: Str) -> List<OpenLoop> {
  carton.check(design, hold).findings.open_loops
}

// Four squares around a point: a and b below, and c and d above.
fn window(ab: F64, cd: F64, ac: F64, bd: F64) -> Design {
  Design {
    thickness: 0.4,
    panels: List.filled_by(4, i => rectangle(letter(i), F64(i % 2 * 10), F64(i / 2 * 10), 10, 10)),
    creases: [bend("a", "b", ab), bend("c", "d", cd), bend("a", "c", ac), bend("b", "d", bd)],
  }
}

test "two halves of a straight crease must agree, whichever panel is held" (
  lower: Angle,
  upper: Angle,
  degrees: u8,
) {
  design = turned(window(F64(lower), F64(upper), 0, 0), F64(degrees))
  found = open_loops(design, letter(each(0..4)))
  difference = min((lower - upper).abs(), 360 - (lower - upper).abs())
  expect found.map(each => each.angle) == if difference == 0 { [] } else { [F64(difference)] }
}

test "a loop is reported with its panels in order" {
  expect open_loops(window(90, 80, 0, 0), "a")
    == [OpenLoop { panels: ["c", "a", "b", "d"], angle: 10, gap: 0 }]
}

test "a small disagreement is allowed only within the angle tolerance" {
  expect open_loops(window(90, 90.1, 0, 0), "a").is_empty()
  expect open_loops(window(90, 90.11, 0, 0), "a").size == 1
  expect open_loops(Design { ..window(90, 90.1, 0, 0), angle_tolerance: 0 }, "a").size == 1
  expect open_loops(Design { ..window(90, 90, 0, 0), angle_tolerance: 0 }, "a").is_empty()
}

test "a crease that's given twice must agree with itself" {
  var design = window(0, 0, 0, 0)
  design.creases.push(bend("b", "a", 30))
  expect open_loops(design, "d") == [OpenLoop { panels: ["b", "a"], angle: 30, gap: 0 }]
}

// The corner of a tray, where two triangles of web fold away between the walls.
fn webbed_corner(wall: F64) -> Design {
  Design {
    thickness: 0.4,
    panels: [
      rectangle("base", -50, -50, 50, 50),
      rectangle("east", 0, -50, 20, 50),
      rectangle("north", -50, 0, 50, 20),
      Panel { name: "east web", outline: [(0, 0), (20, 0), (20, 20)] },
      Panel { name: "north web", outline: [(0, 0), (20, 20), (0, 20)] },
    ],
    creases: [
      bend("base", "east", wall),
      bend("base", "north", 90),
      bend("east", "east web", 180),
      bend("east web", "north web", -180),
      bend("north web", "north", 90),
    ],
  }
}

test "a webbed corner closes only when its wall is upright" {
  hold = each("base", "east", "north", "east web", "north web")
  expect carton.check(webbed_corner(90), hold).findings.is_sound()
  expect open_loops(webbed_corner(85), hold).size == 1
}

test "a loop whose turns cancel out is still open if it ends in the wrong place" {
  // A frame's lower rail is folded into a step, and its upper rail is left flat.
  design = Design {
    thickness: 0.4,
    panels: [
      rectangle("left", 0, 0, 10, 30),
      rectangle("lower", 10, 0, 10, 10),
      rectangle("upper", 10, 20, 10, 10),
      rectangle("right", 20, 0, 10, 30),
    ],
    creases: [
      bend("left", "lower", 90),
      bend("lower", "right", -90),
      bend("left", "upper", 0),
      bend("upper", "right", 0),
    ],
  }

  expect open_loops(design, each("left", "lower", "upper", "right"))
    == [OpenLoop { panels: ["upper", "left", "lower", "right"], angle: 0, gap: 14.142 }]
}

test "creases that form no loop never disagree" (angles: [Angle; 8], degrees: u8) {
  expect open_loops(Design { ..turned(comb(angles), F64(degrees)), angle_tolerance: 0 }, "a")
    .is_empty()
}

// A plain model: how far a walk around a fan has turned when it's back at its start, in degrees.
// It multiplies quaternions, where the code has matrices.
fn turn_around(fan: Fan) -> F64 {
  var scalar = 1.0, vector = vec3(0.0, 0.0, 0.0)
  for i, angle in fan.angles {
    bearing = fan.bearings[(i + 1) % fan.bearings.size]
    half = angle.to_radians() / 2.0
    axis = vec3(bearing.to_radians().cos(), bearing.to_radians().sin(), 0.0) * half.sin()
    next = axis * scalar + vector * half.cos() + vector.cross(axis)
    scalar = scalar * half.cos() - vector.dot(axis)
    vector = next
  }

  2.0 * vector.length().atan2(scalar.abs()).to_degrees()
}

test "a loop of slanted creases is reported just when the plain model says that it's open" {
  var rng = random.new(1), open_count = 0
  for _ in 0..1000 {
    count = rng.between(4, 8)
    bearings =
      List.filled_by(count, i => (F64(i) + anywhere(edit rng, 0, 0.8)) * 360.0 / F64(count))
    widest = [0.1, 0.1, 5.0, 180.0][rng.below(4)]
    fan = Fan { bearings, angles: List.filled_by(count, _ => anywhere(edit rng, -widest, widest)) }
    turn = turn_around(fan)
    if turn.is_near(0.1, 1e-4) { continue }

    found = open_loops(scrambled(edit rng, fan.design(radius: 30)), letter(rng.below(count)))
    expect found.size == if turn > 0.1 { 1 } else { 0 }
    for open in found {
      expect open.angle.is_near(turn, 1e-4)
      expect open.panels.sorted() == List.filled_by(count, letter)
      open_count += 1
    }
  }

  expect 600 < open_count < 900
}

test "a point that can fold closes at every stage, until any one of its angles is changed" {
  var rng = random.new(2)
  for _ in 0..1000 {
    (a, b) = (anywhere(edit rng, 20, 160), anywhere(edit rng, 20, 160))
    var fan = Fan.of_four_creases(a, b, major: anywhere(edit rng, -170, 170))
    expect turn_around(fan) < 1e-9

    exact = Design { ..scrambled(edit rng, fan.design(radius: 30)), angle_tolerance: 0 }
    expect open_loops(exact, letter(rng.below(4))) == []

    error = [0.1, -0.1, 0.1001, -0.1001, 9.0][rng.below(5)]
    fan.angles[rng.below(4)] += error
    found = open_loops(scrambled(edit rng, fan.design(radius: 30)), letter(rng.below(4)))
    expect found.map(open => open.angle) == if error.abs() <= 0.1 { [] } else { [error.abs()] }
  }
}

// The crease between c and d is turned by 0.1° about the line between the rows. That's within the
// angle tolerance, but it's long enough for its far end to lift by `gap`.
fn pulled_apart(thickness: F64, gap: F64) -> Design {
  length = gap / 0.1.to_radians()
  var design = Design { ..window(0, 0, 0.1, 0), thickness }
  design.panels[2] = rectangle("c", 0, 10, 10, length)
  design.panels[3] = rectangle("d", 10, 10, 10, length)
  design
}

test "a crease may be pulled apart by just the allowance, and no more, at either end" {
  thickness = each(0.0, 0.12, 0.4, 4.1)
  allowance = rounded(thickness / 2.0 + 0.01, 3)
  gap = rounded(allowance + each(0.0, 0.001), 3)
  var design = pulled_apart(thickness, gap)
  if each(false, true) { design.creases[1] = bend("d", "c", 0) }
  expect open_loops(design, "a").map(open => open.gap) == if gap > allowance { [gap] } else { [] }
}

test "a loop that's within its limits is closed whatever their decimals" {
  var rng = random.new(3)
  for _ in 0..200 {
    error = anywhere(edit rng, 0.001, 0.2)
    bent = window(90, 90.0 + error, 0, 0)
    expect open_loops(Design { ..bent, angle_tolerance: error }, "a") == []
    expect open_loops(Design { ..bent, angle_tolerance: error - 0.0001 }, "a").size == 1

    thickness = anywhere(edit rng, 0, 4)
    expect open_loops(pulled_apart(thickness, thickness / 2.0 + 0.01), "a") == []
    expect open_loops(pulled_apart(thickness, thickness / 2.0 + 0.011), "a").size == 1
  }
}
