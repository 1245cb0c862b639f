import ./carton
import ./design { Design, Panel }
import ./drawing { Angle, bend, comb, letter, rectangle, turned }

fn open_loops(design: Design, hold: Str) -> List<OpenLoop> {
  carton.check(design, hold).findings.open_loops
}

// Four squares around a point: a and b below, and c and d above.
fn window(ab: F64, cd: F64, ac: F64, bd: F64) -> Design {
  Design {
    thickness: 0.4,
    panels: List.filled_by(4, i => rectangle(letter(i), F64(i % 2 * 10), F64(i / 2 * 10), 10, 10)),
    creases: [bend("a", "b", ab), bend("c", "d", cd), bend("a", "c", ac), bend("b", "d", bd)],
  }
}

test "two halves of a straight crease must agree, whichever panel is held" (
  lower: Angle,
  upper: Angle,
  degrees: u8,
) {
  design = turned(window(F64(lower), F64(upper), 0, 0), F64(degrees))
  found = open_loops(design, letter(each(0..4)))
  difference = min((lower - upper).abs(), 360 - (lower - upper).abs())
  expect found.map(each => each.angle) == if difference == 0 { [] } else { [F64(difference)] }
}

test "a loop is reported with its panels in order" {
  expect open_loops(window(90, 80, 0, 0), "a")
    == [OpenLoop { panels: ["c", "a", "b", "d"], angle: 10, gap: 0 }]
}

test "a small disagreement is allowed only within the angle tolerance" {
  expect open_loops(window(90, 90.1, 0, 0), "a").is_empty()
  expect open_loops(window(90, 90.11, 0, 0), "a").size == 1
  expect open_loops(Design { ..window(90, 90.1, 0, 0), angle_tolerance: 0 }, "a").size == 1
  expect open_loops(Design { ..window(90, 90, 0, 0), angle_tolerance: 0 }, "a").is_empty()
}

test "a crease that's given twice must agree with itself" {
  var design = window(0, 0, 0, 0)
  design.creases.push(bend("b", "a", 30))
  expect open_loops(design, "d") == [OpenLoop { panels: ["b", "a"], angle: 30, gap: 0 }]
}

// The corner of a tray, where two triangles of web fold away between the walls.
fn webbed_corner(wall: F64) -> Design {
  Design {
    thickness: 0.4,
    panels: [
      rectangle("base", -50, -50, 50, 50),
      rectangle("east", 0, -50, 20, 50),
      rectangle("north", -50, 0, 50, 20),
      Panel { name: "east web", outline: [(0, 0), (20, 0), (20, 20)] },
      Panel { name: "north web", outline: [(0, 0), (20, 20), (0, 20)] },
    ],
    creases: [
      bend("base", "east", wall),
      bend("base", "north", 90),
      bend("east", "east web", 180),
      bend("east web", "north web", -180),
      bend("north web", "north", 90),
    ],
  }
}

test "a webbed corner closes only when its wall is upright" {
  hold = each("base", "east", "north", "east web", "north web")
  expect carton.check(webbed_corner(90), hold).findings.is_sound()
  expect open_loops(webbed_corner(85), hold).size == 1
}

test "a loop whose turns cancel out is still open if it ends in the wrong place" {
  // A frame's lower rail is folded into a step, and its upper rail is left flat.
  design = Design {
    thickness: 0.4,
    panels: [
      rectangle("left", 0, 0, 10, 30),
      rectangle("lower", 10, 0, 10, 10),
      rectangle("upper", 10, 20, 10, 10),
      rectangle("right", 20, 0, 10, 30),
    ],
    creases: [
      bend("left", "lower", 90),
      bend("lower", "right", -90),
      bend("left", "upper", 0),
      bend("upper", "right", 0),
    ],
  }

  expect open_loops(design, each("left", "lower", "upper", "right"))
    == [OpenLoop { panels: ["upper", "left", "lower", "right"], angle: 0, gap: 14.142 }]
}

test "creases that form no loop never disagree" (angles: [Angle; 8], degrees: u8) {
  expect open_loops(Design { ..turned(comb(angles), F64(degrees)), angle_tolerance: 0 }, "a")
    .is_empty()
}
