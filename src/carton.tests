import vectors { vec3 }
import ./design { Degrees, Direction, Length, Position, Side }
import ./helpers/designs { Angle, bend, comb, glue, letter, strip, turned }
import ./helpers/examples { tuck_box }
import ./helpers/reports { names_of, spot }

type Square = Int where 0 <= it <= 8

fn Placed.center(self) -> Spot { (spot(@outline[0]) + spot(@outline[2])) / 2.0 }

test "a valley fold lifts a panel, and a mountain fold drops it" {
  panels = check(strip([10.0, 5.0, 3.0], [90.0, -90.0])).panels
  expect panels[1].outline == [(10, 0, 0), (10, 0, 5), (10, 20, 5), (10, 20, 0)]
  expect panels[1].print_faces == (-1, 0, 0)
  expect panels[2].outline == [(10, 0, 5), (13, 0, 5), (13, 20, 5), (10, 20, 5)]
}

test "any panel can be held, if it exists" {
  design = strip([10.0, 5.0], [90.0])
  expect check(design, "b").panels[0].outline
    == [(10, 0, 10), (10, 0, 0), (10, 20, 0), (10, 20, 10)]
  expect check(design, "z") fails Refusal { mistake: :unknown_name, .. }
}

test "the held panel stays, and no panel is stretched or mirrored" (
  angles: [Angle; 8],
  held: Square,
  degrees: u8,
) {
  design = turned(comb(angles), F64(degrees))
  panels = check(design, letter(held)).panels
  for i, (x, y) in design.panels[held].outline {
    expect (spot(panels[held].outline[i]) - vec3(x, y, 0.0)).length() < 1e-5
  }

  for panel in panels {
    corners = panel.outline.map(spot)
    (across, up) = (corners[1] - corners[0], corners[3] - corners[0])
    expect across.length().is_near(10.0, 1e-5) and up.length().is_near(10.0, 1e-5)
    expect (corners[0] + across + up - corners[2]).length() < 1e-5
    expect (across.cross(up) / 100.0 - spot(panel.print_faces)).length() < 1e-5
  }
}

test "each crease stays joined, and turns as it was told to" (
  angles: [Angle; 8],
  held: Square,
  degrees: u8,
) {
  panels = check(turned(comb(angles), F64(degrees)), letter(held)).panels
  for i, angle in angles {
    (child, parent) = (panels[i + 1], panels[if i < 2 { i } else { i - 2 }])
    (ends, child_ends) = if i < 2 { ([1, 2], [0, 3]) } else { ([3, 2], [0, 1]) }
    for end in 0..2 {
      expect (spot(parent.outline[ends[end]]) - spot(child.outline[child_ends[end]])).length()
        < 1e-5
    }

    hinge = (spot(parent.outline[ends[0]]) + spot(parent.outline[ends[1]])) / 2.0
    (straight_on, onward) = ((hinge - parent.center()) / 5.0, (child.center() - hinge) / 5.0)
    expect onward.dot(straight_on).is_near(F64(angle).to_radians().cos(), 1e-5)
    expect onward.dot(spot(parent.print_faces)).is_near(F64(angle).to_radians().sin(), 1e-5)
  }
}

test "a real carton is sound, with or without its thickness" {
  box = Design { ..design.parse(tuck_box), thickness: each(0.0, 0.4, 3.0) }
  expect check(box, each("front", "seam", "lid", "floor flap")).findings.is_sound()
}

test "a dust flap that's too long cuts through the far wall" {
  var box = design.parse(tuck_box)
  box.panels[7].outline = [(60, 100), (100, 100), (97, 165), (66, 165)]
  expect check(box).findings.cuts.is_empty()  // So far it only lies across that wall's top edge.

  box.creases[6].angle = 100
  expect names_of(check(box).findings.cuts).has(["right dust", "left"])
}

test "a tapered tray that's drawn to a hundredth of a millimeter is sound" (degrees: u8) {
  // Its walls lean out by 10°, so their ends slope by atan(sin 10°) and meet at acos(sin² 10°).
  lean = 10.0.to_radians().sin()
  wall: List<Position> = [
    (-40, -40),
    (40, -40),
    (40.0 + 30.0 * lean, -70),
    (-40.0 - 30.0 * lean, -70),
  ]
  east: List<Position> = wall.map(((x, y)) => (-y, x))
  flap: List<Position> = [wall[1], wall[2], (55, -62), (52, -52)]
  var tray = turned(
    Design {
      thickness: 0.4,
      panels: [
        design.Panel { name: "base", outline: [(-40, -40), (40, -40), (40, 40), (-40, 40)] },
        design.Panel { name: "south", outline: wall },
        design.Panel { name: "east", outline: east },
        design.Panel { name: "flap", outline: flap },
      ],
      creases: [bend("base", "south", 80), bend("base", "east", 80), bend("south", "flap", 88.27)],
      tabs: [glue("flap", :reverse, "east", :print)],
    },
    F64(degrees),
  )
  for edit panel in tray.panels {
    panel.outline = panel.outline.map(((x, y)) => (x.round_to(2), y.round_to(2)))
  }

  expect check(tray).findings.is_sound()
}

test "any three triangles are either refused, or get a report with real numbers" (
  points: [Position; 5],
  angles: [Degrees; 2],
  direction: Direction,
  thickness: Length,
  side: Side,
) {
  fan = Design {
    thickness,
    panels: List.filled_by(3, i => design.Panel {
      name: letter(i),
      outline: [points[0], points[i + 1], points[i + 2]],
    }),
    creases: List.filled_by(2, i => design.Crease {
      between: (letter(i), letter(i + 1)),
      angle: angles[i],
      direction,
    }),
    tabs: [glue("c", side, "a", :print)],
  }

  report = check(fan) catch _ { return }
  _ = json.decode<Report>(json.encode(report), accepts_non_finite: false)
}
