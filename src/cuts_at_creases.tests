// Board that goes through a floor is a cut, wherever either of them is creased.
import random { Rng }
import ./design { Design, Panel, Position }
import ./helpers/designs { anywhere, bend, corners, rectangle, scrambled, strip }
import ./helpers/reports { cuts_in, names_of }

// A wall and a top hold a prop, which comes straight down on the floor at (30, 10) or near it.
data Piercing {
  thickness: F64,
  width: F64,                // of the prop
  length: F64 = 70.0,        // It reaches the middle of the floor's board at 30.
  twist: F64 = 0.0,          // in degrees, from along the floor's crease to square across it
  offset: F64 = 0.0,         // from the floor's crease
  floor_angle: F64? = none,  // The floor has no crease if this is none.
  knee: Knee? = none,
}

// A crease across the prop, which is lower at one edge than at the middle by `slant`.
data Knee { depth: F64 = 0.0, slant: F64, angle: F64 = 0.0 }

// A point of the prop's drawing, from its distances down the prop and from its middle.
fn Piercing.point(self, down: F64, across: F64) -> Position {
  (cos, sin) = (@twist.to_radians().cos(), @twist.to_radians().sin())
  (120.0 + @offset + down * cos - across * sin, 10.0 + down * sin + across * cos)
}

fn Piercing.edge(self, down: F64, slant: F64 = 0.0) -> List<Position> {
  [@point(down - slant, -@width / 2.0), @point(down + slant, @width / 2.0)]
}

fn Piercing.design(self) -> Design {
  (start, end) = (@edge(0), @edge(@length))
  knee = if @knee is some(crease) { @edge(30.0 + crease.depth, crease.slant) } else { end }
  left = if @floor_angle is none { 0.0 } else { 30.0 }
  var design = Design {
    thickness: @thickness,
    panels: [
      rectangle("floor", left, -40, 60.0 - left, 100),
      rectangle("wall", 60, -30, 30, 60),
      Panel { name: "top", outline: [(90, -30), start[0], start[1], (90, start[1].1)] },
      Panel { name: "prop", outline: start + knee.reversed() },
    ],
    creases: [bend("floor", "wall", 90), bend("wall", "top", 90), bend("top", "prop", 90)],
  }

  if @floor_angle is some(angle) {
    design.panels.push(rectangle("far floor", 0, -40, 30, 100))
    design.creases.push(bend("floor", "far floor", angle))
  }

  if @knee is some(crease) {
    design.panels.push(Panel { name: "foot", outline: knee + end.reversed() })
    design.creases.push(bend("prop", "foot", crease.angle))
  }

  design
}

test "a prop cuts the floor if it has a slanted crease inside the floor's board" {
  prop = Piercing { thickness: 4, width: 20, knee: Knee { slant: 1.5 } }
  expect names_of(cuts_in(prop.design())) == [["prop", "foot", "floor"]]
}

test "a tongue that's as narrow as the board is thick cuts the floor across its crease" {
  thickness = each(0.4, 4.0)
  tongue = Piercing { thickness, width: thickness, twist: 90, floor_angle: each(0.0, 45.0, -45.0) }
  expect names_of(cuts_in(tongue.design())) == [["prop", "floor", "far floor"]]
}

// Either 0, or up to `size` from it.
fn nudge(edit rng: Rng, size: F64) -> F64 {
  if rng.chance(0.3) { 0.0 } else { anywhere(edit rng, -size, size) }
}

// A prop from a spike to a strip, with it or the floor or both creased just where they meet.
fn random_piercing(edit rng: Rng) -> Piercing {
  thickness = [0.4, 1.5, 4.0][rng.below(3)]
  width = thickness * [0.3, 0.9, 2.0, 5.0][rng.below(4)]
  var prop = Piercing {
    thickness,
    width,
    twist: [0.0, 90.0, anywhere(edit rng, 0, 25), anywhere(edit rng, 0, 90)][rng.below(4)],
    offset: nudge(edit rng, thickness / 2.0),
  }

  if rng.chance(0.7) { prop.floor_angle = nudge(edit rng, 45) }
  if rng.chance(0.7) {
    (depth, slant) = (nudge(edit rng, thickness / 2.0), nudge(edit rng, thickness))
    prop.knee = Knee { depth, slant, angle: nudge(edit rng, 30) }
  }

  prop
}

test "board that goes right through a floor cuts it, however each of them is creased there" {
  set_time_limit(120s)
  var rng = random.new(1)
  for _ in 0..3000 {
    prop = random_piercing(edit rng)
    is_cut = names_of(cuts_in(scrambled(edit rng, prop.design()))).any(names => {
      (names.has("prop") or names.has("foot")) and (names.has("floor") or names.has("far floor"))
    })

    expect (prop, is_cut) == (prop, true)
  }
}

test "the same board doesn't if it ends inside the floor, or has a slot or a slit to go through" {
  set_time_limit(120s)
  var rng = random.new(2)
  for _ in 0..1500 {
    var prop = random_piercing(edit rng)
    half = prop.thickness / 2.0
    if prop.floor_angle is not none { prop.floor_angle = 0.0 }
    if edit prop.knee is some(knee) { knee.angle = 0.0 }

    var short = Piercing { ..prop, length: 30.0 + [0.0, half, half + 0.01][rng.below(3)] }
    if edit short.knee is some(knee) { knee.depth = -knee.slant.abs() - half / 2.0 }
    expect (short, names_of(cuts_in(scrambled(edit rng, short.design())))) == (short, [])

    // A wide prop may catch each end of its slot by the allowance.
    caught = if prop.width > 3.0 * half and rng.chance(0.5) { half + 0.01 } else { 0.0 }
    reach = prop.width / 2.0 - caught
    across = Piercing { ..prop, twist: 90, offset: 0 }
    slotted = with_slot(across.design(), reach, [0.0, half][rng.below(2)])
    expect (across, names_of(cuts_in(scrambled(edit rng, slotted)))) == (across, [])
  }
}

// Opens the floor from y = 10 - `half_width` to 10 + `half_width`, for `reach` on each side of
// x = 30. With no width, that's a slit.
fn with_slot(take design: Design, reach: F64, half_width: F64) -> Design {
  is_creased = design.panels.any(panel => panel.name == "far floor")
  for edit panel in design.panels {
    if not panel.name.ends_with("floor") { continue }

    way = if panel.name == "floor" { 1.0 } else { -1.0 }
    (low, high, end) = (10.0 - half_width, 10.0 + half_width, 30.0 + reach * way)
    if is_creased {
      notch: List<Position> = [(30, high), (end, high), (end, low), (30, low)]
      far = 30.0 + 30.0 * way
      panel.outline = [(30, -40), (far, -40), (far, 60), (30, 60)] + notch
    } else {
      panel.holes = [corners(30.0 - reach, low, 2.0 * reach, max(high - low, 0.001))]
    }
  }

  design
}

test "board that's creased just above a corner can't go out through it" {
  // The shelf e touches the wall b 0.25 mm above the floor a, and f slopes down from there.
  design = strip([14.0, 10.25, 20.0, 10.0, 20.0, 10.0], [-90.0, -90.0, -90.0, -90.0, 135.0])
  expect names_of(cuts_in(design)) == [["e", "f", "a", "b"]]
}
