// Board that goes through a floor is a cut, wherever either of them is creased.
import ./carton
import ./design { Design, Panel, Position }
import ./drawing { bend, rectangle }

// A wall and a top hold a prop, which comes straight down on the floor at (30, 10) or near it.
data Piercing {
  thickness: F64,
  width: F64,                // of the prop
  length: F64 = 70.0,        // It reaches the middle of the floor's board at 30.
  twist: F64 = 0.0,          // in degrees, from along the floor's crease to square across it
  offset: F64 = 0.0,         // from the floor's crease
  floor_angle: F64? = none,  // The floor has no crease if this is none.
  knee: Knee? = none,
}

// A crease across the prop, which is lower at one edge than at the middle by `slant`.
data Knee { depth: F64 = 0.0, slant: F64, angle: F64 = 0.0 }

// A point of the prop's drawing, from its distances down the prop and from its middle.
fn Piercing.point(self, down: F64, across: F64) -> Position {
  (cos, sin) = (@twist.to_radians().cos(), @twist.to_radians().sin())
  (120.0 + @offset + down * cos - across * sin, 10.0 + down * sin + across * cos)
}

fn Piercing.edge(self, down: F64, slant: F64 = 0.0) -> List<Position> {
  [@point(down - slant, -@width / 2.0), @point(down + slant, @width / 2.0)]
}

fn Piercing.design(self) -> Design {
  (start, end) = (@edge(0), @edge(@length))
  knee = if @knee is some(crease) { @edge(30.0 + crease.depth, crease.slant) } else { end }
  left = if @floor_angle is none { 0.0 } else { 30.0 }
  var design = Design {
    thickness: @thickness,
    panels: [
      rectangle("floor", left, -40, 60.0 - left, 100),
      rectangle("wall", 60, -30, 30, 60),
      Panel { name: "top", outline: [(90, -30), start[0], start[1], (90, start[1].1)] },
      Panel { name: "prop", outline: start + knee.reversed() },
    ],
    creases: [bend("floor", "wall", 90), bend("wall", "top", 90), bend("top", "prop", 90)],
  }

  if @floor_angle is some(angle) {
    design.panels.push(rectangle("far floor", 0, -40, 30, 100))
    design.creases.push(bend("floor", "far floor", angle))
  }

  if @knee is some(crease) {
    design.panels.push(Panel { name: "foot", outline: knee + end.reversed() })
    design.creases.push(bend("prop", "foot", crease.angle))
  }

  design
}

fn cuts_in(design: Design) -> List<List<Text>> {
  carton.check(design).findings.cuts.map(cut => cut.panels + cut.through)
}

test "a prop cuts the floor if it has a slanted crease inside the floor's board" {
  prop = Piercing { thickness: 4, width: 20, knee: Knee { slant: 1.5 } }
  expect cuts_in(prop.design()) == [["prop", "foot", "floor"]]
}

test "a tongue that's as narrow as the board is thick cuts the floor across its crease" {
  thickness = each(0.4, 4.0)
  tongue = Piercing { thickness, width: thickness, twist: 90, floor_angle: each(0.0, 45.0, -45.0) }
  expect cuts_in(tongue.design()) == [["prop", "floor", "far floor"]]
}
