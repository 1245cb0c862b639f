// Tells panels that touch from panels that cut, in cartons that are drawn with decimals.
import ./carton
import ./design { Design, Panel }
import ./drawing { bend, moved, rectangle }

// Names what passes through what, if that's all that's wrong.
fn cuts_in(design: Design) -> List<List<Text>> {
  findings = carton.check(design).findings
  if findings.is_sound() != findings.cuts.is_empty() { panic("there's a fault that isn't a cut") }
  findings.cuts.map(cut => cut.panels + cut.through)
}

// A tray with a tapered rollover wall, which reaches the middle of the floor if it ends at -104.
fn tray(end: F64) -> Design {
  Design {
    thickness: 1.5,
    panels: [
      rectangle("base", 0, 0, 150, 100),
      rectangle("outer", -50, 0, 50, 100),
      rectangle("rim", -54, 0, 4, 100),
      Panel { name: "inner", outline: [(-54, 1), (end, 6.2), (end, 93.8), (-54, 99)] },
    ],
    creases: [bend("base", "outer", -90), bend("outer", "rim", -90), bend("rim", "inner", -90)],
  }
}

test "a tapered wall may stand on the floor" {
  var design = Design { ..tray(-104), thickness: each(1.5, 0.0) }
  if each(false, true) { design.panels.reverse() }
  expect cuts_in(design).is_empty()
}

test "a tapered wall may end inside the floor's board" { expect cuts_in(tray(-104.7)).is_empty() }

test "a tapered wall that comes out below the floor cuts it" {
  expect cuts_in(tray(-104.8)) == [["inner", "base"]]
}

// A sleeve with a pointed prop, whose tip reaches the middle of the base if it's at 156.
fn sleeve(tip: F64) -> Design {
  Design {
    thickness: 0.4,
    panels: [
      rectangle("base", 0, 0, 50, 80),
      rectangle("wall", 50, 0, 33, 80),
      rectangle("top", 83, 0, 40, 80),
      Panel { name: "prop", outline: [(123, 9.8), (tip, 58.6), (123, 76.2)] },
    ],
    creases: [bend("base", "wall", -90), bend("wall", "top", -90), bend("top", "prop", -90)],
  }
}

test "a pointed flap may rest on a panel" { expect cuts_in(sleeve(156)).is_empty() }

test "a pointed flap whose tip comes out cuts the panel" {
  expect cuts_in(sleeve(156.3)) == [["prop", "base"]]
}

// A box that's 60 mm wide, and is closed by two tapered flaps of this length.
fn two_flaps(length: F64) -> Design {
  (left, right) = (-30.0 - length, 90.0 + length)
  Design {
    thickness: 0.4,
    panels: [
      rectangle("base", 0, -20, 60, 40),
      rectangle("left", -30, -20, 30, 40),
      rectangle("right", 60, -20, 30, 40),
      Panel { name: "left flap", outline: [(-30, -18), (left, -16.3), (left, 16.3), (-30, 18)] },
      Panel { name: "right flap", outline: [(90, -18), (right, -16.3), (right, 16.3), (90, 18)] },
    ],
    creases: [
      bend("base", "left", -90),
      bend("base", "right", -90),
      bend("left", "left flap", -90),
      bend("right", "right flap", -90),
    ],
  }
}

test "two flaps may each end at the other's crease" {
  expect cuts_in(moved(two_flaps(60), 0, each(0.0, 20.0))).is_empty()
}

test "of two flaps that overhang each other's crease, one goes through the far wall" {
  expect cuts_in(two_flaps(62)) == [["right", "right flap", "left flap"]]
}
