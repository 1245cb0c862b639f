// Board that goes through a point where creases meet is a cut, however narrow it is.
import ./carton
import ./design { Design }
import ./drawing { bend, many_ways, rectangle }

// The prop comes straight down on the point where a, b, c and d meet, and reaches it at x = 156.
fn tongue(width: F64, end: F64) -> Design {
  Design {
    thickness: 3,
    panels: [
      rectangle("a", 0, 0, 10, 40),
      rectangle("b", 0, 40, 10, 40),
      rectangle("c", 10, 0, 40, 40),
      rectangle("d", 10, 40, 40, 40),
      rectangle("wall", 50, 0, 33, 80),
      rectangle("top", 83, 0, 40, 80),
      rectangle("prop", 123, 40.0 - width / 2.0, end - 123.0, width),
    ],
    creases: [
      bend("a", "b", 0),
      bend("a", "c", 0),
      bend("b", "d", 0),
      bend("c", "d", 0),
      bend("c", "wall", -90),
      bend("d", "wall", -90),
      bend("wall", "top", -90),
      bend("top", "prop", -90),
    ],
  }
}

// The floor's panels are the ones that are named by a letter.
fn does_prop_cut_floor(design: Design) -> Bool {
  carton.check(design).findings.cuts.any(cut => {
    names = cut.panels + cut.through
    names.has("prop") and names.any(name => name.size == 1)
  })
}

test "a tongue of any width cuts a floor where its creases meet" {
  for design in many_ways(tongue(each(4.0, 3.0, 0.5, 0.03, 0.012), 170)) {
    expect does_prop_cut_floor(design)
  }
}

test "the same tongue may end inside the floor's board" {
  for design in many_ways(tongue(each(4.0, 3.0, 0.5, 0.03, 0.012), 157.5)) {
    expect carton.check(design).findings.is_sound()
  }
}
