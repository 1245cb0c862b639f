// A hem doesn't cut the panel that it lies flat on, whatever creases meet beside it.
import ./carton
import ./design { Design, Panel }
import ./drawing { bend, many_ways, rectangle }

// The hem covers half of the floor, and its prop starts where near and far meet the floor.
fn hemmed(loop_error: F64, prop_angle: F64) -> Design {
  Design {
    thickness: 0.4,
    panels: [
      rectangle("floor", -40, -80, 40, 80),
      rectangle("hem", -40, 0, 40, 40),
      rectangle("prop", -40, 40, 40, 40),
      rectangle("near", 0, -40, 40, 40),
      rectangle("far", 0, -80, 40, 40),
    ],
    creases: [
      bend("floor", "hem", 180),
      bend("hem", "prop", prop_angle),
      bend("floor", "near", -90),
      bend("floor", "far", -90),
      bend("near", "far", -loop_error),
    ],
  }
}

test "a hem doesn't cut its floor beside a loop that's a little off" {
  for design in many_ways(hemmed(each(0.02, 0.001, 0.0), -90)) {
    expect carton.check(design).findings.cuts == [] and carton.check(design).findings.is_sound()
  }
}

test "a prop that goes down from the same hem does" {
  expect carton.check(hemmed(each(0.02, 0.001), 90)).findings.cuts
      .map(cut => cut.panels + cut.through)
    == [["hem", "prop", "floor"]]
}

test "a hem with no thickness doesn't cut its floor beside a point where creases meet" {
  r = 34.641016151378
  drawn = Design {
    thickness: 0,
    panels: [
      rectangle("floor", 0, 0, 40, 40),
      rectangle("hem", 40, 0, 40, 40),
      rectangle("prop", 80, 0, 20, 40),
      Panel { name: "a", outline: [(0, 0), (0, 40), (-20, r)] },
      Panel { name: "b", outline: [(0, 0), (-20, r), (-r, -20)] },
      Panel { name: "c", outline: [(0, 0), (-r, -20), (40, 0)] },
    ],
    creases: [
      bend("c", "floor", -80),
      bend("floor", "a", -110.939447974),
      bend("a", "b", 80),
      bend("b", "c", -110.939447974),
      bend("floor", "hem", 180),
      bend("hem", "prop", -120),
    ],
  }

  for design in many_ways(drawn) {
    expect carton.check(design).findings.cuts == [] and carton.check(design).findings.is_sound()
  }
}
