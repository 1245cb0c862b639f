// A hem doesn't cut the panel that it lies flat on, whatever creases meet beside it.
import random { Rng }
import ./carton
import ./design { Design, Panel }
import ./helpers/designs { any_way, anywhere, bend, many_ways, rectangle }
import ./helpers/fans { Fan, ray }
import ./helpers/reports { cuts_in, names_of }

// The hem covers half of the floor, and its prop starts where near and far meet the floor.
fn hemmed(loop_error: F64, prop_angle: F64) -> Design {
  Design {
    thickness: 0.4,
    panels: [
      rectangle("floor", -40, -80, 40, 80),
      rectangle("hem", -40, 0, 40, 40),
      rectangle("prop", -40, 40, 40, 40),
      rectangle("near", 0, -40, 40, 40),
      rectangle("far", 0, -80, 40, 40),
    ],
    creases: [
      bend("floor", "hem", 180),
      bend("hem", "prop", prop_angle),
      bend("floor", "near", -90),
      bend("floor", "far", -90),
      bend("near", "far", -loop_error),
    ],
  }
}

test "a hem doesn't cut its floor beside a loop that's a little off" {
  for design in many_ways(hemmed(each(0.02, 0.001, 0.0), -90)) {
    expect carton.check(design).findings.cuts == [] and carton.check(design).findings.is_sound()
  }
}

test "a prop that goes down from the same hem does" {
  expect names_of(cuts_in(hemmed(each(0.02, 0.001), 90))) == [["hem", "prop", "floor"]]
}

test "a hem with no thickness doesn't cut its floor beside a point where creases meet" {
  r = 34.641016151378
  drawn = Design {
    thickness: 0,
    panels: [
      rectangle("floor", 0, 0, 40, 40),
      rectangle("hem", 40, 0, 40, 40),
      rectangle("prop", 80, 0, 20, 40),
      Panel { name: "a", outline: [(0, 0), (0, 40), (-20, r)] },
      Panel { name: "b", outline: [(0, 0), (-20, r), (-r, -20)] },
      Panel { name: "c", outline: [(0, 0), (-r, -20), (40, 0)] },
    ],
    creases: [
      bend("c", "floor", -80),
      bend("floor", "a", -110.939447974),
      bend("a", "b", 80),
      bend("b", "c", -110.939447974),
      bend("floor", "hem", 180),
      bend("hem", "prop", -120),
    ],
  }

  for design in many_ways(drawn) {
    expect carton.check(design).findings.cuts == [] and carton.check(design).findings.is_sound()
  }
}

// The first panel is the floor, and the others are all folded down below it. Either the floor has
// one straight edge with two panels on it, or four creases fold together.
fn random_fan(edit rng: Rng) -> Fan {
  loop {
    (a, b) = (anywhere(edit rng, 20, 160), anywhere(edit rng, 20, 160))
    major = -[90.0, anywhere(edit rng, 90, 165)][rng.below(2)]
    if rng.chance(0.3) {
      return Fan.of_sectors([180.0, a, 180.0 - a], [major, 0, major])
    }

    fan = Fan.of_four_creases(a, b, major)
    if -165.0 <= fan.angles[0] <= -90.0 { return fan }
  }
}

// The floor goes on to x = 120, where the hem is folded back. The prop starts `short_by` from the
// origin.
fn hemmed_fan(fan: Fan, thickness: F64, short_by: F64, prop_angle: F64) -> Design {
  triangles = fan.design(radius: 100)
  (start, end) = (ray(fan.bearings[0], 100), ray(fan.bearings[1], 100))
  Design {
    thickness,
    panels: [
      Panel { name: "a", outline: [(0, 0), start, (120, -20), (120, 20), end] },
      rectangle("hem", 120, -10, 120.0 - short_by, 20),
      rectangle("prop", 240.0 - short_by, -10, 20, 20),
    ] + triangles.panels[1..],
    creases: [bend("a", "hem", 180), bend("hem", "prop", prop_angle)] + triangles.creases,
  }
}

test "a hem and its prop cut a floor just when the prop turns into it, however a loop closes there" {
  set_time_limit(120s)
  var rng = random.new(1)
  for _ in 0..2000 {
    // One angle is off by up to its tolerance, or by as much as would part a crease by the
    // allowance.
    thickness = [0.0, 0.4, 3.0][rng.below(3)]
    limit = (if thickness == 0.0 { 0.005 } else { 0.099 }) * [0.0, 0.1, 1.0][rng.below(3)]
    var fan = random_fan(edit rng)
    wrong = rng.below(fan.angles.size)
    fan.angles[wrong] += anywhere(edit rng, -limit, limit)

    is_down = rng.chance(0.2)
    angle = [90.0, anywhere(edit rng, 60, 130)][rng.below(2)]
    design = if is_down {
      hemmed_fan(fan, thickness, 30, angle)
    } else {
      hemmed_fan(fan, thickness, 0, -angle)
    }

    findings = carton.check(any_way(edit rng, design)).findings
    expect (design, findings.cuts.is_empty()) == (design, not is_down)
    expect findings.open_loops == [] and findings.tangles == []
  }
}
