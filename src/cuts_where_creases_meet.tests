// Board that goes through a point where creases meet is a cut, however narrow it is.
import random { Rng }
import ./carton
import ./design { Design, Position }
import ./helpers/designs { any_way, anywhere, bend, corners, many_ways, rectangle }
import ./helpers/fans { Fan, ray }
import ./helpers/reports { cuts_in, names_of }

// The prop comes straight down on the point where a, b, c and d meet, and reaches it at x = 156.
fn tongue(width: F64, end: F64) -> Design {
  Design {
    thickness: 3,
    panels: [
      rectangle("a", 0, 0, 10, 40),
      rectangle("b", 0, 40, 10, 40),
      rectangle("c", 10, 0, 40, 40),
      rectangle("d", 10, 40, 40, 40),
      rectangle("wall", 50, 0, 33, 80),
      rectangle("top", 83, 0, 40, 80),
      rectangle("prop", 123, 40.0 - width / 2.0, end - 123.0, width),
    ],
    creases: [
      bend("a", "b", 0),
      bend("a", "c", 0),
      bend("b", "d", 0),
      bend("c", "d", 0),
      bend("c", "wall", -90),
      bend("d", "wall", -90),
      bend("wall", "top", -90),
      bend("top", "prop", -90),
    ],
  }
}

// The floor's panels are the ones that are named by a letter.
fn does_prop_cut_floor(design: Design) -> Bool {
  names_of(cuts_in(design)).any(names => names.has("prop") and names.any(name => name.size == 1))
}

test "a tongue of any width cuts a floor where its creases meet" {
  for design in many_ways(tongue(each(4.0, 3.0, 0.5, 0.03, 0.012), 170)) {
    expect does_prop_cut_floor(design)
  }
}

test "the same tongue may end inside the floor's board" {
  for design in many_ways(tongue(each(4.0, 3.0, 0.5, 0.03, 0.012), 157.5)) {
    expect carton.check(design).findings.is_sound()
  }
}

test "the same tongue may go through a slot where the creases would meet" {
  var slotted = tongue(3, 170)
  for i, (x, y) in [(8.5, 38.5), (8.5, 40.0), (10.0, 38.5), (10.0, 40.0)] {
    slotted.panels[i].holes = [corners(x, y, 1.5, 1.5)]
  }

  for design in many_ways(slotted) { expect carton.check(design).findings.is_sound() }
}

// A floor of triangles around the origin, and a prop that comes straight down on it from 40 mm up.
data Propped {
  thickness: F64,
  floor: Fan,
  aim: Position,
  width: F64,
  depth: F64 = 30.0,  // how far the prop goes past the origin
}

fn Propped.design(self) -> Design {
  // The first triangle's far edge is at x = `edge`, and carries the wall.
  (edge, _) = ray(@floor.bearings[0], 36)
  reach = edge - @aim.0
  floor = @floor.design(radius: 36)
  Design {
    thickness: @thickness,
    panels: [
      rectangle("wall", edge, -5, 40, 10),
      rectangle("top", edge + 40.0, -5, reach, 10),
      rectangle("prop", edge + 40.0 + reach, @aim.1 - @width / 2.0, 40.0 + @depth, @width),
    ] + floor.panels,
    creases: [bend("a", "wall", 90), bend("wall", "top", 90), bend("top", "prop", 90)]
      + floor.creases,
  }
}

// The floor is flat with up to twelve creases, or has four that fold together.
fn random_prop(edit rng: Rng) -> Propped {
  thickness = [0.4, 3.0][rng.below(2)]
  (count, miss) = (rng.between(3, 12), thickness * [0.0, 0.1, 0.7][rng.below(3)])
  var prop = Propped {
    thickness,
    floor: Fan.of_sectors(List.filled(count, 360.0 / F64(count)), List.filled(count, 0.0)),
    aim: (anywhere(edit rng, -miss, miss), anywhere(edit rng, -miss, miss)),
    width: [0.015, 0.3 * thickness, thickness][rng.below(3)],
  }

  if rng.chance(0.7) {
    (a, b) = (anywhere(edit rng, 50, 130), anywhere(edit rng, 50, 130))
    prop.floor = Fan.of_four_creases(a, b, major: anywhere(edit rng, -60, 60))
  }

  prop
}

test "a prop that goes through a floor cuts it, however many creases meet there, flat or folded" {
  set_time_limit(120s)
  var rng = random.new(1)
  for _ in 0..1000 {
    prop = random_prop(edit rng)
    expect (prop, does_prop_cut_floor(any_way(edit rng, prop.design()))) == (prop, true)
  }
}

test "a prop that ends inside the board where creases meet doesn't cut it" {
  set_time_limit(120s)
  var rng = random.new(2)
  for _ in 0..1000 {
    var prop = Propped { ..random_prop(edit rng), aim: (0, 0) }

    // All of the prop's end is within half the thickness of the origin.
    deepest = (prop.thickness.powi(2) - prop.width.powi(2)).sqrt() / 2.0
    prop.depth = deepest * [0.0, 1.0, rng.float()][rng.below(3)]
    expect (prop, carton.check(any_way(edit rng, prop.design())).findings.is_sound())
      == (prop, true)
  }
}

test "a prop cuts a floor whose creases close their loop only to within the tolerance" {
  var rng = random.new(3)
  for _ in 0..1000 {
    var design = tongue(0.5, 170)

    // The wall leans by a little more on one side, which shifts that half of the floor.
    design.panels[4] = rectangle("wall", 50, 0, 33, 40)
    design.panels.push(rectangle("twin", 50, 40, 33, 40))
    design.creases[5] = bend("d", "twin", anywhere(edit rng, -90, -89.9))
    design.creases.push(bend("twin", "top", -90.08))

    // That can open a crack along one of the floor's creases, and the prop may be anywhere in it.
    start = anywhere(edit rng, 122.95, 123.05)
    design.panels[5] = rectangle("top", 83, 0, start - 83.0, 80)
    design.panels[6] = rectangle("prop", start, anywhere(edit rng, 39, 40.5), 47, 0.5)
    expect does_prop_cut_floor(any_way(edit rng, design))
  }
}
