// Slits that only a dieline can draw: in the middle of a panel, and along a crease.
import ./carton
import ./design { Design }
import ./helpers/designs { bend, corners, rectangle, strip }
import ./net { Refusal }

// The tongue d comes down through a, from (20, 5) to (20, 15).
fn tongue() -> Design {
  var design = strip([30.0, 10.0, 10.0, 20.0], [90.0, 90.0, 90.0])
  design.panels[3].outline = corners(50, 5, 20, 10)
  design
}

test "a tongue goes through a slit in the middle of a panel" {
  var design = tongue()
  design.panels[0].holes = [[(20, 3), (20, 17)]]
  expect carton.check(design) fails Refusal { mistake: :no_area, .. }

  design.panels[0].is_traced = true
  expect carton.check(design).findings.is_sound()

  design.panels[0].holes = [[(20, 8), (20, 17)]]
  expect carton.check(design).findings.cuts.map(cut => (cut.from.1, cut.to.1)) == [(5.0, 8.0)]
}

fn tongue_at_crease() -> Design {
  var design = tongue()
  design.panels[0].outline = corners(20, 0, 10, 20)
  design.panels.push(rectangle("lip", 0, 0, 20, 20))
  design.creases.push(bend("lip", "a", 0))
  design
}

test "a tongue goes between the stretches of a crease, and not through one" {
  var design = tongue_at_crease()
  design.creases[3].stretches = [((20, 0), (20, 3)), ((20, 17), (20, 20))]
  expect carton.check(design).findings.is_sound()

  design.creases[3].stretches[0] = ((20, 0), (20, 8))
  expect carton.check(design).findings.cuts.size == 1
}

test "a stretch that's off the edge, backward or only a point is refused" {
  var design = tongue_at_crease()
  design.creases[3].stretches = [((20, 0), (20, 3)), ((20, 17), (20, each(21.0, 16.0, 17.0)))]
  expect carton.check(design) fails Refusal { mistake: :no_shared_edge, .. }
}

test "a traced panel is still in pieces if a slit parts a speck that's 0.02 mm wide" {
  var design = strip([10.0], [])
  design.panels[0].is_traced = true
  design.panels[0].holes = [[(0, 0.0201), (0.0201, 0.0201), (0.0201, 0), (0.0201, 0.0201)]]
  expect carton.check(design) fails Refusal { mistake: :in_pieces, .. }
}
