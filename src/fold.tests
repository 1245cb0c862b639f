// Measures the positions in a report against the drawing, with none of the code that folds it.
import random
import vectors { vec3 }
import ./carton { Placed }
import ./design { Design, Panel }
import ./helpers/designs { corners, patchwork, scrambled }
import ./helpers/reports { spot }

// Positions are reported to a millionth of a millimeter.
const error = 1e-5

// Each corner of a panel and of its holes, as it's drawn and as it's placed.
fn corners_of(panel: Panel, placed: Placed) -> List<(Spot, Spot)> {
  drawn = panel.outline + panel.holes.flat_map(hole => hole)
  folded = placed.outline + placed.holes.flat_map(hole => hole)
  if drawn.size != folded.size { panic("a corner was lost or added") }
  List.filled_by(drawn.size, i => (vec3(drawn[i].0, drawn[i].1, 0.0), spot(folded[i])))
}

fn expect_rigid(panel: Panel, placed: Placed) {
  expect placed.name == panel.name
  points = corners_of(panel, placed)
  for (a, placed_a) in points {
    for (b, placed_b) in points {
      expect (placed_b - placed_a).length().is_near((b - a).length(), error)
    }
  }

  // A mirrored panel would go around the other way, as seen from its print side.
  [a, b, c] = [points[0], points[1], points[2]]
  way_around = (b.0 - a.0).cross(c.0 - a.0).z
  expect ((b.1 - a.1).cross(c.1 - a.1) / way_around - spot(placed.print_faces)).length() < error
}

fn expect_creased(crease: design.Crease, first: [(Spot, Spot)], second: [(Spot, Spot)], up: Spot) {
  ends = first.filter(point => second.any(other => other.0 == point.0)).map(point => point.1)
  expect ends.size == 2 and ends.all(end => second.any(other => (other.1 - end).length() < error))

  (back, onward) = (way_into(first, ends), way_into(second, ends))
  lift = crease.angle.to_radians().sin() * if crease.direction is :valley { 1.0 } else { -1.0 }
  expect onward.dot(-back).is_near(crease.angle.to_radians().cos(), error)
  expect onward.dot(up).is_near(lift, error)
}

// The direction that goes squarely from a crease into a convex panel.
fn way_into(points: [(Spot, Spot)], ends: [Spot]) -> Spot {
  along = (ends[1] - ends[0]) / (ends[1] - ends[0]).length()
  var inward = vec3(0.0, 0.0, 0.0)
  for (_, point) in points { inward = inward + point - ends[0] }
  across = inward - along * inward.dot(along)
  across / across.length()
}

fn number_of(design: Design, name: Str) -> Int {
  design.panels.find_where(panel => panel.name == name) else panic("there's no such panel")
}

fn expect_still(panel: Panel, placed: Placed) {
  expect corners_of(panel, placed).all(point => (point.1 - point.0).length() < error)
  expect placed.print_faces == (0, 0, 1)
}

test "a net with slanted creases and holes is folded as it's drawn, whichever panel is held" {
  var rng = random.new(1)
  for _ in 0..300 {
    var drawn = patchwork(edit rng, 180)
    for i, edit panel in drawn.panels {
      if rng.chance(0.3) {
        panel.holes = [corners(F64(i % 4 * 20 + 7), F64(i / 4 * 20 + 7), 5, 3)]
      }
    }

    design = scrambled(edit rng, drawn)
    held = rng.below(12)
    report = carton.check(design, design.panels[held].name)
    expect report.held == design.panels[held].name and report.panels.size == 12
    expect_still(design.panels[held], report.panels[held])
    for i, panel in design.panels { expect_rigid(panel, report.panels[i]) }

    for crease in design.creases {
      (first, second) = (number_of(design, crease.between.0), number_of(design, crease.between.1))
      expect_creased(
        crease,
        corners_of(design.panels[first], report.panels[first]),
        corners_of(design.panels[second], report.panels[second]),
        spot(report.panels[first].print_faces),
      )
    }
  }
}
