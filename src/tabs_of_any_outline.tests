// Compares the measuring of tabs with a plain model, for tabs and targets of any outline. The model
// starts from the positions in the report, with the target held, and shares no code with the check.
import random { Rng }
import vectors { Vec3, vec3 }
import ./carton { Placed }
import ./design { Design, Panel, Position, Side, Tab }
import ./helpers/designs { anywhere, bend, random_outline, rectangle, scrambled }
import ./helpers/reports { spot }
import ./tabs { Facing }

type Spot = Vec3<F64>

// An edge that has board on its left, as seen from above.
data Border { from: Spot, to: Spot }

fn borders_of(panel: Placed) -> List<Border> {
  var borders = List<Border>()
  for number, ring in [panel.outline] + panel.holes {
    sides = List.filled_by(ring.size, i => (spot(ring[i]), spot(ring[(i + 1) % ring.size])))
    var doubled_area = 0.0
    for (from, to) in sides { doubled_area += (from - sides[0].0).cross(to - sides[0].0).z }

    is_forward = (doubled_area > 0.0) == (number == 0)
    for (a, b) in sides {
      borders.push(if is_forward { Border { from: a, to: b } } else { Border { from: b, to: a } })
    }
  }

  borders
}

fn Border.at_x(self, x: F64) -> Spot { @from.mix(@to, (x - @from.x) / (@to.x - @from.x)) }

// Where this border's shadow crosses the other's.
fn Border.crossing(self, other: Border) -> Spot? {
  (way, other_way) = (@to - @from, other.to - other.from)
  own = (other.from - @from).cross(other_way).z / way.cross(other_way).z
  others = (other.from - @from).cross(way).z / way.cross(other_way).z
  if 0.0 < own < 1.0 and 0.0 < others < 1.0 { @from.mix(@to, own) } else { none }
}

fn encloses(borders: [Border], point: Spot) -> Bool {
  overhead = borders.count(border => {
    (border.from.x < point.x) != (border.to.x < point.x) and border.at_x(point.x).y > point.y
  })

  overhead % 2 == 1
}

// A shape is what's below its upper borders, less what's below its lower ones. So the area that two
// shadows share is a sum over each pair of their borders, of what's below both.
fn shared_area(first: [Border], second: [Border]) -> F64 {
  var area = 0.0
  for a in first {
    for b in second {
      left = max(min(a.from.x, a.to.x), min(b.from.x, b.to.x))
      right = min(max(a.from.x, a.to.x), max(b.from.x, b.to.x))
      if left >= right { continue }

      stops = [left, (a.crossing(b)?.x else left).clamp(left, right), right]
      tops = stops.map(x => min(a.at_x(x).y, b.at_x(x).y) - first[0].from.y)
      below = (stops[1] - left) * (tops[0] + tops[1]) + (right - stops[1]) * (tops[1] + tops[2])
      area += if (a.from.x < a.to.x) == (b.from.x < b.to.x) { below / 2.0 } else { -below / 2.0 }
    }
  }

  area
}

// The tab's height at each corner of the part of it that's over the target.
fn heights_over(tab: Placed, target: Placed) -> List<F64> {
  (own, others) = (borders_of(tab), borders_of(target))
  (origin, normal) = (own[0].from, spot(tab.print_faces))
  inside = own.map(border => border.from).filter(corner => encloses(others, corner))
  crossings = own.flat_map(border => others.filter_map(other => border.crossing(other)))
  covered = others.map(border => border.from).filter(corner => encloses(own, corner))
  (inside + crossings).map(corner => corner.z)
    + covered.map(corner => (origin - corner).dot(normal) / normal.z)
}

// The share of a tab's own area that's over another panel.
fn share_over(tab: Placed, other: Placed) -> F64 {
  own = borders_of(tab)
  shared_area(own, borders_of(other)) / shared_area(own, own) * tab.print_faces.2.abs()
}

// A tapered, notched or spiked panel, which may have a hole. Its crease goes from (0, 0) to (0, 20)
// before it's moved.
fn random_panel(edit rng: Rng, name: Str, reach: F64, move: fn(Position) -> Position) -> Panel {
  var outline = random_outline(edit rng, reach)
  for edit (x, y) in outline[1..outline.size - 1] {
    nudge = anywhere(edit rng, 0.99, 1)  // This keeps a corner from lying just on another's edge.
    (x, y) = (x * nudge, (y - 10.0) * nudge + 10.0)
  }

  i = rng.below(outline.size - 1)
  wedge: List<Position> = [(0, 10), outline[i], outline[i + 1]]
  (x, y) = ((wedge[1].0 + wedge[2].0) / 3.0, (10.0 + wedge[1].1 + wedge[2].1) / 3.0)
  hole = wedge.map(corner => move((corner.0 * 0.7 + x * 0.3, corner.1 * 0.7 + y * 0.3)))
  Panel { name, outline: outline.map(move), holes: if rng.chance(0.5) { [hole] } else { [] } }
}

// A tube that's 50 mm square, with its print inside. Its tab starts `height` above the target's
// plane at y = 0, and rises by `skew` for each millimeter of y and by `tilt` degrees as it goes in.
fn random_tube(edit rng: Rng, height: F64, skew: F64, tilt: F64) -> Design {
  (target_reach, tab_reach) = (anywhere(edit rng, 30, 49), anywhere(edit rng, 15, 40))
  end = 150.0 - height
  Design {
    thickness: 0.4,
    panels: [
      random_panel(edit rng, "target", target_reach, ((x, y)) => (-x, y)),
      rectangle("wall", 0, 0, 50, 20),
      rectangle("top", 50, 0, 50, 20),
      Panel { name: "side", outline: [(100, 0), (end, 0), (end - 20.0 * skew, 20), (100, 20)] },
      random_panel(edit rng, "tab", tab_reach, ((x, y)) => (end + x - y * skew, y)),
    ],
    creases: [
      bend("target", "wall", 90),
      bend("wall", "top", 90),
      bend("top", "side", 90),
      bend("side", "tab", 90.0 + tilt),
    ],
  }
}

fn placed(design: Design, name: Str) -> Placed {
  carton.check(design, "target").panels.first_where(panel => panel.name == name)
    else panic("there's no such panel")
}

// Either 0, or up to `slight` or `large` from it.
fn deviation(edit rng: Rng, slight: F64, large: F64) -> F64 {
  [0.0, 0.0, slight, large][rng.below(4)] * anywhere(edit rng, -1, 1)
}

test "a tab of any outline and tilt passes just when the plain model says so" {
  set_time_limit(120s)
  var rng = random.new(1), verdicts = Map<Text, Int>()
  for _ in 0..2000 {
    height = deviation(edit rng, 0.5, 5)
    (skew, tilt) = (deviation(edit rng, 0.01, 0.2), deviation(edit rng, 1, 45))
    drawn = random_tube(edit rng, height, skew, tilt)
    var design = scrambled(edit rng, drawn)
    (tab, target) = (placed(design, "tab"), placed(design, "target"))

    side: Side = if rng.chance(0.5) { :print } else { :reverse }
    is_glue_toward = rng.chance(0.9)
    glue_side: Side = if (side is :reverse) == is_glue_toward { :print } else { :reverse }
    heights = heights_over(tab, target).map(z => if side is :print { z } else { -z })
    overlap = share_over(tab, target)
    lowest = heights.min() else 0.0
    gap = max((heights.map(z => z.abs()).max() else 0.0) - 0.4, 0.0)
    if lowest.is_near(-0.21, 1e-3) { continue }

    // Each limit is just to one side of what the model measures.
    (gap_room, overlap_room) = (margin(edit rng, 0.001), margin(edit rng, 0.0001))
    max_gap = max(gap + gap_room, 0.0)
    min_overlap = (overlap - overlap_room).clamp(0.0001, 1.0)
    design.tabs = [
      Tab { panel: "tab", glue_side, target: "target", target_side: side, max_gap, min_overlap },
    ]

    result = carton.check(design, design.panels[rng.below(5)].name).findings.tabs[0]
    expect result.fit.overlap.is_near(overlap, 0.00006)
    if overlap < 0.0002 {
      expect heights.size > 0 or result.misses.has(:too_little_overlap)
      continue
    }

    facing: Facing = if lowest < -0.21 {
      :behind
    } else if is_glue_toward {
      :correct
    } else {
      :turned_away
    }

    expect result.fit.facing == facing
    expect result.fit.gap.is_near(gap, 0.0006)
    expect result.misses.has(:wrong_side) == (facing is not :correct)
    expect result.misses.has(:too_far) == (gap_room < 0.0 and gap >= 0.0005)
    expect result.misses.has(:too_little_overlap) == (overlap_room < 0.0 and overlap < 0.99995)
    verdicts.increment("{result.misses}")
  }

  // Every combination of the three conditions was met.
  expect verdicts.size == 8 and verdicts.values().all(count => count >= 10)
}

// Room to spare under a limit, or now and then a shortfall.
fn margin(edit rng: Rng, size: F64) -> F64 {
  if rng.chance(0.7) { size } else { -size }
}

test "a hem of any outline takes from a tab's overlap just what it covers" {
  set_time_limit(120s)
  var rng = random.new(2), covered_count = 0
  for _ in 0..500 {
    // The hem is folded in from the target's far edge, and the tab is drawn to clear one or two
    // layers. A hem on the reverse side isn't in the way.
    var drawn = random_tube(edit rng, [0.4, 0.8][rng.below(2)], 0, 0)
    is_inside = rng.chance(0.7)
    drawn.panels[0] = rectangle("target", -49, -40, 49, 100)
    drawn.panels.push(random_panel(edit rng, "hem", 30, ((x, y)) => (-49.0 - x, y)))
    drawn.creases.push(bend("target", "hem", if is_inside { 180.0 } else { -180.0 }))
    drawn.tabs = [Tab { ..designs.glue("tab", :reverse, "target", :print), max_gap: 0.4 }]

    design = scrambled(edit rng, drawn)
    tab = placed(design, "tab")
    covered = if is_inside { share_over(tab, placed(design, "hem")) } else { 0.0 }
    fit = carton.check(design).findings.tabs[0].fit
    expect fit.overlap.is_near(share_over(tab, placed(design, "target")) - covered, 0.00006)
    if covered > 0.0001 {
      expect fit.in_the_way == ["hem"]
      covered_count += 1
    }
  }

  expect covered_count > 200
}

test "a hem that's open by any angle takes from a tab's overlap just what's under the tab" {
  set_time_limit(120s)
  var rng = random.new(3), covered_count = 0
  for _ in 0..500 {
    // The hem's tip rises to the tab, or part of the way. On the reverse side it isn't in the way.
    height = [0.4, 0.8, 4.0, 12.0][rng.below(4)]
    rise = height * [1.0, rng.float()][rng.below(2)]
    angle = 180.0 - (rise / 30.0).asin().to_degrees()
    is_inside = rng.chance(0.8)
    var drawn = random_tube(edit rng, height, 0, 0)
    drawn.panels[0] = rectangle("target", -49, -40, 49, 100)
    drawn.panels.push(random_panel(edit rng, "hem", 30, ((x, y)) => (-49.0 - x, y)))
    drawn.creases.push(bend("target", "hem", if is_inside { angle } else { -angle }))
    drawn.tabs = [designs.glue("tab", :reverse, "target", :print)]

    design = scrambled(edit rng, drawn)
    (tab, hem) = (placed(design, "tab"), placed(design, "hem"))

    // If they meet only inside each other's boards, either could be on top.
    if heights_over(hem, tab).all(z => z > height - 0.22) { continue }

    covered = if is_inside { share_over(tab, hem) } else { 0.0 }
    fit = carton.check(design).findings.tabs[0].fit
    expect fit.overlap.is_near(share_over(tab, placed(design, "target")) - covered, 0.00006)
    if covered > 0.0001 { covered_count += 1 }
  }

  expect covered_count > 200
}
