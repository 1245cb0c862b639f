// The library's entry for a dieline: `to_design` takes the panels and creases from a drawing, and
// gives a design for `carton.check`.
import ./angles
import ./design { Crease, Design, Panel, Plan, Position, max_coordinate }
import ./dxf { Drawing, Label }
import ./edge { Edge }
import ./net { Refusal }
import ./patch { Point }
import ./picking { common_axis, straight_groups }
import ./regions { Region, key }
import ./sheet { Sheet, crease_refusal }
import ./tolerances { precision }

pub fn to_design(plan: Plan, take drawing: Drawing) -> Design fails Refusal {
  claim if succeeds {
    identical(result.thickness, plan.thickness)
      and identical(result.tabs, plan.tabs)
      and identical(result.angle_tolerance, plan.angle_tolerance)
      and identical(result.max_size, plan.max_size)
  }

  // Each label names a panel, and the first one's is held by default.
  claim if succeeds {
    every label in (old drawing).labels {
      any panel in result.panels { panel.name == label.name }
    }
  }

  claim if succeeds {
    result.panels.first()?.name == (old drawing).labels.first()?.name
  }

  // No entry is ignored, and any other crease is a 90° mountain.
  claim if succeeds {
    every entry in plan.creases {
      any crease in result.creases { angles.is_folded_as(crease, entry) }
    }
  }

  claim if succeeds {
    every crease in result.creases {
      (crease.angle == 90.0 and crease.direction is :mountain)
        or any entry in plan.creases { angles.is_folded_as(crease, entry) }
    }
  }

  drawing.labels = without_repeats(drawing.labels)
  sheet = Sheet(drawing)
  names = drawing.labels.map(label => label.name)
  Design {
    thickness: plan.thickness,
    panels: List.filled_by(names.size, i => panel_of(names[i], sheet.panels[i])),
    creases: angles.assigned(creases_of(sheet, names), plan.creases),
    tabs: plan.tabs,
    angle_tolerance: plan.angle_tolerance,
    max_size: plan.max_size,
  }
}

fn without_repeats(labels: [Label]) -> List<Label> {
  claim every label in labels {
    any each in result { each.name == label.name }
  }

  claim result.first()?.name == labels.first()?.name

  var seen = Set<(Text, (u64, u64))>(), kept = List<Label>()
  for label in labels {
    invariant every mark in seen {
      any each in kept { each.name == mark.0 }
    }

    if seen.add((label.name, key(label.at))) { kept.push(label) }
  }

  kept
}

fn panel_of(name: Str, region: Region) -> Panel {
  Panel {
    name,
    outline: region.outline.map(position),
    holes: (region.holes + region.slits).map(ring => ring.map(position)),
    is_traced: true,
  }
}

// The creases are in the order of their panels.
fn creases_of(sheet: Sheet, names: [Text]) -> List<Crease> fails Refusal {
  claim if succeeds {
    every crease in result { crease.angle == 90.0 and crease.direction is :mountain }
  }

  var by_pair = Map<(Int, Int), List<Edge>>()
  for score in sheet.scores {
    pair = (min(score.left, score.right), max(score.left, score.right))
    by_pair.get_or_insert(pair, [])
      .push(if score.left == pair.0 { score.edge } else { score.edge.reversed() })
  }

  on_slits = Set.of(sheet.panels.flat_map(panel => panel.slits.flat_map(slit => slit.map(key))))
  var creases = List<Crease>()
  for entry in by_pair.entry_list().sorted_by(each => each.key) {
    for edges in straight_groups(entry.value, precision) {
      axis = common_axis(edges, precision) else fail crease_refusal(edges[0], :changes_sides)
      creases.push(Crease {
        between: (names[entry.key.0], names[entry.key.1]),
        angle: 90.0,
        direction: :mountain,
        stretches: stretches_of(edges.sorted_by(edge => axis.view(edge.from).x), on_slits),
      })
    }
  }

  creases
}

// Joins the edges that follow on from each other. A slit ends a stretch, as it does in a typed net.
fn stretches_of(edges: [Edge], on_slits: Set<(u64, u64)>) -> List<(Position, Position)> {
  var stretches = List<(Position, Position)>()
  for i, edge in edges {
    if i > 0 and edges[i - 1].to == edge.from and not on_slits.has(key(edge.from)) {
      stretches[stretches.size - 1].1 = position(edge.to)
    } else {
      stretches.push((position(edge.from), position(edge.to)))
    }
  }

  stretches
}

// What's drawn is in range, but rounding or joining can take a point at the limit just past it.
fn position(point: Point) -> Position {
  (point.x.clamp(-max_coordinate, max_coordinate), point.y.clamp(-max_coordinate, max_coordinate))
}
