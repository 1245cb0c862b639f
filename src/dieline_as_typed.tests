// Random dielines, which are compared with the typed nets that they were traced from, and with the
// lines that they were drawn with.
import random { Rng }
import extra/space { direction_from_degrees }
import ./arc
import ./carton { Findings }
import ./design { Design, Plan }
import ./dieline
import ./dxf { Drawing, Line }
import ./helpers/blocks { diced, random_blocks, whole }
import ./helpers/designs { any_way, anywhere, glue, patchwork, strip }
import ./helpers/dxf_files { file, muddled, traced }
import ./net { Net, Refusal, point }
import ./patch { Point }

// Its creases are in the order that a dieline's are, which decides how findings are named.
fn random_net(edit rng: Rng) -> Design {
  var typed = match rng.below(6) {
    0 => diced(random_blocks(edit rng))
    1 | 2 => patchwork(edit rng, 180)
    else => whole(random_blocks(edit rng))
  }

  typed = any_way(edit rng, typed)
  names = typed.panels.map(panel => panel.name)
  for edit crease in typed.creases {
    (first, second) = crease.between
    if rank(first, names) > rank(second, names) { crease.between = (second, first) }
  }

  typed.creases.sort_by(crease => (rank(crease.between.0, names), rank(crease.between.1, names)))
  typed.tabs = [
    glue(names[0], :print, names[1], :print),
    glue(names[2], :print, names[3], :reverse),
  ]
  typed
}

fn rank(name: Str, names: [Text]) -> Int { names.find(name) else panic("it's a panel's name") }

fn redrawn(typed: Design, take drawing: Drawing) -> Design {
  dieline.to_design(
    Plan { thickness: typed.thickness, creases: typed.creases, tabs: typed.tabs },
    drawing,
  )
}

fn drawing_of(typed: Design) -> Drawing { dxf.parse(file(traced(typed))) }

test "a dieline has its typed net's findings, however its lines are ordered, directed, split or repeated" {
  set_time_limit(120s)
  var rng = random.new(1), sound_count = 0
  for round in 0..200 {
    typed = random_net(edit rng)
    findings = carton.check(redrawn(typed, muddled(edit rng, drawing_of(typed), 0))).findings
    expect (round, findings) == (round, carton.check(typed).findings)
    if can_fold(findings) { sound_count += 1 }
  }

  expect 30 < sound_count < 170
}

fn can_fold(findings: Findings) -> Bool { Findings { ..findings, tabs: [] }.is_sound() }

test "moving each end by up to 0.004 mm keeps the panels, the creases and the verdict" {
  set_time_limit(120s)
  var rng = random.new(2)
  for round in 0..200 {
    // A crease of 10 mm may now be turned by 0.05°, and a loop adds those up.
    typed = Design { ..random_net(edit rng), angle_tolerance: 2 }
    drawn = Design {
      ..redrawn(typed, muddled(edit rng, drawing_of(typed), 0.004)),
      angle_tolerance: 2,
    }

    expect drawn.panels.all(panel => panel.holes.is_empty())
    expect drawn.creases.map(crease => (crease.between, crease.stretches.size))
      == typed.creases.map(crease => (crease.between, 1))
    expect (round, can_fold(carton.check(drawn).findings))
      == (round, can_fold(carton.check(typed).findings))
  }
}

fn random_cut(edit rng: Rng, center: Point, size: F64) -> Line {
  ends = List.filled_by(
    2,
    _ => center + direction_from_degrees(anywhere(edit rng, 0, 360)) * anywhere(edit rng, 0, size),
  )
  arc.bulging(ends[0], ends[1], if rng.chance(0.5) { 0.0 } else { anywhere(edit rng, -1, 1) })
    else panic("it's on the sheet")
}

test "wherever a cut is in the board, a panel has an edge" {
  set_time_limit(120s)
  var rng = random.new(3), refused = 0
  for round in 0..300 {
    typed = any_way(edit rng, strip([200.0], []))
    var drawing = drawing_of(typed)
    corners = typed.panels[0].outline.map(point)
    drawing.labels[0].at = corners[0].mix(corners[2], 0.1)
    size = [0.2, 2.0, 7.0][round % 3]
    cuts = List.filled_by(
      rng.between(1, 6),
      _ => random_cut(edit rng, corners[0].mix(corners[2], 0.8), size),
    )
    drawing.cuts.append(cuts.filter(cut => cut.size == 2))
    drawing.curves = cuts.filter(cut => cut.size > 2)

    // Cuts may leave a scrap hanging by a sliver.
    net = Net(redrawn(typed, drawing)) catch Refusal { mistake: :in_pieces, .. } {
      refused += 1
      continue
    }

    shape = net.panels[0].shape
    for cut in cuts {
      for i in 1..cut.size {
        spot = cut[i - 1].mix(cut[i], rng.float())
        expect not shape.patch.has(spot)
          or shape.edges.any(edge => edge.distance_to(spot) <= 0.03)
          or shape.holes.any(hole => (hole[0] - spot).length() <= 0.03)
      }
    }
  }

  expect refused < 15
}
