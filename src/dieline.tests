import random
import ./carton { Report }
import ./helpers/designs { bend, corners, rectangle }
import ./helpers/dxf_files {
  arc, circle, file, four_labels, groups, label, line, muddled, polyline, sleeve, traced, upright,
}
import ./helpers/examples { bad_sleeve, tuck_box }

fn bare() -> Plan { Plan { thickness: 0.4 } }

fn with_tabs_of(source: [u8]) -> Plan { Plan { thickness: 0.4, tabs: design.parse(source).tabs } }

fn design_of(entities: Str, plan: Plan) -> Design { to_design(plan, dxf.parse(file(entities))) }

fn check(entities: Str, plan: Plan) -> Report { carton.check(design_of(entities, plan)) }

test "the sleeve has the report of the typed one, even if all of it is drawn twice" {
  drawn = design_of(sleeve().repeat(each(1, 2)), with_tabs_of(bad_sleeve))
  expect carton.check(drawn, "top") == carton.check(design.parse(bad_sleeve), "top")
}

test "a crease that stops just short changes nothing" {
  short = sleeve().replace(upright(70), line("crease", (70, 0), (70, 79.995)))
  expect check(short, with_tabs_of(bad_sleeve)) == carton.check(design.parse(bad_sleeve))
}

test "the tuck box is sound, even with its lines muddled and its ends moved" {
  drawn = dxf.parse(file(traced(design.parse(tuck_box))))
  var rng = random.new(1)
  for round in 0..50 {
    given = if round == 0 { drawn } else { muddled(edit rng, drawn, 0.004) }
    report = carton.check(to_design(with_tabs_of(tuck_box), given))
    expect report.findings.is_sound() and report.panels[0].holes.size == 1
    if round == 0 {
      expect report.findings.tabs.map(tab => tab.fit.overlap) == [1.0, 1.0]
    }
  }
}

fn half_disk(bulge: F64) -> Text {
  groups("0 LWPOLYLINE 8 cut 90 2 70 1 10 12 20 25 42 {bulge} 10 12 20 15")
}

test "curved holes take their area from a tab's overlap" {
  chord = line("cut", (12, 15), (12, 25))
  (curves, overlap, holes) = each(
    (circle(6, 30, 5) + circle(6, 70, 5), 0.8636, 3),
    (
      circle(6, 30, 5) + arc(6, 30, 5, 17, 301) + arc(6, 70, 5, 11, 97) + arc(6, 70, 5, 97, 11),
      0.8636,
      3,
    ),
    (arc(12, 20, 5, 90, 270) + chord, 0.9659, 2),
    (arc(12, 20, 5, 270, 90) + chord, 1.0, 2),
    (half_disk(1), 0.9659, 2),
    (half_disk(-1), 1.0, 2),
  )
  report = check(traced(design.parse(tuck_box)) + curves, with_tabs_of(tuck_box))
  expect (report.findings.tabs[0].fit.overlap - overlap).abs() <= 0.0003
  expect report.findings.is_sound() == (overlap >= 0.9) and report.panels[0].holes.size == holes
}

fn flap_in_window() -> Text {
  polyline("cut", corners(0, 0, 50, 50))
    + polyline("cut", [(10, 10), (10, 20), (20, 20), (20, 10)], is_closed: false)
    + line("crease", (10, 10), (20, 10))
    + label("card", 40, 40)
    + label("flap", 15, 15)
}

test "a flap folds out of a window" {
  report = check(flap_in_window(), bare())
  expect report.findings.is_sound() and report.panels[0].holes.size == 1
  expect report.panels[1].outline == [(10, 10, 0), (20, 10, 0), (20, 10, -10), (10, 10, -10)]
}

fn tongue() -> Text {
  polyline("cut", [
    (0, 0),
    (110, 0),
    (110, 30),
    (135, 30),
    (135, 50),
    (110, 50),
    (110, 80),
    (0, 80),
  ])
    + upright(50)
    + upright(70)
    + line("crease", (110, 30), (110, 50))
    + four_labels()
}

// Each cut's panels and its two ends, whichever way around the report has those.
fn cut_places(report: Report) -> List<Text> {
  report.findings.cuts.map(
    cut => "{cut.panels.join("-")} {cut.through.join("-")} {[cut.from, cut.to].sorted_by(end => end)}"
  )
}

test "a tongue goes through a slit that's long enough" {
  expect cut_places(check(tongue(), bare())) == ["prop base [(10, 30), (10, 50)]"]
  expect check(tongue() + line("cut", (10, 20), (10, 60)), bare()).findings.is_sound()
  expect cut_places(check(tongue() + line("cut", (10, 35), (10, 60)), bare()))
    == ["prop base [(10, 30), (10, 35)]"]
}

test "a flap whose sides flare into its crease is a panel" {
  flared = polyline(
    "cut",
    [(5, 20), (0, 20), (0, 0), (40, 0), (40, 20), (35, 20)],
    is_closed: false,
  )
    + arc(5, 25, 5, 270, 0)
    + arc(35, 25, 5, 180, 270)
    + polyline("cut", [(10, 25), (10, 40), (30, 40), (30, 25)], is_closed: false)
    + line("crease", (5, 20), (35, 20))
  expect check(flared + label("a", 9, 9) + label("b", 20, 30), bare()).findings.is_sound()
}

test "a crease whose panels change sides is refused" {
  hooked = polyline("cut", corners(0, 0, 40, 40))
    + polyline("cut", [(10, 20), (10, 30), (35, 30), (35, 20), (30, 20)], is_closed: false)
    + line("cut", (20, 20), (20, 0))
    + line("crease", (0, 20), (10, 20))
    + line("crease", (20, 20), (30, 20))
  expect design_of(hooked + label("a", 5, 5) + label("b", 5, 35), bare()) fails Refusal {
    mistake: :changes_sides,
    ..,
  }
}

test "a typed net's refusals still apply" {
  expect check(sleeve().replace("wall", "top"), bare()) fails Refusal {
    mistake: :repeated_name,
    ..,
  }

  expect check(sleeve().replace("crease", "cut"), bare()) fails Refusal {
    mistake: :disconnected,
    ..,
  }

  expect check(tongue(), with_tabs_of(bad_sleeve)) fails Refusal { mistake: :unknown_name, .. }
}

fn folding(take creases: List<Crease>) -> Plan { Plan { thickness: 0.4, creases } }

test "an entry turns a crease the other way, whichever panel it names first" {
  entry = each(bend("card", "flap", 90), bend("flap", "card", 90))
  expect check(flap_in_window(), folding([entry])).panels[1].outline
    == [(10, 10, 0), (20, 10, 0), (20, 10, 10), (10, 10, 10)]
}

test "the tuck box's seam misses as a valley" {
  plan = Plan { ..with_tabs_of(tuck_box), creases: [bend("left", "seam", 90)] }
  tabs = check(traced(design.parse(tuck_box)), plan).findings.tabs
  expect tabs.map(tab => (tab.misses.is_empty(), tab.fit.overlap)) == [(false, 0.0), (true, 1.0)]
}

test "an entry for no drawn crease is refused, and so are two for the same one" {
  box = traced(design.parse(tuck_box))
  expect check(box, folding([bend("front", each("back", "front", "nothing"), 90)])) fails Refusal {
    mistake: :not_drawn,
    ..,
  }

  expect check(box, folding([bend("left", "seam", 90), bend("seam", "left", 90)])) fails Refusal {
    mistake: :repeated_name,
    ..,
  }
}

fn along(from: Position, to: Position) -> Crease {
  Crease { ..bend("a", "b", 0), line: (from, to) }
}

test "a line picks among several creases between two panels" {
  corner = polyline("cut", corners(0, 0, 40, 40))
    + polyline("crease", [(0, 10), (20, 10), (20, 0)], is_closed: false)
    + label("a", 5, 5)
    + label("b", 30, 30)
  (level, plumb) = (along((-9, 10), (90, 10)), along((20, 3), (20.004, 2)))
  expect design_of(corner, folding([level])).creases.map(crease => crease.angle) == [0.0, 90.0]
  expect design_of(corner, folding([plumb])).creases.map(crease => crease.angle) == [90.0, 0.0]
  expect check(corner, folding([plumb])).findings.open_loops.size == 1
  expect check(corner, folding([plumb, level])).findings.is_sound()
  expect check(corner, folding([bend("a", "b", 0)])) fails Refusal { mistake: :several_edges, .. }
  expect check(corner, folding([along((5, 10), (5, each(10.0, 11.0)))])) fails Refusal {
    mistake: :not_drawn,
    ..,
  }
}

fn lipped(low: Str, middle: Str, high: Str) -> Report {
  lines =
    line(low, (10, 0), (10, 20)) + line(middle, (10, 20), (10, 60)) + line(high, (10, 60), (10, 80))
  check(tongue() + lines + label("lip", 5, 40), folding([bend("lip", "base", 0)]))
}

test "a cut that interrupts or continues a crease is a slit" {
  expect lipped("crease", "cut", each("crease", "cut")).findings.is_sound()
}

test "with a crease in the slit's place, the cut is the typed net's" {
  typed = Design {
    thickness: 0.4,
    panels: [
      rectangle("base", 10, 0, 40, 80),
      rectangle("wall", 50, 0, 20, 80),
      rectangle("top", 70, 0, 40, 80),
      rectangle("prop", 110, 30, 25, 20),
      rectangle("lip", 0, 0, 10, 80),
    ],
    creases: [
      bend("base", "wall", -90),
      bend("wall", "top", -90),
      bend("top", "prop", -90),
      bend("base", "lip", 0),
    ],
  }

  report = lipped("crease", "crease", "crease")
  expect report.findings.cuts.size == 1 and report == carton.check(typed)
}

test "a panel that tapers to a cusp is one piece, whatever the radius" {
  radius = F64(each(10..200)) / 100.0
  cusp = polyline("cut", [(0, 0), (9, 0), (9, radius), (radius, radius)], is_closed: false)
    + arc(0, radius, radius, 270, 0)
  expect check(cusp + label("a", 8, 0.05), bare()).findings.is_sound()
}
