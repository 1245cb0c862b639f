import vectors { vec2 }
import ./helpers/designs { corners }
import ./helpers/dxf_files { circle, file, label, line, polyline, sleeve, sleeve_outline, upright }

fn sheet_of(entities: Str) -> Sheet { Sheet(dxf.parse(file(entities))) }

fn refusal_of(entities: Str) -> Text? {
  _ = sheet_of(entities) catch e { return "{e}" }
  none
}

fn stray(point: Str) -> Text {
  "the crease at {point} doesn't have two different panels on its sides"
}

test "panels are in their labels' order" {
  sheet = sheet_of(label("top", 90, 40) + sleeve().replace(label("top", 90, 40), ""))
  expect sheet.panels.map(panel => panel.outline[0].x) == [70.0, 0.0, 50.0, 110.0, 133.0]
  expect sheet.scores.map(score => (score.left, score.right)) == [(1, 2), (2, 0), (0, 3), (3, 4)]
}

test "waste is a hole if a panel surrounds it, and cuts in waste do nothing" {
  windowed = sleeve() + polyline("cut", corners(5, 5, 20, 20))
  expect sheet_of(windowed).panels[0].holes.map(hole => hole.size) == [4]
  expect sheet_of(windowed) == sheet_of(
    windowed + each(
      line("cut", (5, 15), (25, 15)),
      line("cut", (5, 5), (9, 9)),
      circle(15, 15, 3),
      line("cut", (0, 30), (-9, 30)),
      polyline("cut", corners(10, 80, 70, 5)),
      polyline("cut", corners(-50, -50, 300, 300)),
    )
  )
}

test "a crease has to end at the panels' edge" {
  (end, refusal) = each<(F64, Text?)>(
    (79.5, `the labels "wall" at (60, 40) and "top" at (90, 40) are in the same region`),
    (81.0, stray("(70, 80.5)")),
    (80.022, stray("(70, 80.011)")),
    (79.995, none),
    (80.01, none),
  )
  expect refusal_of(sleeve().replace(upright(70), line("crease", (70, 0), (70, end)))) == refusal
}

test "a crease in a panel or in waste is refused, however short it is" {
  expect refusal_of(sleeve() + line("crease", (20, 10), (20, 70))) == stray("(20, 40)")
  expect refusal_of(sleeve() + line("crease", (20, 90), (20, 92))) == stray("(20, 91)")
  expect refusal_of(sleeve() + line("crease", (20, 10), (20, 10.004))) == stray("(20, 10.002)")
  expect refusal_of(sleeve() + line("crease", (20, 0), (20.018, 0))) == stray("(20.009, 0)")
  expect refusal_of(sleeve() + line("crease", (20, 10), (20, 10))) == stray("(20, 10)")
  expect refusal_of(sleeve() + line("crease", (50, 10), (50, 10))) is none
}

test "a cut in a panel is a slit, however short it is" {
  slits =
    sheet_of(sleeve() + line("cut", (9, 9), (9, each(9.0, 9.004, 9.02, 20.0)))).panels[0].slits
  expect slits is [slit] and slit.has(vec2(9.0, 9.0))
}

test "each panel needs just one label" {
  wall = label("wall", 60, 40)
  expect refusal_of(sleeve().replace(wall, "")) == stray("(50, 40)")
  expect refusal_of(sleeve().replace(wall, label("wall", 50, 40)))
    == `the label "wall" at (50, 40) is on a line`
  expect refusal_of(sleeve().replace(wall, label("wall", 60, 90)))
    == `the label "wall" at (60, 90) is in no enclosed region`
  expect refusal_of(sleeve() + label("extra", 30, 40))
    == `the labels "base" at (25, 40) and "extra" at (30, 40) are in the same region`
  expect sheet_of(sleeve_outline()) fails Refusal { mistake: :no_label, .. }
  expect sheet_of(wall) fails Refusal { mistake: :not_enclosed, .. }
}

test "an outline with a gap encloses nothing" {
  open = polyline("cut", corners(0, 0, 143, 80) + [(0.0, 0.5)], is_closed: false)
  expect refusal_of(sleeve().replace(sleeve_outline(), open))
    == `the label "base" at (25, 40) is in no enclosed region`
}

test "a cut may run along a crease for only 0.02 mm" {
  expect refusal_of(sleeve() + line("cut", (50, 10), (50, 30)))
    == "the crease at (50, 20) runs along a cut"
  expect sheet_of(sleeve() + line("cut", (50, 10), (50, 10.021))) fails Refusal {
    mistake: :along_cut,
    ..,
  }

  expect sheet_of(sleeve() + line("cut", (50.009, 10), (49.991, 30))) fails Refusal {
    mistake: :along_cut,
    ..,
  }

  expect sheet_of(sleeve() + line("cut", (50, 10), (50, 10.02))).scores.size == 5
}

test "a cut may cross a crease, leave it at a sharp angle or be tangent to it" {
  cut = each(
    line("cut", (49, 10), (51, 70)),
    line("cut", (50, 10), (51, 70)),
    circle(45, 10, 5),
    circle(45.002, 10, 5),
  )
  expect refusal_of(sleeve() + cut) is none
}

test "a short piece of a tangent curve doesn't run along a crease, but a nearly straight arc does" {
  expect refusal_of(sleeve() + dxf_files.arc(45, 10, 5, 0, 3) + dxf_files.arc(45, 10, 5, 3, 90))
    is none

  bowed = dxf_files.groups("0 LWPOLYLINE 8 cut 10 50 20 10 42 0.0008 10 50 20 30")
  expect sheet_of(sleeve() + bowed) fails Refusal { mistake: :along_cut, .. }
}

test "a curved slit is listed in one piece" {
  expect sheet_of(sleeve() + dxf_files.arc(20, 20, 5, 90, 270)).panels[0].slits.size == 1
}
