import ./helpers/dxf_files { circle, file, groups, label, line, polyline, section }

fn sample() -> Text {
  polyline("cut", [(0, 0), (9, 0), (0, 9)])
    + line("crease", (1, 2), (3, 4))
    + label("Top lid", 5, 6)
}

test "lines, polylines and labels are read" {
  (a, b, c) = (vec2(0.0, 0.0), vec2(9.0, 0.0), vec2(0.0, 9.0))
  expect parse(file(sample())) == Drawing {
    cuts: [[a, b], [b, c], [c, a]],
    creases: [[vec2(1.0, 2.0), vec2(3.0, 4.0)]],
    labels: [Label { name: "Top lid", at: vec2(5.0, 6.0) }],
  }

  open = polyline("crease", [(0, 0), (9, 0), (0, 9)], is_closed: false)
  expect parse(file(open)).creases == [[a, b], [b, c]]
  expect parse(file(open.replace("70\n0", "70\n128"))).creases.size == 2
  expect parse(file(open.replace("70\n0", "70\n129"))).creases.size == 3
}

test "a file's style and its other layers change nothing" {
  plain = file(sample())
  artwork = groups("0 SPLINE 8 artwork 10 junk 230 -1")
  expect parse(plain) == parse(
    each(
      plain.replace("\n", "\r\n"),
      plain.replace("\n8\n", "\n  8\n").replace("\n10\n", "\n 10\n "),
      plain.replace("cut", "CUT").replace("names", "Names"),
      "\u{feff}999\na comment\n" + plain + "\n\n",
      file(artwork + sample() + groups("30 7 210 0 220 1e-16 230 1.0")),
      section("HEADER", groups("9 $LUNITS 70 2 9 $INSUNITS 70 4")) + plain,
      section("HEADER", groups("9 $INSUNITS 70 0")) + plain,
      section("OBJECTS", groups("0 LAYER_INDEX 8 cut")) + plain,
      section("TABLES", groups("0 TABLE 2 LAYER 0 LAYER 2 cut 0 ENDTAB")) + plain,
      section("BLOCKS", groups("0 BLOCK 8 cut") + artwork + groups("0 ENDBLK 8 cut")) + plain,
    )
  )
}

test "a label may be in UTF-8, in Latin-1 or escaped" {
  expect parse(file(label(each("côté", `c\U+00F4t\U+00e9`), 0, 0))).labels[0].name == "côté"
  latin = file(label("côté", 0, 0)).char_list().map(char => u8(Int(char)))
  expect parse(latin).labels[0].name == "côté"
  expect unescaped(`\U+D800 \U+éé \U+1`) == `\U+D800 \U+éé \U+1`
}

test "what isn't text DXF is refused" {
  expect parse(each("", "\{}", "AutoCAD Binary DXF\r\n", "1\n2\n", "0\nLINE\n0\nEOF")) fails Error {
    problem: :not_dxf,
    ..,
  }
}

test "a file that's cut short anywhere is refused" {
  whole = file(sample())
  for size in 1..whole.size - 1 {
    expect parse(whole[..size]) fails Error { problem: :cut_short, .. }
  }

  expect parse(whole.replace("0\nENDSEC\n", "")) fails Error { problem: :cut_short, .. }
}

test "other units are refused" {
  header = section("HEADER", groups("9 $INSUNITS" + each(" 70 1", " 70 5", " 70 mm", "")))
  expect parse(header + file(sample())) fails Error { problem: :wrong_units, .. }
}

fn flaw_in(source: Str) -> Flaw? {
  _ = parse(source) catch e {
    return if e.problem is :entity(_, _, flaw) { flaw } else { none }
  }

  none
}

test "an entity on the three layers that can't be used is refused" {
  for entity in [
    "SPLINE 8 cut", "INSERT 8 cut", "TEXT 8 cut", "ARC 8 crease", "CIRCLE 8 crease",
    "MTEXT 8 names", "LINE 8 names",
  ] {
    expect flaw_in(file(groups("0 {entity}"))) == :unsupported
  }

  cut = line("cut", (1, 2), (3, 4))
  expect flaw_in(section("BLOCKS", cut) + file(sample())) == :in_block
  for extrusion in ["230 -1", "210 0.1", "220 0.1"] {
    expect flaw_in(file(cut + groups(extrusion))) == :not_from_above
  }

  expect flaw_in(file(cut.replace("4", "1000001"))) == :out_of_range
  expect flaw_in(file(cut.replace("4", "nan"))) == :damaged
  expect flaw_in(file(cut.replace("21\n4\n", ""))) == :damaged
  expect flaw_in(file(cut + groups("21 5"))) == :damaged

  bent = polyline("crease", [(0, 0), (9, 0)])
  expect flaw_in(file(bent + groups("42 0.001"))) == :curved
  expect flaw_in(file(bent + groups("10 5 20 5"))) == :damaged
}

test "arcs, circles and bulges are read as curves" {
  (entity, left, right) = each(
    (circle(12, 20, 5), 7.0, 17.0),
    (dxf_files.arc(12, 20, 5, 90, 270), 7.0, 12.0),
    (dxf_files.arc(12, 20, 5, 270, 90), 12.0, 17.0),
    (polyline("cut", [(12, 15), (12, 25)]) + groups("42 1"), 7.0, 12.0),
    (groups("0 LWPOLYLINE 8 cut 10 12 20 25 42 -1 10 12 20 15"), 12.0, 17.0),
  )
  xs = parse(file(entity)).curves.flat_map(cut => cut.map(point => point.x.round_to(6)))
  expect xs.min() == left and xs.max() == right
}

test "a curve with no size, or that leaves the sheet, is refused" {
  expect flaw_in(file(each(circle(0, 0, 0), circle(0, 0, -1), dxf_files.arc(0, 0, 1, 30, 30))))
    == :no_size
  expect flaw_in(file(circle(0, 999_999, 2))) == :out_of_range
}
