// These tests run the real main on a simulated machine.
import server/scenarios { CommandResult, run_command, write_file }
import ./helpers/designs { bend, corners, glue, strip }
import ./helpers/dxf_files { file, groups, label, polyline, sleeve, upright }
import ./helpers/examples { bad_sleeve, good_sleeve, tuck_box, tuck_box_dieline, tuck_box_plan }

fn with_tool(scene: fn()) {
  corner = json.encode(strip([10.0, 5.0], [90.0]))
  scenarios.run(main, autostart: false, files: [("corner.json", corner)], scene)
}

fn run_on(given: design.Design) -> CommandResult { run_command("-", input: json.encode(given)) }

test "a sound carton's positions are printed" with scenarios {
  with_tool(() => {
    expect run_command("corner.json --hold b") == CommandResult {
      stdout: """
        Holding b:
          a: (10, 0, 10) (10, 0, 0) (10, 20, 0) (10, 20, 10)
          b: (10, 0, 0) (15, 0, 0) (15, 20, 0) (10, 20, 0)
        Size: 20.4 x 10.4 x 5.4 mm
        The carton is sound.

        """,
    }
  })
}

test "the JSON report is the library's" with scenarios {
  with_tool(() => {
    printed = run_command("corner.json --json").stdout
    expect json.decode<Report>(printed) == carton.check(strip([10.0, 5.0], [90.0]))
  })
}

test "an open loop is a fault" with scenarios {
  var torn = strip([10.0, 5.0], [90.0])
  torn.creases.push(bend("a", "b", 45))
  with_tool(() => {
    ran = run_on(torn)
    expect ran.exit_code == 1
    expect ran.stdout.ends_with(
      "LOOP  a - b: the angles disagree, by 45° and 0 mm\nThe carton has faults.\n"
    )
  })
}

test "a cut is a fault" with scenarios {
  with_tool(() => {
    ran = run_on(strip([30.0, 10.0, 10.0, 20.0], [90.0, 90.0, 90.0]))
    expect ran.exit_code == 1
    expect ran.stdout.contains("CUT   d passes through a, from (20, 0) to (20, 20) in the net\n")
  })
}

test "a tab that misses is a fault, and the report says why" with scenarios {
  var hem = strip([10.0, 5.0], [180.0])
  hem.tabs = [glue("b", :print, "a", :print)]
  with_tool(() => {
    expect run_on(hem).stdout
      .ends_with("ok    b on the print side of a: gap 0 mm, overlap 100%\nThe carton is sound.\n")

    hem.creases[0].angle = 120
    ran = run_on(hem)
    expect ran.exit_code == 1
    expect ran.stdout.contains("a: gap 3.93 mm (at most 0.1 mm allowed), overlap 50% (needs 80%)\n")
  })
}

// Checks that the one fault is printed, and gives an exit code of 1 in either format.
fn expect_fault(given: design.Design, size: Str, line: Str) {
  with_tool(() => {
    ran = run_on(given)
    expect ran.exit_code == 1
    expect ran.stdout.lines().filter(each => not each.starts_with(" "))
      == ["Holding a:", "Size: {size} mm", line, "The carton has faults."]

    as_json = run_command("- --json", input: json.encode(given))
    expect as_json.exit_code == 1 and json.decode<Report>(as_json.stdout) == carton.check(given)
  })
}

test "a cut at a crease is a fault" with scenarios {
  expect_fault(
    strip([30.0, 10.0, 5.0], [180.0, 90.0]),
    "30.4 x 20.4 x 5.4",
    "CUT   the crease between b and c passes through a, from (20, 0) to (20, 20) in the net",
  )
}

test "a bad stack is a fault" with scenarios {
  expect_fault(
    strip([20.0, 10.0, 10.0, 20.0], [180.0, 180.0, 180.0]),
    "20.4 x 20.4 x 0.4",
    "STACK a, b, d: these lie flat together, and can't be stacked as they're creased and glued",
  )
}

test "a tab that's turned away or covered is a fault" with scenarios {
  pleat = strip([10.0, 10.0, 10.0], [180.0, -180.0])
  expect_fault(
    design.Design { ..pleat, tabs: [glue("b", :reverse, "a", :print)] },
    "20.4 x 10.4 x 0.4",
    "MISS  b on the print side of a: its glue faces the wrong way, gap 0 mm, overlap 100%",
  )
  expect_fault(
    design.Design { ..pleat, tabs: [glue("c", :reverse, "a", :print)] },
    "20.4 x 10.4 x 0.4",
    "MISS  c on the print side of a: gap 0 mm, overlap 0% (needs 80%), b in the way",
  )
}

test "each layer that's in a tab's way is named" with scenarios {
  pleat = strip([10.0, 10.0, 10.0, 10.0], [180.0, -180.0, 180.0])
  expect_fault(
    design.Design { ..pleat, tabs: [glue("d", :print, "a", :print)] },
    "20.4 x 10.4 x 0.4",
    "MISS  d on the print side of a: gap 0 mm, overlap 0% (needs 80%), b and c in the way",
  )
}

// Checks the exact text of a part of the JSON, which decoding it again wouldn't.
fn expect_json_fault(given: design.Design, part: Str) {
  with_tool(() => {
    ran = run_command("- --json", input: json.encode(given))
    expect ran.exit_code == 1 and ran.stdout.contains(part)
  })
}

test "the JSON has every field of the findings, and of a tab that misses" with scenarios {
  expect_json_fault(
    design.Design { ..strip([10.0, 5.0], [180.0]), tabs: [glue("b", :print, "a", :reverse)] },
    `"findings":{"open_loops":[],"cuts":[],"tangles":[],"tabs":[{"panel":"b","target":"a","target_side":"reverse","max_gap":0.1,"min_overlap":0.8,"fit":{"facing":"turned_away","gap":0,"overlap":1,"in_the_way":[]},"misses":["wrong_side"]}],"too_big":false}`,
  )
}

test "the JSON names the panels of a bad stack" with scenarios {
  expect_json_fault(
    strip([20.0, 10.0, 10.0, 20.0], [180.0, 180.0, 180.0]),
    `"tangles":[{"panels":["a","b","d"]}]`,
  )
}

test "the JSON has an open loop's panels, angle and gap" with scenarios {
  var torn = strip([10.0, 5.0], [90.0])
  torn.creases.push(bend("a", "b", 45))
  expect_json_fault(torn, `"open_loops":[{"panels":["a","b"],"angle":45,"gap":0}]`)
}

fn crease_through_crease() -> design.Design {
  strip([20.0, 10.0, 10.0, 14.142136, 5.0], [90.0, 90.0, 135.0, 0.0])
}

test "a crease that passes through another is named by the panels of both" with scenarios {
  expect_fault(
    crease_through_crease(),
    "23.936 x 20.4 x 13.936",
    "CUT   the crease between d and e passes through the crease between a and b, from (20, 0) to (20, 20) in the net",
  )
  expect_json_fault(
    crease_through_crease(),
    `"cuts":[{"panels":["d","e"],"through":["a","b"],"from":[20,0],"to":[20,20]}]`,
  )
}

test "a hole is printed below its panel" with scenarios {
  var windowed = strip([10.0, 5.0], [90.0])
  windowed.panels[1].holes = [corners(11, 2, 3, 4)]
  with_tool(() => {
    expect run_on(windowed).stdout.lines()[3]
      == "    hole: (10, 2, 1) (10, 2, 4) (10, 6, 4) (10, 6, 1)"
  })
}

const readme: [u8] = embed "../README.md"

test "the README's first carton runs as it's shown" with scenarios {
  with_tool(() => {
    ran = run_command("-", input: good_sleeve)
    expect ran.exit_code == 0 and readme.contains(good_sleeve)
    expect readme.contains(ran.stdout.lines().map(line => "    {line}\n").join(""))

    var flipped = design.parse(good_sleeve)
    flipped.creases[3].direction = :valley
    expect run_on(flipped).stdout.contains("\nMISS  flap")
  })
}

test "the README's example" with scenarios {
  with_tool(() => {
    ran = run_command("- --hold top", input: bad_sleeve)
    expect ran.exit_code == 1
    expect ran.stdout.lines().last_items(4) == [
      "Size: 80.4 x 50.4 x 23.4 mm",
      "CUT   prop passes through base, from (10, 80) to (10, 0) in the net",
      "MISS  foot on the reverse side of base: it's on the other side, gap 2.6 mm (at most 0.2 mm allowed), overlap 100%",
      "The carton has faults.",
    ]
  })
}

fn with_limit(source: [u8], max_size: Str) -> List<u8> {
  source.replace(`"thickness"`, "\"max_size\": {max_size}, \"thickness\"")
}

test "a carton that fits has the report that it has with no limit" with scenarios {
  with_tool(() => {
    words = run_command("-", input: tuck_box)
    expect words.exit_code == 0 and not words.stdout.contains("BIG")
    expect run_command("-", input: with_limit(tuck_box, "[61, 41, 101]")) == words

    as_json = run_command("- --json", input: tuck_box)
    expect as_json.stdout.contains(`"size":[100.4,60.4,40.4]`)
    expect as_json.stdout.contains(`"too_big":false`)
    expect run_command("- --json", input: with_limit(tuck_box, "[61, 41, 101]")) == as_json
  })
}

test "a carton that's too big has a fault, with its limits longest first" with scenarios {
  with_tool(() => {
    limited = with_limit(tuck_box, "[60, 40, 100]")
    ran = run_command("-", input: limited)
    expect ran.exit_code == 1
    expect ran.stdout.lines().last_items(5) == [
      "Size: 100.4 x 60.4 x 40.4 mm",
      "ok    seam on the reverse side of front: gap 0 mm, overlap 100%",
      "ok    floor flap on the reverse side of floor: gap 0 mm, overlap 100%",
      "BIG   the carton doesn't fit in 100 x 60 x 40 mm",
      "The carton has faults.",
    ]

    unlimited = run_command("- --json", input: tuck_box).stdout
    expect run_command("- --json", input: limited) == CommandResult {
      exit_code: 1,
      stdout: unlimited.replace(`"too_big":false`, `"too_big":true`),
    }

    expect run_command("-", input: with_limit(tuck_box, "[-0.0, 40.3994, 1e6]")).stdout
      .contains("fit in 1000000 x 40.3994 x 0 mm\n")
  })
}

test "being too big comes after the other faults, and fitting doesn't excuse them" with scenarios {
  with_tool(() => {
    big = run_command("-", input: with_limit(bad_sleeve, "[80, 60, 30]"))
    expect big.exit_code == 1
    expect big.stdout.lines().last_items(5).map(line => line.cut(' ').0)
      == ["Size:", "CUT", "MISS", "BIG", "The"]

    small = run_command("-", input: with_limit(bad_sleeve, "[81, 60, 30]"))
    expect small.exit_code == 1 and small == run_command("-", input: bad_sleeve)
  })
}

fn refused(message: Str) -> CommandResult {
  CommandResult { exit_code: 2, stderr: "foldcheck: {message}\n" }
}

test "what can't be checked exits with 2" with scenarios {
  with_tool(() => {
    expect run_command("x") == refused(`"x": no such file or folder`)
    expect run_command("corner.json --hold z") == refused(`panel "z" is named, but isn't defined`)
    expect run_command("-", input: `{"thickness": -1}`)
      == refused(`"thickness": must be from 0 to 1000000`)
    expect run_on(strip([10.0, 5.0], [])) == refused(`panels "a" and "b" aren't joined by creases`)
    expect run_command("").exit_code == 2
  })
}

test "a panel in pieces exits with 2" with scenarios {
  var slotted = strip([10.0, 5.0], [90.0])
  slotted.panels[1].holes = [corners(12, 0, 1, 20)]
  with_tool(() => {
    expect run_on(slotted) == refused(`panel "b" is in more than one piece`)
  })
}

test "an outline that crosses itself exits with 2" with scenarios {
  var bow_tie = strip([4.0], [])
  bow_tie.panels[0].outline = [(0, 0), (4, 4), (4, 0), (0, 4)]
  with_tool(() => {
    expect run_on(bow_tie)
      == refused(`panel "a" has edges that cross, or a hole that isn't inside it`)
  })
}

// Two panels whose shared edge is along x = 50, but for a corner in its middle that's at `x`.
fn kinked(x: F64) -> design.Design {
  var card = strip([50.0, 30.0], [-90.0])
  card.panels[0].outline = [(0, 0), (50, 0), (x, 50), (50, 100), (0, 100)]
  card.panels[1].outline = [(50, 0), (80, 0), (80, 100), (50, 100), (x, 50)]
  card
}

fn expect_sound(given: design.Design, size: Str) {
  ran = run_on(given)
  expect ran.exit_code == 0 and ran.stdout.ends_with("Size: {size} mm\nThe carton is sound.\n")
}

test "a crease with a kink of just over 0.01 mm needs a line" with scenarios {
  with_tool(() => {
    expect_sound(kinked(50.008), "100.4 x 50.408 x 30.4")

    var card = kinked(50.012)
    expect run_on(card) == refused(
      `the crease between "a" and "b" could be on several edges, so it needs a line that picks one`
    )

    card.creases[0].line = ((50, 0), (50, 100))
    expect_sound(card, "100.4 x 50.412 x 30.4")
  })
}

test "a name can't forge a line of the report" with scenarios {
  var forged = strip([10.0], [])
  forged.panels[0].name = "a\nThe carton is sound.\r"
  with_tool(() => {
    printed = run_on(forged).stdout
    expect printed.lines().size == 4 and not printed.contains("\r")
  })
}

test "the README's dieline has the findings of the typed box" with scenarios {
  with_tool(() => {
    write_file("box.dxf", tuck_box_dieline)
    ran = run_command("- --dieline box.dxf --hold lid --json", input: tuck_box_plan)
    report = json.decode<Report>(ran.stdout)
    expect ran.exit_code == 0 and report.held == "lid"
    expect report.findings == carton.check(design.parse(tuck_box)).findings
  })
}

test "a dieline has a size, and its design may limit it" with scenarios {
  with_tool(() => {
    write_file("box.dxf", tuck_box_dieline)
    small = run_command("- --dieline box.dxf", input: with_limit(tuck_box_plan, "[61, 41, 101]"))
    expect small.exit_code == 0 and small.stdout.contains("\nSize: 100.4 x 60.4 x 40.4 mm\n")

    big = run_command("- --dieline box.dxf", input: with_limit(tuck_box_plan, "[60, 40, 100]"))
    expect big.exit_code == 1
    expect big.stdout.ends_with("doesn't fit in 100 x 60 x 40 mm\nThe carton has faults.\n")
  })
}

test "a limit that isn't three lengths exits with 2, with or without a dieline" with scenarios {
  limit = each(
    "[100, 60]",
    "[100, 60, 40, 20]",
    "[100, 60, -1]",
    "[100, 60, 1000001]",
    "100",
    "[]",
    "null",
    `[100, 60, "40"]`,
    `[100, 60, "NaN"]`,
  )
  (command, source) = each(("-", tuck_box), ("- --dieline box.dxf", tuck_box_plan))
  with_tool(() => {
    write_file("box.dxf", tuck_box_dieline)
    ran = run_command(command, input: with_limit(source, limit))
    expect ran.exit_code == 2 and ran.stdout == "" and ran.stderr.contains("max_size")
  })
}

test "a dieline's faults are printed as a typed net's are" with scenarios {
  with_tool(() => {
    write_file("plan.json", json.encode(design.Plan {
      thickness: 0.4,
      tabs: design.parse(bad_sleeve).tabs,
    }))

    expect run_command("plan.json --dieline - --hold top", input: file(sleeve()))
      == run_command("- --hold top", input: bad_sleeve)
  })
}

test "a dieline that can't be used exits with 2, and so does a design with panels" with scenarios {
  with_tool(() => {
    write_file("plan.json", `{"thickness": 0.4}`)
    write_file("sleeve.dxf", file(sleeve()))
    expect run_command("plan.json --dieline x") == refused(`"x": no such file or folder`)
    expect run_command("plan.json --dieline plan.json")
      == refused("line 1 of the dieline: this isn't a text DXF file")
    expect run_command("plan.json --dieline -", input: file(groups("0 SPLINE 8 cut") + sleeve()))
      == refused(
        `line 5 of the dieline: the SPLINE on the layer "cut" isn't a kind of entity that's read there`
      )
    expect run_command("plan.json --dieline -", input: file(sleeve() + upright(0)))
      == refused("the crease at (0, 40) runs along a cut")
    expect run_command("- --dieline -", input: `{"thickness": 0.4}`).exit_code == 2

    has_panels = refused(`the design can't have "panels", since they come from the dieline`)
    expect run_command("- --dieline sleeve.dxf", input: bad_sleeve) == has_panels
    expect run_command("- --dieline sleeve.dxf", input: `{"thickness": 0.4, "panels": []}`)
      == has_panels
  })
}

fn run_on_dieline(entities: Str, creases: [design.Crease]) -> CommandResult {
  write_file("plan.json", json.encode(design.Plan { thickness: 0.4, creases }))
  run_command("plan.json --dieline -", input: file(entities))
}

test "a stray entry, a repeated one or a drawing with no label exits with 2" with scenarios {
  lines = polyline("cut", corners(0, 0, 80, 100)) + dxf_files.line("crease", (50, 0), (50, 100))
  card = lines + label("a", 25, 50) + label("b", 65, 50)
  with_tool(() => {
    expect run_on_dieline(card, [bend("b", "c", 90)])
      == refused(`the crease between "b" and "c" is in the design, but matches none that's drawn`)
    expect run_on_dieline(card, [bend("a", "b", 90), bend("b", "a", 90)])
      == refused(`the crease between "b" and "a" is defined twice`)
    expect run_on_dieline(lines, [])
      == refused(`the drawing has no label, which is a TEXT on the layer "names"`)
  })
}
