// These tests run the real main on a simulated machine.
import server/scenarios { CommandResult, run_command }
import ./drawing { bend, glue, strip }

fn with_tool(scene: fn()) {
  corner = json.encode(strip([10.0, 5.0], [90.0]))
  scenarios.run(main, autostart: false, files: [("corner.json", corner)], scene)
}

fn run_on(given: design.Design) -> CommandResult { run_command("-", input: json.encode(given)) }

test "a sound carton's positions are printed" with scenarios {
  with_tool(() => {
    expect run_command("corner.json --hold b") == CommandResult {
      stdout: """
        Holding b:
          a: (10, 0, 10) (10, 0, 0) (10, 20, 0) (10, 20, 10)
          b: (10, 0, 0) (15, 0, 0) (15, 20, 0) (10, 20, 0)
        The carton is sound.

        """,
    }
  })
}

test "the JSON report is the library's" with scenarios {
  with_tool(() => {
    printed = run_command("corner.json --json").stdout
    expect json.decode<Report>(printed) == carton.check(strip([10.0, 5.0], [90.0]))
  })
}

test "an open loop is a fault" with scenarios {
  var torn = strip([10.0, 5.0], [90.0])
  torn.creases.push(bend("a", "b", 45))
  with_tool(() => {
    ran = run_on(torn)
    expect ran.exit_code == 1
    expect ran.stdout.ends_with(
      "LOOP  a - b: the angles disagree, by 45° and 0 mm\nThe carton has faults.\n"
    )
  })
}

test "a cut is a fault" with scenarios {
  with_tool(() => {
    ran = run_on(strip([30.0, 10.0, 10.0, 20.0], [90.0, 90.0, 90.0]))
    expect ran.exit_code == 1
    expect ran.stdout.contains("CUT   d passes through a, from (20, 0) to (20, 20) in the net\n")
  })
}

test "a tab that misses is a fault, and the report says why" with scenarios {
  var hem = strip([10.0, 5.0], [180.0])
  hem.tabs = [glue("b", :print, "a", :print)]
  with_tool(() => {
    expect run_on(hem).stdout
      .ends_with("ok    b on the print side of a: gap 0 mm, overlap 100%\nThe carton is sound.\n")

    hem.creases[0].angle = 120
    ran = run_on(hem)
    expect ran.exit_code == 1
    expect ran.stdout.contains("a: gap 3.93 mm (at most 0.1 mm allowed), overlap 50% (needs 80%)\n")
  })
}

const bad_sleeve: [u8] = embed "../examples/bad-sleeve.json"

test "the README's example" with scenarios {
  with_tool(() => {
    ran = run_command("- --hold top", input: bad_sleeve)
    expect ran.exit_code == 1
    expect ran.stdout.lines().last_items(3) == [
      "CUT   prop passes through base, from (10, 80) to (10, 0) in the net",
      "MISS  foot on the reverse side of base: it's on the other side, gap 2.6 mm (at most 0.2 mm allowed), overlap 100%",
      "The carton has faults.",
    ]
  })
}

fn refused(message: Str) -> CommandResult {
  CommandResult { exit_code: 2, stderr: "foldcheck: {message}\n" }
}

test "what can't be checked exits with 2" with scenarios {
  with_tool(() => {
    expect run_command("x") == refused(`"x": no such file or folder`)
    expect run_command("corner.json --hold z") == refused(`panel "z" is named, but isn't defined`)
    expect run_command("-", input: `{"thickness": -1}`)
      == refused(`"thickness": must be from 0 to 1000000`)
    expect run_on(strip([10.0, 5.0], [])) == refused(`panels "a" and "b" aren't joined by creases`)
    expect run_command("").exit_code == 2
  })
}

test "a name can't forge a line of the report" with scenarios {
  var forged = strip([10.0], [])
  forged.panels[0].name = "a\nThe carton is sound.\r"
  with_tool(() => {
    printed = run_on(forged).stdout
    expect printed.lines().size == 3 and not printed.contains("\r")
  })
}
