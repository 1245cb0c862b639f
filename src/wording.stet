// A report in words, with a line for each panel and each finding.
import printf
import ./tabs { Facing, TabResult }
import ./carton { Placed, Report, Triple }
import ./cuts { Cut }
import ./design { MaxSize }
import ./layers { Tangle }
import ./loops { OpenLoop }
import ./numbers { rounded }
import ./sizing { Lengths }

// The limit is that of the design that was checked, since a report doesn't repeat it.
pub fn describe(report: Report, max_size: MaxSize?) -> Text {
  var lines: List<Text> = ["Holding {report.held}:"]
  lines.append(report.panels.flat_map(placed_lines))
  lines.push("Size: {dimensions(report.size)}")
  lines.append(report.findings.open_loops.map(loop_line))
  lines.append(report.findings.cuts.map(cut_line))
  lines.append(report.findings.tangles.map(tangle_line))
  lines.append(report.findings.tabs.map(tab_line))
  if report.findings.too_big {
    lines.push(big_line(max_size else panic("only a carton with a limit can be too big")))
  }

  lines.push(
    if report.findings.is_sound() { "The carton is sound." } else { "The carton has faults." }
  )

  // A name can't be allowed to forge a line, or to control the terminal.
  lines.map(line => printf.replace_control_chars(line.replace("\n", " ")) + "\n").join("")
}

fn placed_lines(panel: Placed) -> List<Text> {
  var lines: List<Text> = ["  {panel.name}: {ring(panel.outline)}"]
  lines + panel.holes.map(hole => "    hole: {ring(hole)}")
}

fn ring(points: [Triple]) -> Text {
  points.map(((x, y, z)) => "({rounded(x, 3)}, {rounded(y, 3)}, {rounded(z, 3)})").join(" ")
}

// Adding 0 turns a limit of -0 into 0.
fn dimensions(lengths: Lengths) -> Text {
  "{lengths.0 + 0.0} x {lengths.1 + 0.0} x {lengths.2 + 0.0} mm"
}

fn loop_line(open: OpenLoop) -> Text {
  "LOOP  {open.panels.join(" - ")}: the angles disagree, by {open.angle}° and {open.gap} mm"
}

fn cut_line(cut: Cut) -> Text {
  "CUT   {part(cut.panels)} passes through {part(cut.through)}, from {cut.from} to {cut.to} in the net"
}

fn part(panels: [Text]) -> Text {
  if panels is [panel] { panel } else { "the crease between {panels.join(" and ")}" }
}

fn tangle_line(tangle: Tangle) -> Text {
  "STACK {tangle.panels.join(", ")}: these lie flat together, and can't be stacked as they're creased and glued"
}

fn tab_line(tab: TabResult) -> Text {
  var notes = List<Text>()
  if facing_note(tab.fit.facing) is some(note) { notes.push(note) }

  over = if tab.misses.has(:too_far) { " (at most {tab.max_gap} mm allowed)" } else { "" }
  notes.push("gap {tab.fit.gap} mm{over}")

  under = if tab.misses.has(:too_little_overlap) {
    " (needs {percent(tab.min_overlap)})"
  } else {
    ""
  }

  notes.push("overlap {percent(tab.fit.overlap)}{under}")
  if not tab.fit.in_the_way.is_empty() {
    notes.push("{tab.fit.in_the_way.join(" and ")} in the way")
  }

  verdict = if tab.misses.is_empty() { "ok   " } else { "MISS " }
  "{verdict} {tab.panel} on the {tab.target_side.name} side of {tab.target}: {notes.join(", ")}"
}

fn big_line(max_size: MaxSize) -> Text {
  "BIG   the carton doesn't fit in {dimensions(sizing.longest_first(max_size))}"
}

table facing_note(facing: Facing) -> Str? {
  :correct     => none
  :behind      => "it's on the other side"
  :turned_away => "its glue faces the wrong way"
}

fn percent(share: F64) -> Text { "{rounded(share * 100.0, 10)}%" }
