// A report in words, with a line for each panel and each finding.
import printf
import ./carton { Placed, Report, Triple }
import ./cuts { Cut }
import ./layers { Tangle }
import ./loops { OpenLoop }
import ./numbers { rounded }

pub fn describe(report: Report) -> Text {
  var lines: List<Text> = ["Holding {report.held}:"]
  lines.append(report.panels.flat_map(placed_lines))
  lines.append(report.findings.open_loops.map(loop_line))
  lines.append(report.findings.cuts.map(cut_line))
  lines.append(report.findings.tangles.map(tangle_line))
  lines.push(
    if report.findings.is_sound() { "The carton is sound." } else { "The carton has faults." }
  )

  // A name can't be allowed to forge a line, or to control the terminal.
  lines.map(line => printf.replace_control_chars(line.replace("\n", " ")) + "\n").join("")
}

fn placed_lines(panel: Placed) -> List<Text> {
  var lines: List<Text> = ["  {panel.name}: {ring(panel.outline)}"]
  lines + panel.holes.map(hole => "    hole: {ring(hole)}")
}

fn ring(points: [Triple]) -> Text {
  points.map(((x, y, z)) => "({rounded(x, 3)}, {rounded(y, 3)}, {rounded(z, 3)})").join(" ")
}

fn loop_line(open: OpenLoop) -> Text {
  "LOOP  {open.panels.join(" - ")}: the angles disagree, by {open.angle}° and {open.gap} mm"
}

fn cut_line(cut: Cut) -> Text {
  "CUT   {part(cut.panels)} passes through {part(cut.through)}, from {cut.from} to {cut.to} in the net"
}

fn part(panels: [Text]) -> Text {
  if panels is [panel] { panel } else { "the crease between {panels.join(" and ")}" }
}

fn tangle_line(tangle: Tangle) -> Text {
  "STACK {tangle.panels.join(", ")}: these lie flat together, and can't be stacked as they're creased"
}
