// Finds the loops of creases whose angles can't all be met.
import vectors { vec3 }
import ./fold { Folded }
import ./net { Crease, Net }
import ./numbers { rounded }
import ./section { is_past }

// With all of the loop's other creases folded, the one from its last panel to its first would be
// off by `angle` and pulled apart by `gap`. Any of the loop's angles may be the wrong one.
pub data OpenLoop { panels: List<Text>, angle: F64, gap: F64 }

data Mismatch { angle: F64, gap: F64 }

// Checking each crease is enough, since every loop closes if all the creases fit one set of poses.
pub fn find(net: Net, folded: Folded) -> List<OpenLoop> {
  claim result.is_empty() == net.creases.all(crease => is_met(net, folded, crease))

  var loops = List<OpenLoop>()
  for crease in net.creases {
    if is_met(net, folded, crease) { continue }

    Mismatch { angle, gap } = mismatch(folded, crease)
    panels = path(folded, crease.first, crease.second).map(number => net.panels[number].name)
    loops.push(OpenLoop { panels, angle, gap })
  }

  loops
}

// Whether the folded shape has this crease joined, and at its angle.
pub fn is_met(net: Net, folded: Folded, crease: Crease) -> Bool {
  Mismatch { angle, gap } = mismatch(folded, crease)
  angle <= net.angle_tolerance and not is_past(gap, net.slack())
}

fn mismatch(folded: Folded, crease: Crease) -> Mismatch {
  wanted = folded.poses[crease.first].across(crease, crease.first)
  actual = folded.poses[crease.second]
  apart =
    [crease.axis.from, crease.axis.to].map(end => (wanted.place(end) - actual.place(end)).length())

  turn = actual.seen_from(wanted).motion.linear
  twice_sine = vec3(turn.y.z - turn.z.y, turn.z.x - turn.x.z, turn.x.y - turn.y.x).length()
  twice_cosine = turn.x.x + turn.y.y + turn.z.z - 1.0
  Mismatch {
    angle: rounded(twice_sine.atan2(twice_cosine).to_degrees(), 4),
    gap: rounded(max(apart[0], apart[1]), 3),
  }
}

// The panels from one to another, along the creases that were used for folding.
fn path(folded: Folded, from: Int, to: Int) -> List<Int> {
  var out: List<Int> = [from], back: List<Int> = [to]
  var here = from, there = to
  while here != there {
    if folded.depth(here) >= folded.depth(there) {
      here = folded.parent(here)
      out.push(here)
    } else {
      there = folded.parent(there)
      back.push(there)
    }
  }

  out + back[..back.size - 1].reversed()
}
