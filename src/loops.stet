// Finds the loops of creases whose angles can't all be met.
import vectors { vec3 }
import ./fold { Folded }
import ./net { Crease, Net }
import ./numbers { rounded_within }
import ./patch { Point }
import ./tolerances { is_past }

// With all of the loop's other creases folded, the one from its last panel to its first would be
// off by `angle` and pulled apart by `gap`. Any of the loop's angles may be the wrong one.
pub data OpenLoop { panels: List<Text>, angle: F64, gap: F64 }

// What it is for a folded shape to have a crease joined, and at its angle. The limits are written
// out from README.md, so that a slip in the code's can't change them.
pub spec fn closes(net: Net, folded: Folded, crease: Crease) -> Bool {
  opaque

  allowance = net.thickness / 2.0 + 0.01 + 1e-7
  angle_error(net, folded, crease) <= net.angle_tolerance
    and parting(net, folded, crease, crease.axis.from) <= allowance
    and parting(net, folded, crease, crease.axis.to) <= allowance
}

// Checking each crease is enough, since every loop closes if all the creases fit one set of poses.
pub fn find(net: Net, folded: Folded) -> List<OpenLoop> {
  claim result.is_empty() == every crease in net.creases { closes(net, folded, crease) }

  var loops = List<OpenLoop>()
  for crease in net.creases {
    if is_met(net, folded, crease) { continue }

    loops.push(OpenLoop {
      panels: path(folded, crease.first, crease.second).map(number => net.panels[number].name),
      angle: angle_error(net, folded, crease),
      gap: max(
        parting(net, folded, crease, crease.axis.from),
        parting(net, folded, crease, crease.axis.to),
      ),
    })
  }

  loops
}

pub fn is_met(net: Net, folded: Folded, crease: Crease) -> Bool {
  claim result == closes(net, folded, crease)

  ends = [crease.axis.from, crease.axis.to]
  angle_error(net, folded, crease) <= net.angle_tolerance
    and not ends.any(end => is_past(parting(net, folded, crease, end), net.allowance()))
}

// How far apart a crease's two panels put one of its points.
fn parting(net: Net, folded: Folded, crease: Crease, point: Point) -> F64 {
  apart = folded.poses[crease.first].place(point) - folded.poses[crease.second].place(point)
  rounded_within(apart.length(), 3, net.allowance())
}

// How far the second panel is turned from where the crease would put it, in degrees.
fn angle_error(net: Net, folded: Folded, crease: Crease) -> F64 {
  wanted = folded.poses[crease.first].across(crease, crease.first)
  turn = folded.poses[crease.second].seen_from(wanted).motion.linear
  twice_sine = vec3(turn.y.z - turn.z.y, turn.z.x - turn.x.z, turn.x.y - turn.y.x).length()
  twice_cosine = turn.x.x + turn.y.y + turn.z.z - 1.0
  rounded_within(twice_sine.atan2(twice_cosine).to_degrees(), 4, net.angle_tolerance)
}

// The panels from one to another, along the creases that were used for folding.
fn path(folded: Folded, from: Int, to: Int) -> List<Int> {
  var out: List<Int> = [from], back: List<Int> = [to]
  var here = from, there = to
  while here != there {
    if folded.depth(here) >= folded.depth(there) {
      here = folded.parent(here)
      out.push(here)
    } else {
      there = folded.parent(there)
      back.push(there)
    }
  }

  out + back[..back.size - 1].reversed()
}
