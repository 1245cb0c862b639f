// Works out which of two panels is on top, where they lie flat in the same plane. Their positions
// can't say, so each such pair is an unknown, and the creases give facts about those:
//
// - A panel that's doubled over lies on the side that it was folded toward.
// - The two panels of a crease that lies on a wall are on the same side of that wall.
//
// A fact that can't be true is a cut: the board goes through the wall at that crease.
import ./cuts { Cut }
import ./fold { Folded }
import ./net { Net }
import ./parity { Facts, Term }
import ./seam { Leaf, Seam, max_slope, seams_in }
import ./section
import ./shape { Edge }

pub type Layers { facts: Facts, pub readonly cuts: List<Cut> }

pub fn Layers.new(net: Net, folded: Folded) -> Layers {
  var layers = Layers { facts: Facts(), cuts: [] }
  seams = seams_in(net, folded)
  for seam in seams { layers.add_doubling(net, folded, seam) }

  for seam in seams {
    for wall in folded.panels_near(seam.box) {
      if not seam.panels().has(wall) { layers.add_wall(net, folded, seam, wall) }
    }
  }

  layers
}

// Whether a panel is on the print side of a wall that it lies flat against.
fn is_on_print(folded: Folded, panel: Int, wall: Int) -> Term {
  // A pair's unknown says whether the later panel is on the earlier one's print side.
  pair = Term.unknown(max(panel, wall) * folded.poses.size + min(panel, wall))
  faces_same_way = folded.poses[panel].normal().dot(folded.poses[wall].normal()) > 0.0
  pair.flipped_if(panel < wall and faces_same_way)
}

fn Layers.add_doubling(edit self, net: Net, folded: Folded, seam: Seam) {
  if seam.crease.angle <= 90.0 { return }

  [first, second] = seam.panels()
  if not @facts.learn(is_on_print(folded, second, first), seam.crease.direction is :valley) {
    @cuts.push(Cut(net, [second], [first], seam.stretch))
  }
}

fn Layers.add_wall(edit self, net: Net, folded: Folded, seam: Seam, wall: Int) {
  slack = net.slack()
  pose = folded.poses[seam.crease.first].seen_from(folded.poses[wall])
  (from, to) = (pose.place(seam.stretch.from), pose.place(seam.stretch.to))

  // If a steeper seam goes through the wall, so do its panels' faces.
  if (to.z - from.z).abs() > max_slope * seam.stretch.length() { return }

  in_board = section.within_band(from.z, to.z, slack) else return
  line = Edge { from: from.xy(), to: to.xy() }
  length = line.length()
  for span in section.solid_spans(net.panels[wall].shape, slack, point => line.view(point)) {
    common = span.deep_overlap(in_board.scaled(length), slack) else continue
    [first, second] = seam.leaves(net, common.middle() / length)
    sides = [first, second].map(leaf => side_of_wall(folded, leaf, wall, slack))
    if not @facts.learn(sides[0].differs_from(sides[1]), false) {
      return @cuts.push(Cut(net, seam.panels(), [wall], line.part(common.low, common.high)))
    }
  }
}

// Whether a leaf that starts in a wall's board is on its print side.
fn side_of_wall(folded: Folded, leaf: Leaf, wall: Int, slack: F64) -> Term {
  height = folded.poses[wall].locate(folded.poses[leaf.panel].place(leaf.tip)).z
  if height.abs() > slack {
    Term.known(height > 0.0)
  } else {
    is_on_print(folded, leaf.panel, wall)
  }
}
