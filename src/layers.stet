// Works out which of two panels is on top, where they lie flat in the same plane. Their positions
// can't say, so each such pair is an unknown, and the creases give facts about those:
//
// - A panel that's doubled over lies on the side that it was folded toward.
// - The two panels of a crease that lies on a wall are on the same side of that wall.
// - Where two creases lie on one line, one's panels are both inside or both outside the other's
//   bend.
//
// If one of those can't be true, the board goes through itself at that crease, which is a cut. Then
// one more rule is applied for as long as it tells anything new: where three panels overlap, what's
// above the middle one is above what's below it. If that can't be true, they're a tangle.
import vectors { vec2 }
import extra/space
import extra/space/bvh
import ./cuts { Cut }
import ./design { Side }
import ./fold { Folded }
import ./net { Crease, Net, Tab }
import ./overlay { Overlay }
import ./parity { Facts, Term }
import ./seam { Leaf, Seam, max_slope, seams_in }
import ./section { Span }
import ./shape { Edge }
import ./patch { Point }

pub type Layers {
  facts: Facts,
  stacks: List<List<Overlay>>,  // for each panel, those that are flush with it
  pub readonly cuts: List<Cut>,
  pub readonly tangles: List<Tangle>,
}

// Three panels that lie flat together, and whose creases or glue put each of them above the next.
pub data Tangle { panels: List<Text> }

pub fn Layers.new(net: Net, folded: Folded) -> Layers {
  stacks = List.filled_by(net.panels.size, wall => overlay.flush_with(net, folded, wall))
  var layers = Layers { facts: Facts(), stacks, cuts: [], tangles: [] }
  seams = seams_in(net, folded)
  for seam in seams { layers.add_doubling(net, folded, seam) }

  for seam in seams {
    for wall in folded.panels_near(seam.box) {
      if not seam.panels().has(wall) { layers.add_wall(net, folded, seam, wall) }
    }
  }

  tree = bvh.new(seams.map(seam => seam.box))
  var near = List<Int>()
  for number, bend in seams {
    tree.query_box(bend.box, edit near)
    for other in near.filter(other => other > number).sorted() {
      layers.add_bend(net, folded, seams[other], bend)
    }
  }

  layers.settle(net, folded)
  layers
}

// Whether a panel that's flush with a wall is known to be on this side of it.
pub fn Layers.must_be_on(self, folded: Folded, panel: Int, wall: Int, side: Side) -> Bool {
  @facts.value_of(is_on_print(folded, panel, wall)) == (side is :print)
}

// Puts a tab on its side of a target that it's flush with, or returns false if it can't be there.
pub fn Layers.glue(edit self, folded: Folded, tab: Tab) -> Bool {
  @facts.learn(is_on_print(folded, tab.panel, tab.target), tab.target_side is :print)
}

// Puts a panel on this side of a wall, if they're flush and their order is still open.
pub fn Layers.choose(edit self, net: Net, folded: Folded, panel: Int, wall: Int, side: Side) {
  order = is_on_print(folded, panel, wall)
  if @is_flush(panel, wall) and @facts.value_of(order) is none {
    _ = @facts.learn(order, side is :print)
    @settle(net, folded)
  }
}

fn Layers.is_flush(self, panel: Int, wall: Int) -> Bool {
  @stacks[wall].any(layer => layer.panel == panel)
}

// Whether a panel is on the print side of a wall that it lies flat against.
fn is_on_print(folded: Folded, panel: Int, wall: Int) -> Term {
  // A pair's unknown says whether the later panel is on the earlier one's print side.
  pair = Term.unknown(max(panel, wall) * folded.poses.size + min(panel, wall))
  faces_same_way = folded.poses[panel].normal().dot(folded.poses[wall].normal()) > 0.0
  pair.flipped_if(panel < wall and faces_same_way)
}

fn Layers.add_doubling(edit self, net: Net, folded: Folded, seam: Seam) {
  if seam.crease.angle <= 90.0 { return }

  [first, second] = seam.panels()
  if not @facts.learn(is_on_print(folded, second, first), seam.crease.direction is :valley) {
    @cuts.push(Cut(net, [second], [first], seam.stretch))
  }
}

fn Layers.add_wall(edit self, net: Net, folded: Folded, seam: Seam, wall: Int) {
  slack = net.slack()
  pose = folded.poses[seam.crease.first].seen_from(folded.poses[wall])
  (from, to) = (pose.place(seam.stretch.from), pose.place(seam.stretch.to))

  // If a steeper seam goes through the wall, so do its panels' faces.
  if (to.z - from.z).abs() > max_slope * seam.stretch.length() { return }

  in_board = section.within_band(from.z, to.z, slack) else return
  line = Edge { from: from.xy(), to: to.xy() }
  length = line.length()
  for span in section.solid_spans(net.panels[wall].shape, slack, point => line.view(point)) {
    common = span.deep_overlap(in_board.scaled(length), slack) else continue
    beside = Span { low: span.low / length, high: span.high / length }
    leaves = seam.leaves(common.middle() / length, beside, slack)
    sides = leaves.map(leaf => @side_of_wall(net, folded, leaf, wall))
    if not @facts.learn(sides[0].differs_from(sides[1]), false) {
      return @cuts.push(Cut(net, seam.panels(), [wall], line.part(common.low, common.high)))
    }
  }
}

// Whether a leaf that starts in a wall's board is on its print side. One that's flush with the
// wall may drift off its plane once it's past the wall's end, and that doesn't put it on a side.
fn Layers.side_of_wall(self, net: Net, folded: Folded, leaf: Leaf, wall: Int) -> Term {
  if leaf.exit_from(net, folded, wall) is some(side) and not @is_flush(leaf.panel, wall) {
    Term.known(side is :print)
  } else {
    is_on_print(folded, leaf.panel, wall)
  }
}

// A leaf as it's seen from the end of a bend. The bend's first panel lies along x, with its print
// side toward y.
data Spoke { leaf: Leaf, heading: Point }

fn Layers.add_bend(edit self, net: Net, folded: Folded, seam: Seam, bend: Seam) {
  if seam.panels().any(panel => bend.panels().has(panel)) { return }

  (in_seam, in_bend) = seam.shared_with(bend, folded, net.slack()) else return
  seam_leaves = seam.leaves(in_seam.middle(), seam.extent_of(bend, folded), net.slack())
  bend_leaves = bend.leaves(in_bend.middle(), bend.extent_of(seam, folded), net.slack())
  if has_stub(net, folded, seam_leaves, bend_leaves) { return }
  if has_stub(net, folded, bend_leaves, seam_leaves) { return }

  (spokes, arms) = (spokes_of(seam_leaves, bend, folded), spokes_of(bend_leaves, bend, folded))
  sides = spokes.map(spoke => side_of_bend(net, folded, spoke, bend.crease, arms))
  if not @facts.learn(sides[0].differs_from(sides[1]), false) {
    @cuts.push(Cut(net, seam.panels(), bend.panels(), bend.part(in_bend)))
  }
}

// Whether one of the leaves is too short to come out anywhere around the other seam.
fn has_stub(net: Net, folded: Folded, leaves: [Leaf], others: [Leaf]) -> Bool {
  leaves.any(leaf => {
    others.all(other => {
      leaf.stops_at(net, folded, other) and leaf.exit_from(net, folded, other.panel) is none
    })
  })
}

fn spokes_of(leaves: [Leaf], bend: Seam, folded: Folded) -> List<Spoke> {
  left = bend.stretch.heading().perpendicular()
  leaves.map(leaf => {
    heading = leaf.heading_from(folded, bend.crease.first)
    Spoke { leaf, heading: vec2(heading.xy().dot(left), heading.z) }
  })
}

// Whether a spoke is on the print side of a bend, whose own two spokes are `arms`.
fn side_of_bend(net: Net, folded: Folded, spoke: Spoke, bend: Crease, arms: [Spoke]) -> Term {
  is_valley = bend.direction is :valley
  flat_on = arms.filter(arm => spoke.lies_along(net, folded, arm))
  match flat_on.map(arm => is_on_print(folded, spoke.leaf.panel, arm.leaf.panel)) {
    [side] => side

    // The bend is closed. A spoke that's outside it is on the print side of just one arm.
    [first, second] => first.differs_from(second).flipped_if(is_valley)

    else => {
      opening = if is_valley { 180.0 - bend.angle } else { 180.0 + bend.angle }
      Term.known(space.angle_of(spoke.heading).to_degrees().floor_mod(360.0) < opening)
    }
  }
}

// Whether either of the two stays within the other's board, and doesn't point away from it.
fn Spoke.lies_along(self, net: Net, folded: Folded, other: Spoke) -> Bool {
  @heading.dot(other.heading) > -max_slope
    and (@leaf.exit_from(net, folded, other.leaf.panel) is none
      or other.leaf.exit_from(net, folded, @leaf.panel) is none)
}

// Draws the conclusions about stacks of three. Call it again after gluing tabs.
pub fn Layers.settle(edit self, net: Net, folded: Folded) {
  loop {
    known_before = @facts.count()
    for middle in 0..@stacks.size { @order_around(net, folded, middle) }
    if @facts.count() == known_before { return }
  }
}

fn Layers.order_around(edit self, net: Net, folded: Folded, middle: Int) {
  stack = @stacks[middle]
  sides = stack.map(layer => @facts.value_of(is_on_print(folded, layer.panel, middle)))
  for i, upper in stack {
    if sides[i] != true { continue }
    for j, lower in stack {
      if sides[j] != false { continue }

      order = is_on_print(folded, upper.panel, lower.panel)
      lower_faces_up = lower.pose.normal().z > 0.0
      if @facts.value_of(order) == lower_faces_up { continue }
      if upper.patch.intersection(lower.patch).is_sliver(net.slack() / 2.0) { continue }
      if not @facts.learn(order, lower_faces_up) {
        @add_tangle(net, [lower.panel, middle, upper.panel])
      }
    }
  }
}

// One mistake can upset many triples of a stack, so a panel is named in only one tangle.
fn Layers.add_tangle(edit self, net: Net, panels: [Int]) {
  names = panels.sorted().map(panel => net.panels[panel].name)
  if @tangles.any(tangle => tangle.panels.any(name => names.has(name))) { return }
  @tangles.push(Tangle { panels: names })
}
