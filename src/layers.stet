// Works out which of two panels is on top, where they lie flat in the same plane. Their positions
// can't say, so each such pair is an unknown, and the creases give facts about those:
//
// - A panel that's doubled over lies on the side that it was folded toward.
// - The two panels of a crease that lies on a third, the base, are on the same side of that one.
// - Where two creases lie on one line, one's panels are both inside or both outside the other's
//   bend.
//
// If one of those can't be true, the board goes through itself at that crease, which is a cut. A
// panel may be flush with two that are clear of each other, so their measured order is a fact too.
// Then one more rule is applied for as long as it tells anything new: where three panels overlap,
// what's above the middle one is above what's below it. If that can't be true, they're a tangle.
//
// This is the second of the three checks that cuts.stet describes. Tabs use its order too.
import vectors { vec2 }
import extra/space
import ./cuts { Cut, CutList }
import ./design { Side }
import ./edge { Edge }
import ./fold { Folded }
import ./net { Net, Tab }
import ./overlay { Overlay }
import ./parity { Facts, Term }
import ./patch { Point }
import ./seam { Bed, Leaf, Seam, Seams }
import ./tolerances { max_slope }

pub type Layers {
  pub readonly facts: Facts,
  stacks: List<List<Overlay>>,  // for each panel, those that are flush with it or nearly so
  pub readonly cuts: CutList,
  pub readonly tangles: List<Tangle>,
}

// Three panels that lie flat together, and whose creases or glue put each of them above the next.
// A report in words calls it a STACK. It has nothing to do with a refusal for a `tangled` outline.
pub data Tangle { panels: List<Text> }

// Whether an earlier state had the same cuts, and all of its tangles are still there.
pub spec fn Layers.follows(self, earlier: Layers) -> Bool {
  earlier.cuts.all.size == @cuts.all.size
    and earlier.tangles.size <= @tangles.size
    and (every i, cut in earlier.cuts.all { identical(@cuts.all[i], cut) })
    and every i, tangle in earlier.tangles { @tangles[i] == tangle }
}

pub fn Layers.new(net: Net, folded: Folded) -> Layers {
  // No contradiction about the order of the layers goes unreported.
  claim if Facts.learn returned false { result.cuts.all.size + result.tangles.size > 0 }

  stacks = List.filled_by(net.panels.size, base => overlay.stack_on(net, folded, base))
  var layers = Layers { facts: Facts(), stacks, cuts: CutList(), tangles: [] }
  seams = Seams(net, folded)
  for seam in seams.all { layers.add_doubling(net, folded, seam) }

  for seam in seams.all {
    for base in folded.panels_near(seam.box) {
      if not seam.has(base) { layers.add_beds(net, folded, seam, base) }
    }
  }

  for number, bend in seams.all {
    invariant if Facts.learn returned false { layers.cuts.all.size > 0 }

    for other in seams.tree.near_after(bend.box, number) {
      layers.add_bend(net, folded, seams.all[other], bend)
    }
  }

  layers.add_measured(net, folded)
  layers.settle(net, folded)
  layers
}

// Takes the positions of some tabs that are flush with their targets, and puts each on the side
// that it names. Returns those that it can't, since what's known and the tabs before them leave the
// layers no such order.
pub fn Layers.glue(edit self, net: Net, folded: Folded, numbers: [Int]) -> List<Int> {
  claim @follows(old self)
  claim every number in result { numbers.has(number) }
  claim every number in numbers {
    result.has(number) == not @is_glued(folded, net.tabs[number])
  }

  @glue_those_that_fit(net, folded, numbers.map(number => net.tabs[number]))
  numbers.filter(number => not @is_glued(folded, net.tabs[number]))
}

// Deducing takes in every stack, so it's done for as many tabs at once as will go together.
fn Layers.glue_those_that_fit(edit self, net: Net, folded: Folded, tabs: [Tab]) {
  claim @follows(old self)

  if tabs.is_empty() { return }

  var facts = @facts
  for tab in tabs {
    facts.presume(is_on(folded, tab.panel, tab.target, tab.target_side), true)
  }

  if deduce(net, folded, @stacks, edit facts).all(panels => @is_tangled(net, panels)) {
    @facts = facts
  } else if tabs.size > 1 {
    @glue_those_that_fit(net, folded, tabs[..tabs.size / 2])
    @glue_those_that_fit(net, folded, tabs[tabs.size / 2..])
  }
}

// Whether a tab is known to be on the side of its target that it names.
pub fn Layers.is_glued(self, folded: Folded, tab: Tab) -> Bool {
  @facts.value_of(is_on(folded, tab.panel, tab.target, tab.target_side)) == true
}

// All that would be known if an open question had this answer, or none if that makes a tangle.
pub fn Layers.supposing(self, net: Net, folded: Folded, question: Term, answer: Bool) -> Facts? {
  var facts = @facts
  facts.presume(question, answer)
  if deduce(net, folded, @stacks, edit facts).is_empty() { facts } else { none }
}

// Answers a question about the order of the layers that's still open.
pub fn Layers.choose(edit self, net: Net, folded: Folded, question: Term, answer: Bool) {
  claim @follows(old self)

  @facts.presume(question, answer)
  @settle(net, folded)
}

// Whether a panel is on this side of a base that it lies flat against.
pub fn is_on(folded: Folded, panel: Int, base: Int, side: Side) -> Term {
  is_on_print(folded, panel, base).flipped_if(side is :reverse)
}

// Whether a panel is on the print side of a base that it lies flat against.
fn is_on_print(folded: Folded, panel: Int, base: Int) -> Term {
  // A pair's unknown says whether the later panel is on the earlier one's print side.
  pair = Term.unknown(max(panel, base) * folded.poses.size + min(panel, base))
  faces_same_way = folded.poses[panel].normal().dot(folded.poses[base].normal()) > 0.0
  pair.flipped_if(panel < base and faces_same_way)
}

fn Layers.add_doubling(edit self, net: Net, folded: Folded, seam: Seam) {
  claim @cuts.all.size >= (old @cuts).all.size
  claim if Facts.learn returned false { @cuts.all.size > 0 }

  if seam.turn.abs() <= 90.0 { return }

  [first, second] = seam.panels()
  if not @facts.learn(is_on_print(folded, second, first), seam.turn > 0.0) {
    @add_cut(net, [second], [first], seam.stretch, is_wide: seam.is_wide())
  }
}

fn Layers.add_beds(edit self, net: Net, folded: Folded, seam: Seam, base: Int) {
  claim @cuts.all.size >= (old @cuts).all.size
  claim if Facts.learn returned false { @cuts.all.size > 0 }

  if seam.is_wide() and seam.reversed().beds_in(net, folded, base).is_empty() { return }

  for Bed { place, leaves } in seam.beds_in(net, folded, base) {
    sides = leaves.map(leaf => @side_of_base(net, folded, leaf, base))
    if not @facts.learn(sides[0].differs_from(sides[1]), false) {
      return @add_cut(net, seam.panels(), [base], place, is_wide: seam.is_wide())
    }
  }
}

// Whether a leaf that starts in a base's board is on its print side. One that's flush with the
// base may drift off its plane once it's past the base's end, and that doesn't put it on a side.
fn Layers.side_of_base(self, net: Net, folded: Folded, leaf: Leaf, base: Int) -> Term {
  if leaf.exit_from(net, folded, base) is some(side)
      and not @stacks[base].any(
        layer => layer.panel == leaf.panel and layer.is_flush(net.allowance())
      ) {
    Term.known(side is :print)
  } else {
    is_on_print(folded, leaf.panel, base)
  }
}

// A leaf as it's seen from the end of a bend. The bend's first panel lies along x, with its print
// side toward y.
data Spoke { leaf: Leaf, heading: Point }

fn Layers.add_bend(edit self, net: Net, folded: Folded, seam: Seam, bend: Seam) {
  claim @cuts.all.size >= (old @cuts).all.size
  claim if Facts.learn returned false { @cuts.all.size > 0 }

  if seam.shares_a_panel(bend) { return }

  (in_seam, in_bend) = seam.shared_with(bend, folded, net.allowance()) else return
  if not seam.is_wholly_at(bend, folded, net.allowance()) { return }

  seam_leaves = seam.leaves(in_seam.middle(), seam.extent_of(bend, folded), net.allowance())
  bend_leaves = bend.leaves(in_bend.middle(), bend.extent_of(seam, folded), net.allowance())
  if has_stub(net, folded, seam_leaves, bend_leaves) { return }
  if has_stub(net, folded, bend_leaves, seam_leaves) { return }

  (spokes, arms) = (spokes_of(seam_leaves, bend, folded), spokes_of(bend_leaves, bend, folded))
  sides = spokes.map(spoke => side_of_bend(net, folded, spoke, bend.turn, arms))
  if not @facts.learn(sides[0].differs_from(sides[1]), false) {
    is_wide = seam.is_wide() or bend.is_wide()
    @add_cut(net, seam.panels(), bend.panels(), bend.part(in_bend), is_wide)
  }
}

// A seam that spans narrow panels covers the same place as its creases do, so its cut is left out
// if that's been reported.
fn Layers.add_cut(edit self, net: Net, panels: [Int], through: [Int], place: Edge, is_wide: Bool) {
  if is_wide and @cuts.has_between(net, panels, through) { return }
  @cuts.add(Cut(net, panels, through, place))
}

// Whether one of the leaves is too short to come out anywhere around the other seam.
fn has_stub(net: Net, folded: Folded, leaves: [Leaf], others: [Leaf; 2]) -> Bool {
  leaves.any(leaf => {
    leaf.stops_at(net, folded, others)
      and others.all(other => leaf.exit_from(net, folded, other.panel) is none)
  })
}

fn spokes_of(leaves: [Leaf], bend: Seam, folded: Folded) -> List<Spoke> {
  left = bend.stretch.heading().perpendicular()
  leaves.map(leaf => {
    heading = leaf.heading_from(folded, bend.first)
    Spoke { leaf, heading: vec2(heading.xy().dot(left), heading.z) }
  })
}

// Whether a spoke is on the print side of a bend, whose own two spokes are `arms`.
fn side_of_bend(net: Net, folded: Folded, spoke: Spoke, turn: F64, arms: [Spoke]) -> Term {
  flat_on = arms.filter(arm => spoke.lies_along(net, folded, arm))
  match flat_on.map(arm => is_on_print(folded, spoke.leaf.panel, arm.leaf.panel)) {
    [side] => side

    // The bend is closed. A spoke that's outside it is on the print side of just one arm.
    [first, second] => first.differs_from(second).flipped_if(turn > 0.0)

    else => Term.known(space.angle_of(spoke.heading).to_degrees().floor_mod(360.0) < 180.0 - turn)
  }
}

// Whether either of the two stays within the other's board, and doesn't point away from it.
fn Spoke.lies_along(self, net: Net, folded: Folded, other: Spoke) -> Bool {
  @heading.dot(other.heading) > -max_slope
    and (@leaf.exit_from(net, folded, other.leaf.panel) is none
      or other.leaf.exit_from(net, folded, @leaf.panel) is none)
}

// Takes the order of layers that are drawn apart from their positions, where the creases don't say.
fn Layers.add_measured(edit self, net: Net, folded: Folded) {
  for base, stack in @stacks {
    for layer in stack {
      side = layer.measured_side(net.allowance()) else continue
      @facts.presume(is_on(folded, layer.panel, base, side), true)
    }
  }
}

// Draws the conclusions about stacks of three.
fn Layers.settle(edit self, net: Net, folded: Folded) {
  claim @follows(old self)
  claim if Facts.learn returned false { @tangles.size > 0 }

  for panels in deduce(net, folded, @stacks, edit @facts) { @add_tangle(net, panels) }
}

// Adds to the facts all that follows from stacks of three, and returns those that have no order.
fn deduce(net: Net, folded: Folded, stacks: [List<Overlay>], edit facts: Facts) -> List<[Int; 3]> {
  claim if Facts.learn returned false { result.size > 0 }

  var tangled = List<[Int; 3]>()
  loop {
    known_before = facts.count()
    for middle, stack in stacks {
      tangled.append(order_around(net, folded, middle, stack, edit facts))
    }

    if facts.count() == known_before { return tangled }
  }
}

fn order_around(
  net: Net,
  folded: Folded,
  middle: Int,
  stack: [Overlay],
  edit facts: Facts,
) -> List<[Int; 3]> {
  claim if Facts.learn returned false { result.size > 0 }

  var tangled = List<[Int; 3]>()
  sides = stack.map(layer => facts.value_of(is_on_print(folded, layer.panel, middle)))
  for i, upper in stack {
    if sides[i] != true { continue }
    for j, lower in stack {
      if sides[j] != false { continue }

      order = is_on_print(folded, upper.panel, lower.panel)
      lower_faces_up = lower.pose.normal().z > 0.0
      if facts.value_of(order) == lower_faces_up { continue }
      if upper.patch.intersection(lower.patch).is_sliver(net.allowance() / 2.0) { continue }
      if not facts.learn(order, lower_faces_up) { tangled.push([lower.panel, middle, upper.panel]) }
    }
  }

  tangled
}

// One mistake can upset many triples of a stack, so a panel is named in only one tangle.
pub fn Layers.add_tangle(edit self, net: Net, panels: [Int]) {
  if @is_tangled(net, panels) { return }
  @tangles.push(Tangle { panels: panels.sorted().map(panel => net.panels[panel].name) })
}

// Whether one of these panels is in a tangle that's been reported.
fn Layers.is_tangled(self, net: Net, panels: [Int]) -> Bool {
  @tangles.any(tangle => panels.any(panel => tangle.panels.has(net.panels[panel].name)))
}
