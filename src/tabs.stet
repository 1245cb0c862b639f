// Measures each glue tab against its target, and decides whether it sticks.
import ./cover { Cover }
import ./design { Side }
import ./fold { Folded }
import ./layers { Layers }
import ./net { Net, Tab }
import ./numbers { rounded, rounded_within }
import ./overlay { Overlay }
import ./parity { Facts, Term }
import ./patch { Patch }
import ./section { Span }
import ./tolerances { is_past, precision }

// A tab is edge on to its target if the cosine of their angle is this small.
const edge_on = 1e-9

pub data TabResult {
  panel: Text,
  target: Text,
  target_side: Side,
  max_gap: F64,
  min_overlap: F64,
  fit: Fit,
  misses: List<Miss>,  // The tab passes if there are none.
}

pub data Fit {
  facing: Facing,
  gap: F64,  // between the two boards' faces, where it's widest
  overlap: F64,  // the share of the tab's area that's over the target, with nothing between
  in_the_way: List<Text> = [],  // the panels that are between
}

// A tab that's `behind` is on the target's other side. One that's `turned_away` has its glue facing
// the wrong way for the side that was named.
pub type Facing = correct | behind | turned_away

pub type Miss = wrong_side | too_far | too_little_overlap

// Whether a result repeats the tab's limits, and has a miss for just those that it doesn't meet.
pub spec fn TabResult.is_judged_by(self, side: Side, max_gap: F64, min_overlap: F64) -> Bool {
  @target_side == side
    and identical(@max_gap, max_gap)
    and identical(@min_overlap, min_overlap)
    and @misses.has(:wrong_side) == (@fit.facing is not :correct)
    and @misses.has(:too_far) == not (@fit.gap <= max_gap)
    and @misses.has(:too_little_overlap) == not (@fit.overlap >= min_overlap)
}

// What has to be so of a tab that passes, whatever was measured.
pub spec fn is_in_place(over: Overlay, tab: Tab, thickness: F64) -> Bool {
  faces_its_side(over, tab, thickness)
    and any gap: F64 { gap <= tab.max_gap and is_within_gap(over, gap, thickness) }
}

// Whether the glue looks toward the named side, and no corner of what's over the target is beyond
// the target's board.
pub spec fn faces_its_side(over: Overlay, tab: Tab, thickness: F64) -> Bool {
  print_z = over.pose.normal().z
  allowance = thickness / 2.0 + 0.01 + 1e-7
  (if tab.glue_side == tab.target_side { print_z < 0.0 } else { print_z > 0.0 })
    and every corner in over.patch.corners() {
      if tab.target_side is :print {
        -over.height_at(corner) <= allowance
      } else {
        over.height_at(corner) <= allowance
      }
    }
}

// Whether no corner of what's over the target is farther from it than this gap, before it's
// rounded.
pub spec fn is_within_gap(over: Overlay, gap: F64, thickness: F64) -> Bool {
  any widest: F64 {
    (identical(gap, rounded(widest, 3)) or widest <= gap + 1e-7)
      and every corner in over.patch.corners() {
        not (over.height_at(corner).abs() - thickness > widest)
      }
  }
}

// A tab that lies in its target's plane is taken to be on the side that it names, if the creases
// and the tabs before it allow that. So this adds to what the layers know.
pub fn check_all(net: Net, folded: Folded, edit layers: Layers) -> List<TabResult> {
  claim layers.follows(old layers)
  claim if Layers.add_tangle called { layers.tangles.size > 0 }
  claim result.size == net.tabs.size
  claim every i, tab in net.tabs {
    result[i].panel == net.panels[tab.panel].name
      and result[i].target == net.panels[tab.target].name
      and result[i].is_judged_by(tab.target_side, tab.max_gap, tab.min_overlap)
  }

  claim every i, tab in net.tabs {
    if result[i].misses.is_empty() {
      is_in_place(Overlay(net, folded, tab.panel, tab.target), tab, net.thickness)
    }
  }

  overlays = net.tabs.map(tab => Overlay(net, folded, tab.panel, tab.target))
  facings = glue_all(net, folded, edit layers, overlays)
  covers = covers_of(net, folded, overlays, facings)
  clear_the_way(net, folded, edit layers, overlays, covers)

  List.filled_by(net.tabs.size, i => {
    result_for(net, net.tabs[i], overlays[i], facings[i], in_the_way(covers[i], layers.facts))
  })
}

// Returns how each tab faces its target. That's measured, except that a tab which is flush with its
// target is behind it if the layers have no order that puts it on its own side.
fn glue_all(net: Net, folded: Folded, edit layers: Layers, overlays: [Overlay]) -> List<Facing> {
  proved require overlays.size == net.tabs.size
  claim layers.follows(old layers)
  claim result.size == net.tabs.size
  claim every i, tab in net.tabs {
    if result[i] is :correct { faces_its_side(overlays[i], tab, net.thickness) }
  }

  claim every i, tab in net.tabs {
    if measured_facing(net, tab, overlays[i]) is :correct
        and overlays[i].is_flush(net.allowance())
        and not layers.is_glued(folded, tab) {
      result[i] is :behind
    }
  }

  var facings = List.filled_by(net.tabs.size, i => measured_facing(net, net.tabs[i], overlays[i]))
  flush = List
    .filled_by(net.tabs.size, i => i)
    .filter(i => facings[i] is :correct and overlays[i].is_flush(net.allowance()))
  unglued = layers.glue(net, folded, flush)
  for i in unglued { facings[i] = :behind }
  facings
}

// What may be in each tab's way. Nothing is, for one that's on the wrong side already.
fn covers_of(
  net: Net,
  folded: Folded,
  overlays: [Overlay],
  facings: [Facing],
) -> List<List<Cover>> {
  List.filled_by(net.tabs.size, i => {
    if facings[i] is :correct {
      cover.candidates(net, folded, net.tabs[i], overlays[i])
    } else {
      List<Cover>()
    }
  })
}

// Measures a tab and judges it. The covers are those that are in its way.
fn result_for(net: Net, tab: Tab, over: Overlay, facing: Facing, covers: [Cover]) -> TabResult {
  claim result.panel == net.panels[tab.panel].name and result.target == net.panels[tab.target].name
  claim result.is_judged_by(tab.target_side, tab.max_gap, tab.min_overlap)
  claim if result.misses.is_empty() {
    facing is :correct
      and result.fit.gap <= tab.max_gap
      and is_within_gap(over, result.fit.gap, net.thickness)
  }

  fit = measure(net, tab, over, facing, covers)
  misses = judge(tab, fit)
  TabResult {
    panel: net.panels[tab.panel].name,
    target: net.panels[tab.target].name,
    target_side: tab.target_side,
    max_gap: tab.max_gap,
    min_overlap: tab.min_overlap,
    fit,
    misses,
  }
}

// The tests are written so that a NaN would miss.
fn judge(tab: Tab, fit: Fit) -> List<Miss> {
  var misses = List<Miss>()
  if fit.facing is not :correct { misses.push(:wrong_side) }
  if not (fit.gap <= tab.max_gap) { misses.push(:too_far) }
  if not (fit.overlap >= tab.min_overlap) { misses.push(:too_little_overlap) }
  misses
}

// How a tab faces its target, as far as their positions say.
fn measured_facing(net: Net, tab: Tab, over: Overlay) -> Facing {
  claim if result is :correct { faces_its_side(over, tab, net.thickness) }

  if is_past(-heights_of(net, tab, over).low, net.allowance()) { return :behind }

  is_glue_toward = over.pose.normal().z * tab.glue_side.sign * tab.target_side.sign < -edge_on
  if is_glue_toward { :correct } else { :turned_away }
}

// Settles the order of the layers wherever that's still open and matters to a tab. Each tab in turn
// has the others put out of its way, unless that does harm and the other order doesn't.
fn clear_the_way(
  net: Net,
  folded: Folded,
  edit layers: Layers,
  overlays: [Overlay],
  covers: [List<Cover>],
) {
  claim layers.follows(old layers)

  for candidates in covers {
    for layer in candidates {
      question = layer.is_in_the_way
      if layers.facts.value_of(question) is not none or layer.patch.is_sliver(precision) {
        continue
      }

      gives_way = does_harm(net, folded, layers, overlays, covers, question, false)
        and not does_harm(net, folded, layers, overlays, covers, question, true)
      layers.choose(net, folded, question, gives_way)
    }
  }
}

// Whether an answer would make a tangle, or leave a tab short that has enough overlap so far.
fn does_harm(
  net: Net,
  folded: Folded,
  layers: Layers,
  overlays: [Overlay],
  covers: [List<Cover>],
  question: Term,
  answer: Bool,
) -> Bool {
  facts = layers.supposing(net, folded, question, answer) else return true
  for i, tab in net.tabs {
    (before, after) = (in_the_way(covers[i], layers.facts), in_the_way(covers[i], facts))
    if after.size > before.size
        and overlap(net, tab, overlays[i], after)
          < tab.min_overlap
          <= overlap(net, tab, overlays[i], before) {
      return true
    }
  }

  false
}

fn in_the_way(candidates: [Cover], facts: Facts) -> List<Cover> {
  candidates.filter(layer => facts.value_of(layer.is_in_the_way) == true)
}

// The covers are those that are in the way.
fn measure(net: Net, tab: Tab, over: Overlay, facing: Facing, covers: [Cover]) -> Fit {
  claim result.facing == facing
  claim is_within_gap(over, result.gap, net.thickness)

  heights = heights_of(net, tab, over)
  widest = max(max(heights.high, -heights.low) - net.thickness, 0.0)
  gap = rounded_within(widest, 3, tab.max_gap)
  prove every corner in over.patch.corners() {
    not (over.height_at(corner).abs() - net.thickness > widest)
  }

  Fit {
    facing,
    gap,
    overlap: overlap(net, tab, over, covers),
    in_the_way: covers
      .filter(layer => rounded(share_of(net, tab, layer.patch), 4) > 0.0)
      .map(layer => net.panels[layer.panel].name),
  }
}

fn overlap(net: Net, tab: Tab, over: Overlay, covers: [Cover]) -> F64 {
  var glued = over.patch
  for layer in covers { glued = glued.without(layer.patch) }
  if glued.is_empty() { return 0.0 }

  // Its limit is a lower one, so both are negated.
  0.0 - rounded_within(-share_of(net, tab, glued), 4, -tab.min_overlap)
}

fn share_of(net: Net, tab: Tab, part: Patch) -> F64 {
  part.area() / net.panels[tab.panel].shape.patch.area()
}

// How far the tab's plane is out from the named side of the target's, where it's over the target.
// If it's nowhere over it, the whole tab is measured.
fn heights_of(net: Net, tab: Tab, over: Overlay) -> Span {
  claim every corner in over.patch.corners() {
    result.covers(
      if tab.target_side is :print { over.height_at(corner) } else { -over.height_at(corner) }
    )
  }

  heights = over.heights(over.patch) else {
    box = over.pose.box_around(net.panels[tab.panel].shape.outline)
    Span { low: box.low.z, high: box.high.z }
  }

  if tab.target_side is :print { heights } else { Span { low: -heights.high, high: -heights.low } }
}
