// Measures each glue tab against its target, and decides whether it sticks.
import ./cover
import ./design { Side }
import ./fold { Folded }
import ./layers { Layers }
import ./net { Net, Tab }
import ./numbers { rounded }
import ./overlay { Overlay }
import ./section { Span, is_past }

// A tab is edge on to its target if the cosine of their angle is this small.
const edge_on = 1e-9

pub data TabResult {
  panel: Text,
  target: Text,
  target_side: Side,
  max_gap: F64,
  min_overlap: F64,
  fit: Fit,
  misses: List<Miss>,  // The tab passes if there are none.
}

pub data Fit {
  facing: Facing,
  gap: F64,  // between the two boards' faces, where it's widest
  overlap: F64,  // the share of the tab's area that's over the target, with nothing between
  in_the_way: List<Text> = [],  // the panels that are between
}

// A tab that's `behind` is on the target's other side. One that's `turned_away` has its glue facing
// the wrong way for the side that was named.
pub type Facing = correct | behind | turned_away

pub type Miss = wrong_side | too_far | too_little_overlap

spec fn sticks(tab: Tab, fit: Fit) -> Bool {
  fit.facing is :correct and fit.gap <= tab.max_gap and fit.overlap >= tab.min_overlap
}

// A tab that lies in its target's plane is taken to be on the side that it names, if the creases
// and the tabs before it allow that. So this adds to what the layers know.
pub fn check_all(net: Net, folded: Folded, edit layers: Layers) -> List<TabResult> {
  claim result.size == net.tabs.size
  claim every i, tab in net.tabs { result[i].misses.is_empty() == sticks(tab, result[i].fit) }

  overlays = net.tabs.map(tab => Overlay(net, folded, tab.panel, tab.target))
  var facings = List<Facing>()
  for i, tab in net.tabs {
    facings.push(stick(net, folded, edit layers, tab, overlays[i]))
  }

  layers.settle(net, folded)
  stack_in_order(net, folded, edit layers, overlays, facings)

  var results = List<TabResult>()
  for i, tab in net.tabs {
    results.push(result_for(net, tab, measure(net, folded, layers, tab, overlays[i], facings[i])))
  }

  results
}

fn result_for(net: Net, tab: Tab, take fit: Fit) -> TabResult {
  misses = judge(tab, fit)
  TabResult {
    panel: net.panels[tab.panel].name,
    target: net.panels[tab.target].name,
    target_side: tab.target_side,
    max_gap: tab.max_gap,
    min_overlap: tab.min_overlap,
    fit,
    misses,
  }
}

// The tests are written so that a NaN would miss.
fn judge(tab: Tab, fit: Fit) -> List<Miss> {
  claim result.is_empty() == sticks(tab, fit)

  var misses = List<Miss>()
  if fit.facing is not :correct { misses.push(:wrong_side) }
  if not (fit.gap <= tab.max_gap) { misses.push(:too_far) }
  if not (fit.overlap >= tab.min_overlap) { misses.push(:too_little_overlap) }
  misses
}

// Tries to put a tab on the side that it names.
fn stick(net: Net, folded: Folded, edit layers: Layers, tab: Tab, over: Overlay) -> Facing {
  heights = heights_of(net, tab, over)
  if is_past(-heights.low, net.slack()) { return :behind }

  is_glue_toward = over.pose.normal().z * tab.glue_side.sign * tab.target_side.sign < -edge_on
  if not is_glue_toward { return :turned_away }

  is_flush = heights.is_within(net.slack()) and not over.patch.is_empty()
  if is_flush and not layers.glue(folded, tab) { :behind } else { :correct }
}

// Two tabs can't both have the same spot. If nothing else says which gets it, the earlier one does.
fn stack_in_order(
  net: Net,
  folded: Folded,
  edit layers: Layers,
  overlays: [Overlay],
  facings: [Facing],
) {
  for i, tab in net.tabs {
    for j, earlier in net.tabs[..i] {
      if earlier.target != tab.target or earlier.target_side != tab.target_side { continue }
      if facings[i] is not :correct or facings[j] is not :correct { continue }
      if overlays[i].patch.intersection(overlays[j].patch).is_empty() { continue }
      layers.choose(net, folded, earlier.panel, tab.panel, tab.glue_side)
    }
  }
}

fn measure(
  net: Net,
  folded: Folded,
  layers: Layers,
  tab: Tab,
  over: Overlay,
  facing: Facing,
) -> Fit {
  covers = if facing is :correct {
    cover.between(net, folded, layers, tab, over)
  } else {
    List<Overlay>()
  }

  var glued = over.patch
  for layer in covers { glued = glued.without(layer.patch) }

  heights = heights_of(net, tab, over)
  Fit {
    facing,
    gap: rounded(max(max(heights.high, -heights.low) - net.thickness, 0.0), 3),
    overlap: rounded(glued.area() / net.panels[tab.panel].shape.patch.area(), 4),
    in_the_way: covers.map(layer => net.panels[layer.panel].name),
  }
}

// How far the tab's plane is out from the named side of the target's, where it's over the target.
// If it's nowhere over it, the whole tab is measured.
fn heights_of(net: Net, tab: Tab, over: Overlay) -> Span {
  heights = over.heights(over.patch) else {
    box = over.pose.box_around(net.panels[tab.panel].shape.outline)
    Span { low: box.low.z, high: box.high.z }
  }

  heights.scaled(tab.target_side.sign)
}
