// Finds the panels that are in the way of a tab's glue.
import ./fold { Folded }
import ./layers { Layers }
import ./net { Net, Tab }
import ./overlay { Overlay, are_parallel }
import ./section { is_past }

// The panels that lie flat between a tab and its target, as overlays on the target. A panel that
// could just as well be outside the two isn't counted.
pub fn between(net: Net, folded: Folded, layers: Layers, tab: Tab, over: Overlay) -> List<Overlay> {
  reach = folded.poses[tab.target].box_around(over.patch.corners()).expand(net.slack())
  var covers = List<Overlay>()
  for panel in folded.panels_near(reach.union(folded.boxes[tab.panel])) {
    if panel == tab.panel or panel == tab.target { continue }
    if not are_parallel(folded, panel, tab.target) { continue }

    cover = Overlay(net, folded, panel, tab.target)
    common = cover.patch.intersection(over.patch)
    height = cover.heights(common)?.middle() else continue
    tab_height = over.heights(common)?.middle() else continue

    // Heights decide where they're far enough apart, and otherwise the creases may.
    is_over_target = is_clear(height * tab.target_side.sign, net.slack())
      else layers.must_be_on(folded, panel, tab.target, tab.target_side)
    is_under_tab = is_clear((tab_height - height) * tab.target_side.sign, net.slack())
      else layers.must_be_on(folded, panel, tab.panel, tab.glue_side)
    if is_over_target and is_under_tab { covers.push(cover) }
  }

  covers
}

// Whether a distance is positive, or none if it's too small to say.
fn is_clear(distance: F64, slack: F64) -> Bool? {
  if is_past(distance.abs(), slack) { distance > 0.0 } else { none }
}
