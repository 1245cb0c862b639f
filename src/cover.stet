// Finds the panels that are in the way of a tab's glue.
import ./fold { Folded }
import ./layers { Layers }
import ./net { Net, Tab }
import ./overlay { Overlay }
import ./patch { Patch, Point }
import ./section { is_past }

// The parts of panels that lie between a tab and its target, as overlays on the target. A panel
// that could just as well be outside the two isn't counted.
pub fn between(net: Net, folded: Folded, layers: Layers, tab: Tab, over: Overlay) -> List<Overlay> {
  reach = folded.poses[tab.target].box_around(over.patch.corners()).expand(net.slack())
  folded.panels_near(reach.union(folded.boxes[tab.panel])).filter_map(panel => {
    if panel == tab.panel or panel == tab.target { return none }

    // Heights decide where they're far enough apart, and otherwise the creases may.
    cover = Overlay(net, folded, panel, tab.target)
    var patch = cover.patch.intersection(over.patch)
    sign = tab.target_side.sign
    if clear_part(patch, net.slack(), point => cover.height_at(point) * sign) is some(part) {
      patch = part
    } else if not layers.must_be_on(folded, panel, tab.target, tab.target_side) {
      return none
    }

    if clear_part(
      patch,
      net.slack(),
      point => (over.height_at(point) - cover.height_at(point)) * sign,
    ) is some(part) {
      patch = part
    } else if not layers.must_be_on(folded, panel, tab.panel, tab.glue_side) {
      return none
    }

    if patch.is_empty() { none } else { Overlay { ..cover, patch } }
  })
}

// The part of a patch where a distance is positive, or none if it's too small to say anywhere.
// Board stays on the side that it's clear on, unless it comes out of the other too.
fn clear_part(patch: Patch, slack: F64, distance: fn(Point) -> F64) -> Patch? {
  is_ahead = patch.corners().any(corner => is_past(distance(corner), slack))
  is_behind = patch.corners().any(corner => is_past(-distance(corner), slack))
  match (is_ahead, is_behind) {
    (false, false) => none
    (true, false) => patch
    (false, true) => Patch.new()
    (true, true) => patch.part_where(distance)
  }
}
