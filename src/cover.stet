// Finds the panels that are, or could be, in the way of a tab's glue.
import ./fold { Folded }
import ./layers
import ./net { Net, Tab }
import ./overlay { Overlay }
import ./parity { Term }
import ./patch { Patch, Point }
import ./tolerances { is_past }

// A part of a panel, as its shadow on the target. Where panels lie flat together, whether it's
// between the tab and the target depends on the order of the layers.
pub data Cover { panel: Int, patch: Patch, is_in_the_way: Term }

pub fn candidates(net: Net, folded: Folded, tab: Tab, over: Overlay) -> List<Cover> {
  reach = folded.poses[tab.target].box_around(over.patch.corners()).expand(net.allowance())
  folded.panels_near(reach.union(folded.boxes[tab.panel])).filter_map(panel => {
    if panel == tab.panel or panel == tab.target { return none }

    other = Overlay(net, folded, panel, tab.target)
    var patch = other.patch.intersection(over.patch)
    sign = tab.target_side.sign
    is_over_target = keep_ahead(edit patch, net.allowance(), point => other.height_at(point) * sign)
      else layers.is_on(folded, panel, tab.target, tab.target_side)
    is_under_tab = keep_ahead(
      edit patch,
      net.allowance(),
      point => (over.height_at(point) - other.height_at(point)) * sign,
    ) else layers.is_on(folded, panel, tab.panel, tab.glue_side)
    if patch.is_empty() { return none }

    // At least one of the two is so, since the tab is over its target.
    Cover {
      panel,
      patch,
      is_in_the_way: is_over_target.differs_from(is_under_tab).flipped_if(true),
    }
  })
}

// Keeps the part of a patch where a distance is positive, and returns that it is. If the distance
// is too small to say anywhere, this returns none. Board stays on the side that it's clear on,
// unless it comes out of the other too.
fn keep_ahead(edit patch: Patch, allowance: F64, distance: fn(Point) -> F64) -> Term? {
  is_ahead = patch.corners().any(corner => is_past(distance(corner), allowance))
  is_behind = patch.corners().any(corner => is_past(-distance(corner), allowance))
  if is_behind {
    patch = if is_ahead { patch.part_where(distance) } else { Patch.new() }
  }

  if is_ahead or is_behind { Term.known(true) } else { none }
}
