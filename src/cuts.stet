// A cut is a place where board comes out of the far side of other board. Three checks look for
// them, since each finds some that the others can't. A report lists their cuts in this order:
//
// 1. `faces.find` tries each pair of panels, to see if one goes right through the other. It misses
//    board that's creased just where it goes through, since no one panel is then on both sides.
// 2. `Layers.new` tries each seam that lies on a panel or on another seam, to see if the seam's two
//    panels have to be on opposite sides of that. Only this check knows the order of panels that
//    lie flat together, so only it sees a hem that turns into the panel below it. But it takes a
//    seam at a time, so it misses a cut where creases meet, cross at a slant or are many and close.
// 3. `passages.find` follows board from one face of a wall to the other, across any number of
//    creases in either. It goes by positions alone, so it can't tell which flat layer is on top.
//    It also names a place least exactly, so it adds only the cuts that the others missed.
//
// They share these words:
//
// - A base is the one panel that another is measured against, in a space where it lies as drawn.
// - A wall is a group of one or more joined panels, taken as one board with two faces (walls.stet).
// - A joint is one unbroken stretch of a crease that isn't in an open loop (joint.stet).
// - A seam is a joint, or several that are so close together that they act as one (seam.stet).
// - A panel is flush with a base if all of it that's over the base is within the allowance.
import ./edge { Edge }
import ./net { Net }
import ./numbers { rounded }

// Each list has one panel, or the two panels of a crease. The ends of the cut are given where they
// are in the flat drawing of `through`. If they cross in several places, this is one.
pub data Cut { panels: List<Text>, through: List<Text>, from: (F64, F64), to: (F64, F64) }

pub fn Cut.new(net: Net, panels: [Int], through: [Int], place: Edge) -> Cut {
  Cut {
    panels: panels.map(number => net.panels[number].name),
    through: through.map(number => net.panels[number].name),
    from: (rounded(place.from.x, 3), rounded(place.from.y, 3)),
    to: (rounded(place.to.x, 3), rounded(place.to.y, 3)),
  }
}

pub spec fn Cut.is_in(self, cuts: [Cut]) -> Bool {
  any cut in cuts { identical(cut, self) }
}

// The cuts that have been found so far, which a check asks before it adds one that may be a repeat.
pub type CutList {
  pub readonly all: List<Cut>,
  pairs: Set<(Text, Text)>,  // the panels that some cut has on its two sides, both ways around
}
  claim @pairs.is_empty() or @all.size > 0

pub fn CutList.new() -> CutList { CutList { all: [], pairs: Set() } }

pub fn CutList.add(edit self, take cut: Cut) {
  for panel in cut.panels {
    for other in cut.through { @pairs.extend([(panel, other), (other, panel)]) }
  }

  @all.push(cut)
}

// Whether a cut between these two groups of panels would be a repeat. It would if there's one
// already that has a panel of each group on its two sides.
pub fn CutList.has_between(self, net: Net, panels: [Int], others: [Int]) -> Bool {
  panels.any(panel => {
    others.any(other => @pairs.has((net.panels[panel].name, net.panels[other].name)))
  })
}
