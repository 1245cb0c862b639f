// The library's entry: `check` folds a design, and reports where its panels are and what's wrong.
import json { Json }
import vectors { vec2 }
import ./cuts { Cut }
import ./design { Design, Position }
import ./faces
import ./fold { Folded, Pose, Spot }
import ./layers { Layers, Tangle }
import ./loops { OpenLoop }
import ./net { Net, Panel, Refusal }
import ./numbers { rounded }
import ./overlay { Overlay }
import ./passages
import ./sizing { Lengths }
import ./tabs { TabResult }

pub data Report {
  held: Text,
  panels: List<Placed>,
  size: Lengths,  // longest first, and the same whichever panel is held
  findings: Findings,
}

// These are worked out without knowing which panel is held.
pub data Findings {
  open_loops: List<OpenLoop>,
  cuts: List<Cut>,
  tangles: List<Tangle>,
  tabs: List<TabResult>,
  too_big: Bool,  // This is false if the design has no `max_size`.
}

pub type Triple = (F64, F64, F64)

// A panel in the finished shape, with its points in the order that they were drawn.
pub data Placed {
  name: Text,
  outline: List<Triple>,
  holes: List<List<Triple>>,
  print_faces: Triple,  // a direction, with a length of 1
}

pub Report is Json

// Whether one rigid motion takes every point that was drawn to where it's reported.
spec fn is_placed(placed: Placed, drawn: design.Panel, pose: Pose) -> Bool {
  placed.name == drawn.name
    and identical(placed.print_faces, triple(pose.normal()))
    and is_ring_placed(placed.outline, drawn.outline, pose)
    and placed.holes.size == drawn.holes.size
    and every i, hole in drawn.holes { is_ring_placed(placed.holes[i], hole, pose) }
}

spec fn is_ring_placed(ring: [Triple], drawn: [Position], pose: Pose) -> Bool {
  ring.size == drawn.size
    and every i, (x, y) in drawn { identical(ring[i], triple(pose.place(vec2(x, y)))) }
}

spec fn pose_when_held(poses: [Pose], panel: Int, held: Int) -> Pose {
  require 0 <= panel < poses.size, 0 <= held < poses.size

  if panel == held { Pose.flat() } else { poses[panel].seen_from(poses[held]) }
}

spec fn hidden_cuts(net: Net, folded: Folded) -> List<Cut> {
  passages.find(net, folded, faces.find(net, folded), Layers(net, folded).cuts.all)
}

spec fn measured(design: Design) -> Lengths fails Refusal {
  sizing.measure(Net(design), Folded(Net(design)))
}

// The held panel stays where it's drawn, at z = 0 with its print side up. By default it's the
// first.
pub fn check(design: Design, hold: Str? = none) -> Report fails Refusal {
  // Any panel of a good design can be held.
  claim if Net(design) returns _ {
    succeeds == (hold is none or design.panels.any(panel => panel.name == hold))
  }

  // The findings depend on the design alone, and not on which panel is held.
  claim if succeeds {
    identical(
      result.findings,
      inspect(
        Net(design),
        Folded(Net(design)),
        sizing.is_too_big(sizing.measure(Net(design), Folded(Net(design))), design.max_size),
      ),
    )
  }

  // The panel that's named is the one that's held, and the others are where the checks had them.
  claim if succeeds { result.held == (hold else design.panels[0].name) }
  claim if succeeds {
    result.panels.size == design.panels.size and any held, still in design.panels {
      still.name == result.held and every i, drawn in design.panels {
        is_placed(result.panels[i], drawn, pose_when_held(Folded(Net(design)).poses, i, held))
      }
    }
  }

  // A loop is reported just when some crease doesn't close.
  claim if succeeds {
    result.findings.open_loops.is_empty() == every crease in Net(design).creases {
      loops.closes(Net(design), Folded(Net(design)), crease)
    }
  }

  // Every two panels whose boxes meet are tried, and a cut between them is reported.
  claim if succeeds {
    every base, box in Folded(Net(design)).boxes {
      every other, other_box in Folded(Net(design)).boxes {
        if other > base
            and fold.do_meet(box, other_box)
            and faces.between(Net(design), Folded(Net(design)), base, other) is some(cut) {
          cut.is_in(result.findings.cuts)
        }
      }
    }
  }

  // The cuts at creases and the bad stacks are all reported, and no cut comes from anywhere else.
  claim if succeeds {
    every cut in hidden_cuts(Net(design), Folded(Net(design))) { cut.is_in(result.findings.cuts) }
  }

  claim if succeeds {
    every cut in Layers(Net(design), Folded(Net(design))).cuts.all {
      cut.is_in(result.findings.cuts)
    }
  }

  claim if succeeds {
    every tangle in Layers(Net(design), Folded(Net(design))).tangles {
      result.findings.tangles.has(tangle)
    }
  }

  claim if succeeds and Layers.add_tangle called { result.findings.tangles.size > 0 }
  claim if succeeds {
    every cut in result.findings.cuts {
      faces.is_face_cut(cut, Net(design), Folded(Net(design)).poses)
        or cut.is_in(Layers(Net(design), Folded(Net(design))).cuts.all)
        or cut.is_in(hidden_cuts(Net(design), Folded(Net(design))))
    }
  }

  // Each tab is judged by the limits that its designer gave, and one that passes is in place.
  claim if succeeds {
    result.findings.tabs.size == design.tabs.size and every i, tab in design.tabs {
      result.findings.tabs[i].panel == tab.panel
        and result.findings.tabs[i].target == tab.target
        and result.findings.tabs[i].is_judged_by(tab.target_side, tab.max_gap, tab.min_overlap)
    }
  }

  claim if succeeds {
    every i, tab in Net(design).tabs {
      if result.findings.tabs[i].misses.is_empty() {
        tabs.is_in_place(
          Overlay(Net(design), Folded(Net(design)), tab.panel, tab.target),
          tab,
          design.thickness,
        )
      }
    }
  }

  // The size doesn't depend on which panel is held, and the carton is judged by that size.
  claim if succeeds {
    identical(
      result.size,
      (
        rounded(measured(design).0, 3),
        rounded(measured(design).1, 3),
        rounded(measured(design).2, 3),
      ),
    )
  }

  claim if succeeds {
    result.findings.too_big == sizing.is_too_big(measured(design), design.max_size)
  }

  // A carton that can't be turned to go in the limit is too big, and one that can isn't.
  claim if succeeds and design.max_size is some(limits) {
    if result.findings.too_big {
      not sizing.goes_in(measured(design), limits)
    } else {
      sizing.goes_in_once_rounded(measured(design), limits)
    }
  }

  net = Net(design)
  held = if hold is some(name) { net.number_of(name) } else { 0 }
  folded = Folded(net)
  lengths = sizing.measure(net, folded)
  Report {
    held: net.panels[held].name,
    panels: place_all(net, folded, held),
    size: sizing.reported(lengths),
    findings: inspect(net, folded, too_big: sizing.is_too_big(lengths, design.max_size)),
  }
}

pub fn Findings.is_sound(self) -> Bool {
  claim result
    == (@open_loops.size + @cuts.size + @tangles.size + @tabs.count(tab => tab.misses.size > 0) == 0
      and not @too_big)

  @open_loops.is_empty()
    and @cuts.is_empty()
    and @tangles.is_empty()
    and @tabs.all(tab => tab.misses.is_empty())
    and not @too_big
}

fn inspect(net: Net, folded: Folded, too_big: Bool) -> Findings {
  // Nothing that's found is left out of the verdict.
  claim result.too_big == too_big
  claim result.open_loops.is_empty()
    == every crease in net.creases { loops.closes(net, folded, crease) }
  claim every base in 0..net.panels.size {
    every other in folded.panels_near(folded.boxes[base]) {
      if other > base and faces.between(net, folded, base, other) is some(cut) {
        cut.is_in(result.cuts)
      }
    }
  }

  claim every cut in Layers(net, folded).cuts.all { cut.is_in(result.cuts) }
  claim every cut in hidden_cuts(net, folded) { cut.is_in(result.cuts) }
  claim every tangle in Layers(net, folded).tangles { result.tangles.has(tangle) }
  claim if Layers.add_tangle called { result.tangles.size > 0 }
  claim every cut in result.cuts {
    faces.is_face_cut(cut, net, folded.poses)
      or cut.is_in(Layers(net, folded).cuts.all)
      or cut.is_in(hidden_cuts(net, folded))
  }

  claim result.tabs.size == net.tabs.size
  claim every i, tab in net.tabs {
    result.tabs[i].panel == net.panels[tab.panel].name
      and result.tabs[i].target == net.panels[tab.target].name
      and result.tabs[i].is_judged_by(tab.target_side, tab.max_gap, tab.min_overlap)
  }

  claim every i, tab in net.tabs {
    if result.tabs[i].misses.is_empty() {
      tabs.is_in_place(Overlay(net, folded, tab.panel, tab.target), tab, net.thickness)
    }
  }

  var layers = Layers(net, folded)
  face_cuts = faces.find(net, folded)
  hidden = passages.find(net, folded, face_cuts, layers.cuts.all)
  tab_results = tabs.check_all(net, folded, edit layers)
  Findings {
    open_loops: loops.find(net, folded),
    cuts: face_cuts + layers.cuts.all + hidden,
    tangles: layers.tangles,
    tabs: tab_results,
    too_big,
  }
}

fn place_all(net: Net, folded: Folded, held: Int) -> List<Placed> {
  proved require 0 <= held < net.panels.size, folded.poses.size == net.panels.size
  claim result.size == net.panels.size
  claim every i, panel in net.panels {
    every drawn: design.Panel {
      if panel.is_from(drawn) {
        is_placed(result[i], drawn, pose_when_held(folded.poses, i, held))
      }
    }
  }

  List.filled_by(net.panels.size, number => {
    pose = if number == held {
      Pose.flat()
    } else {
      folded.poses[number].seen_from(folded.poses[held])
    }

    place(net.panels[number], pose)
  })
}

fn place(panel: Panel, pose: Pose) -> Placed {
  claim every drawn: design.Panel {
    if panel.is_from(drawn) { is_placed(result, drawn, pose) }
  }

  Placed {
    name: panel.name,
    outline: panel.shape.outline.map(point => triple(pose.place(point))),
    holes: panel.shape.holes.map(hole => hole.map(point => triple(pose.place(point)))),
    print_faces: triple(pose.normal()),
  }
}

fn triple(spot: Spot) -> Triple { (rounded(spot.x, 6), rounded(spot.y, 6), rounded(spot.z, 6)) }
