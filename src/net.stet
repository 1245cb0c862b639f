// A design that's known to make sense: its panels can be cut from one sheet, and its creases lie on
// their edges and join them all. Panels are known by their position in the design.
import graph
import json
import vectors { vec2 }
import ./box_tree { BoxTree }
import ./design { Design, Direction, Position, Side }
import ./edge { Edge }
import ./patch { Point, flat_box }
import ./picking { common_axis, straight_groups }
import ./shape { Shape }
import ./tolerances { allowance_for, precision }

// Rounding to two decimals can put a corner this far off the line between two others.
const max_rounding_kink = precision * 2.0.sqrt()

pub type Net {
  pub readonly thickness: F64,
  pub readonly angle_tolerance: F64,
  pub readonly panels: List<Panel>,
  pub readonly creases: List<Crease>,
  pub readonly tabs: List<Tab>,
}
  claim @panels.size > 0
  claim every crease in @creases { are_two_panels(crease.first, crease.second, @panels.size) }
  claim every tab in @tabs { are_two_panels(tab.panel, tab.target, @panels.size) }

spec fn are_two_panels(a: Int, b: Int, count: Int) -> Bool {
  0 <= a < count and 0 <= b < count and a != b
}

pub data Panel { name: Text, shape: Shape }

pub data Crease {
  first: Int,
  second: Int,
  angle: F64,
  direction: Direction,
  axis: Edge,             // The first panel is on its left.
  stretches: List<Edge>,  // These are where the panels join, since a slot may interrupt a crease.
}

// The angle in degrees, which are positive for a valley.
pub fn Crease.turn(self) -> F64 {
  if @direction is :valley { @angle } else { -@angle }
}

pub data Tab {
  panel: Int,
  glue_side: Side,
  target: Int,
  target_side: Side,
  max_gap: F64,
  min_overlap: F64,
}

// Why a design makes no sense, and the part of it that's at fault.
pub data Refusal { subject: Text, mistake: Mistake }

// A `tangled` outline crosses itself in the flat net. That has nothing to do with a `Tangle`, which
// is a fault in the order of folded layers.
pub table Mistake | message: Str {
  no_panels       | "has no panels"
  repeated_name   | "is defined twice"
  unknown_name    | "is named, but isn't defined"
  no_area         | "has an outline or a hole with no area"
  tangled         | "has edges that cross, or a hole that isn't inside it"
  in_pieces       | "is in more than one piece"
  overlapping     | "overlap in the flat net"
  same_panel      | "joins a panel to itself"
  no_shared_edge  | "isn't on an edge that both panels have"
  several_edges   | "could be on several edges, so it needs a line that picks one"
  disconnected    | "aren't joined by creases"

  // These are only for a dieline.
  no_label        | "has no label, which is a TEXT on the layer \"names\""
  on_line         | "is on a line"
  not_enclosed    | "is in no enclosed region"
  same_region     | "are in the same region"
  crowded         | "are too crowded to tell where they meet"
  along_cut       | "runs along a cut"
  not_between     | "doesn't have two different panels on its sides"
  changes_sides   | "has the same panel on its left in one place and on its right in another"
  not_drawn       | "is in the design, but matches none that's drawn"
}

pub Refusal is Shown {
  fn text(self) -> Text { "{@subject} {@mistake.message}" }
}

pub spec fn Panel.is_from(self, drawn: design.Panel) -> Bool {
  @name == drawn.name
    and is_ring_from(@shape.outline, drawn.outline)
    and @shape.holes.size == drawn.holes.size
    and every i, hole in drawn.holes { is_ring_from(@shape.holes[i], hole) }
}

pub spec fn is_ring_from(ring: [Point], drawn: [Position]) -> Bool {
  ring.size == drawn.size
    and every i, (x, y) in drawn { identical(ring[i].x, x) and identical(ring[i].y, y) }
}

pub spec fn Crease.is_from(self, drawn: design.Crease, panels: [Panel]) -> Bool {
  panels.get(@first)?.name == drawn.between.0
    and panels.get(@second)?.name == drawn.between.1
    and identical(@angle, drawn.angle)
    and @direction == drawn.direction
}

pub spec fn Tab.is_from(self, drawn: design.Tab, panels: [Panel]) -> Bool {
  panels.get(@panel)?.name == drawn.panel
    and panels.get(@target)?.name == drawn.target
    and @glue_side == drawn.glue_side
    and @target_side == drawn.target_side
    and identical(@max_gap, drawn.max_gap)
    and identical(@min_overlap, drawn.min_overlap)
}

pub fn Net.new(design: Design) -> Net fails Refusal {
  // Nothing in the design is dropped, changed or matched with the wrong panel.
  claim if succeeds {
    identical(result.thickness, design.thickness)
      and identical(result.angle_tolerance, design.angle_tolerance)
  }

  claim if succeeds {
    result.panels.size == design.panels.size
      and every i, drawn in design.panels { result.panels[i].is_from(drawn) }
  }

  claim if succeeds {
    result.creases.size == design.creases.size
      and every i, drawn in design.creases { result.creases[i].is_from(drawn, result.panels) }
  }

  claim if succeeds {
    result.tabs.size == design.tabs.size
      and every i, drawn in design.tabs { result.tabs[i].is_from(drawn, result.panels) }
  }

  // A name means one panel.
  claim if succeeds {
    every i, panel in design.panels {
      every j in 0..i { design.panels[j].name != panel.name }
    }
  }

  if design.panels.is_empty() { fail Refusal { subject: "the net", mistake: :no_panels } }

  var panels = List<Panel>(), numbers = Map<Text, Int>()
  for at, panel in design.panels {
    invariant panels.size == at
    invariant every i in 0..at { panels[i].is_from(design.panels[i]) }
    invariant every i in 0..at { numbers.get(panels[i].name) == i }
    invariant every name, number in numbers { 0 <= number < at and panels[number].name == name }

    if numbers.has(panel.name) { fail panel_refusal(panel.name, :repeated_name) }
    numbers[panel.name] = panels.size
    panels.push(Panel { name: panel.name, shape: shape_of(panel) })
  }

  var creases = List<Crease>()
  for at, crease in design.creases {
    invariant creases.size == at

    creases.push(locate(crease, panels, numbers))
  }

  var tabs = List<Tab>()
  for at, tab in design.tabs {
    invariant tabs.size == at
    invariant every i in 0..at { tabs[i].is_from(design.tabs[i], panels) }

    tabs.push(resolve(tab, numbers))
  }

  refuse_overlaps(panels)
  refuse_loose_panels(panels, creases)
  Net {
    thickness: design.thickness,
    angle_tolerance: design.angle_tolerance,
    panels,
    creases,
    tabs,
  }
}

pub fn Net.allowance(self) -> F64 { allowance_for(@thickness) }

pub fn Net.number_of(self, name: Str) -> Int fails Refusal {
  @panels.find_where(panel => panel.name == name) else fail panel_refusal(name, :unknown_name)
}

pub fn point(position: Position) -> Point { vec2(position.0, position.1) }

pub fn edge_of(ends: (Position, Position)) -> Edge {
  Edge { from: point(ends.0), to: point(ends.1) }
}

fn shape_of(panel: design.Panel) -> Shape fails Refusal {
  claim if succeeds { Panel { name: panel.name, shape: result }.is_from(panel) }

  holes = panel.holes.map(hole => hole.map(point))
  Shape(panel.outline.map(point), holes, precision, panel.is_traced) catch flaw {
    fail panel_refusal(panel.name, match flaw {
      :no_area => :no_area
      :self_crossing => :tangled
      :in_pieces => :in_pieces
    })
  }
}

fn look_up(name: Str, numbers: Map<Text, Int>) -> Int fails Refusal {
  numbers.get(name) else fail panel_refusal(name, :unknown_name)
}

fn resolve(tab: design.Tab, numbers: Map<Text, Int>) -> Tab fails Refusal {
  (panel, target) = (look_up(tab.panel, numbers), look_up(tab.target, numbers))
  if panel == target {
    fail Refusal { subject: "tab {json.quote(tab.panel)}", mistake: :same_panel }
  }

  Tab {
    panel,
    glue_side: tab.glue_side,
    target,
    target_side: tab.target_side,
    max_gap: tab.max_gap,
    min_overlap: tab.min_overlap,
  }
}

// Finds where a crease runs.
fn locate(crease: design.Crease, panels: [Panel], numbers: Map<Text, Int>) -> Crease fails Refusal {
  claim if succeeds {
    numbers.get(crease.between.0) == result.first
      and numbers.get(crease.between.1) == result.second
      and result.first != result.second
      and identical(result.angle, crease.angle)
      and result.direction == crease.direction
  }

  first = look_up(crease.between.0, numbers)
  second = look_up(crease.between.1, numbers)
  subject = "the crease between {json.quote(crease.between.0)} and {json.quote(crease.between.1)}"
  if first == second { fail Refusal { subject, mistake: :same_panel } }

  var stretches = joins(crease, panels[first].shape, panels[second].shape)
  if stretches.is_empty() { fail Refusal { subject, mistake: :no_shared_edge } }

  // Taking a kink for a corner would leave out a part of the crease, and any cut that's there.
  straightness = if crease.line is none { precision } else { max_rounding_kink }
  if crease.line is some(line) {
    edges = straight_groups(stretches, straightness)
    match picking.picked(edges, edge_of(line), precision) {
      [] => fail Refusal { subject, mistake: :no_shared_edge }
      [number] => stretches.retain(stretch => edges[number].has(stretch))
      else => fail Refusal { subject, mistake: :several_edges }
    }
  }

  axis = common_axis(stretches, straightness) else fail Refusal { subject, mistake: :several_edges }
  Crease { first, second, angle: crease.angle, direction: crease.direction, axis, stretches }
}

// Where a crease may join two shapes. That's nowhere if it gives a stretch that isn't on both.
fn joins(crease: design.Crease, first: Shape, second: Shape) -> List<Edge> {
  if crease.stretches.is_empty() { return first.shared_edges(second, precision) }

  given = crease.stretches.map(edge_of)
  are_shared = given.all(stretch => {
    first.borders(stretch, precision) and second.borders(stretch.reversed(), precision)
  })

  if are_shared { given } else { [] }
}

fn refuse_overlaps(panels: [Panel]) fails Refusal {
  boxes = panels.map(panel => flat_box(panel.shape.outline))
  tree = BoxTree(boxes)
  for number, panel in panels {
    for other in tree.near_after(boxes[number], number) {
      // Edges that are meant to be the same may leave a sliver, all the way around at worst.
      common = panel.shape.patch.intersection(panels[other].shape.patch)
      if not common.is_sliver(precision) { fail pair_refusal(panel, panels[other], :overlapping) }
    }
  }
}

fn refuse_loose_panels(panels: [Panel], creases: [Crease]) fails Refusal {
  var neighbors = List.filled(panels.size, List<Int>())
  for crease in creases {
    neighbors[crease.first].push(crease.second)
    neighbors[crease.second].push(crease.first)
  }

  // allow(slow-guard): the list that it checks has one item.
  is_joined = graph.Graph.of_lists(neighbors).reached([0])
  if is_joined.find(false) is some(loose) {
    fail pair_refusal(panels[0], panels[loose], :disconnected)
  }
}

fn panel_refusal(name: Str, mistake: Mistake) -> Refusal {
  Refusal { subject: "panel {json.quote(name)}", mistake }
}

fn pair_refusal(a: Panel, b: Panel, mistake: Mistake) -> Refusal {
  Refusal { subject: "panels {json.quote(a.name)} and {json.quote(b.name)}", mistake }
}
