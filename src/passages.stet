// Finds the cuts that creases hide, which is the last of the three checks that cuts.stet describes.
// Where a crease is inside a board, no one face may come out on both sides of another. So this
// takes all that's inside a wall's board, whichever panels either of them is made of, and sees
// whether it joins the wall's two faces.
import ./border { Border }
import ./box_tree { BoxTree }
import ./cuts { Cut, CutList }
import ./design { Side }
import ./edge { Edge }
import ./fold { Folded, Spot }
import ./joint { Joint, open_edges }
import ./net { Net }
import ./patch { Patch, Point }
import ./slab { Slabs }
import ./tolerances { hair, is_past, precision }
import ./walls { Wall }

// Cells are joined if they're this near in the drawing, and a slit is widened by more than that.
const max_gap = 10.0 * hair
const kerf = 100.0 * hair

// A convex piece of a panel's drawing that's inside a slab, which is on one side of the panel
// `base` of the wall.
data Cell {
  panel: Int,
  base: Int,
  side: Side,
  patch: Patch,
  is_filler: Bool,  // A filler only joins other cells, and never comes out.
}

// Cells that are all in one piece, and the panels of theirs that come out of the wall's two faces,
// which may be the same one.
data Passage { cells: List<Cell>, ends: List<Int> }

// Leaves out a cut that repeats an earlier one, or one of the other checks'.
pub fn find(net: Net, folded: Folded, face_cuts: [Cut], layer_cuts: [Cut]) -> List<Cut> {
  var known = CutList(), found = List<Cut>()
  for cut in face_cuts + layer_cuts { known.add(cut) }

  joints = joint.of_each_panel(net, folded)
  for wall in walls.find(net, folded, joints) {
    for passage in passages_through(net, folded, joints, wall, known) {
      if passage.is_repeat(net, wall, known) { continue }

      cut = passage.cut(net, folded, wall)
      known.add(cut)
      found.push(cut)
    }
  }

  found
}

// Board that only catches the wall's rim doesn't pass through it, and pieces that only touch
// aren't joined. So the cells are trimmed at both kinds of open edge. That's slow, and is done only
// to the board that would pass through without it.
fn passages_through(
  net: Net,
  folded: Folded,
  joints: [List<Joint>],
  wall: Wall,
  known: CutList,
) -> List<Passage> {
  inner = joints_among(joints, wall.panels)
  slabs = Slabs(net, folded, wall.panels, inner)

  var rough = List<Cell>()
  for panel in wall.near {
    rough.append(cells(net, folded, slabs, panel, net.panels[panel].shape.patch, is_filler: false))
  }

  if ends_of(net, folded, slabs, rough) is none { return [] }

  for joint in joints_among(joints, rough.map(cell => cell.panel)) {
    rough.append(cells(net, folded, slabs, joint.panel, joint.filler(), is_filler: true))
  }

  suspects = passages_among(net, folded, slabs, rough)
    .filter(passage => not passage.is_repeat(net, wall, known))
    .flat_map(passage => passage.cells)
  if suspects.is_empty() { return [] }

  rims = wall.panels.flat_map(panel => {
    own = inner.filter(joint => joint.panel == panel)
    open_edges(net.panels[panel].shape, own).map(edge => Rim { panel, edge })
  })

  trimmed = parted_at_slits(net, joints, clear_of(net, folded, rims, suspects))
  passages_among(net, folded, slabs, trimmed)
}

fn joints_among(joints: [List<Joint>], panels: [Int]) -> List<Joint> {
  chosen = Set.of(panels)
  chosen.keys().flat_map(panel => joints[panel].filter(joint => chosen.has(joint.other)))
}

fn cells(
  net: Net,
  folded: Folded,
  slabs: Slabs,
  panel: Int,
  board: Patch,
  is_filler: Bool,
) -> List<Cell> {
  var found = List<Cell>()
  for number in slabs.tree.near(folded.poses[panel].box_around(board.corners())) {
    slab = slabs.all[number]
    pose = folded.poses[panel].seen_from(folded.poses[slab.panel])
    for patch in slab.parts_of(board, pose, net.allowance()) {
      found.push(Cell { panel, base: slab.panel, side: slab.side, patch, is_filler })
    }
  }

  found
}

// An edge of one of a wall's panels, where the wall ends.
data Rim { panel: Int, edge: Edge }

fn clear_of(net: Net, folded: Folded, rims: [Rim], cells: [Cell]) -> List<Cell> {
  width = net.allowance() + precision
  tree = BoxTree(rims.map(rim => folded.poses[rim.panel].box_around([rim.edge.from, rim.edge.to])))
  cells.flat_map(cell => {
    pose = folded.poses[cell.panel]
    var rest = cell.patch
    for number in tree.near_unsorted(pose.box_around(cell.patch.corners()).expand(2.0 * width)) {
      Rim { panel, edge } = rims[number]
      rest = edge.carve(rest, width, point => folded.poses[panel].locate(pose.place(point)))
    }

    cell.cut_down_to(rest)
  })
}

fn parted_at_slits(net: Net, joints: [List<Joint>], cells: [Cell]) -> List<Cell> {
  panels = Set.of(cells.map(cell => cell.panel)).keys()
  border = Border(panels.flat_map(panel => open_edges(net.panels[panel].shape, joints[panel])))
  cells.flat_map(cell => cell.cut_down_to(border.shave(cell.patch, kerf)))
}

fn Cell.cut_down_to(self, rest: Patch) -> List<Cell> {
  rest.convex_parts().map(patch => Cell { ..self, patch })
}

fn passages_among(net: Net, folded: Folded, slabs: Slabs, cells: [Cell]) -> List<Passage> {
  // Board gets from one side of a wall to the other only through the middle of one of its panels.
  groups = patch.touching_groups(
    cells.map(cell => cell.patch),
    max_gap,
    (a, b) => cells[a].side == cells[b].side or cells[a].base == cells[b].base,
  )

  groups.filter_map(group => {
    joined = group.map(number => cells[number])
    ends = try ends_of(net, folded, slabs, joined)
    Passage { cells: joined, ends }
  })
}

fn ends_of(net: Net, folded: Folded, slabs: Slabs, cells: [Cell]) -> List<Int>? {
  var ends = List<Int>()
  for side in Side.all {
    end = try cells.first_where(cell => cell.side == side and cell.comes_out(net, folded, slabs))
    ends.push_unique(end.panel)
  }

  ends.sorted()
}

// On the inside of a bend, board that's past one panel's face may still be inside another. That
// can be so at both ends of a cell's side, so its middle is tried too.
fn Cell.comes_out(self, net: Net, folded: Folded, slabs: Slabs) -> Bool {
  if @is_filler { return false }

  var outside = @spots(folded).filter(spot => is_past(spot.z * @side.sign, net.allowance()))
  if outside is [first, second, ..] { outside.push(first.mix(second, 0.5)) }
  outside.map(spot => folded.poses[@base].motion.transform_point(spot)).any(spot => {
    not slabs.hold(net, folded, spot) and slabs.is_on_side(net, folded, spot, @base, @side)
  })
}

// The cell's corners, as its base sees them.
fn Cell.spots(self, folded: Folded) -> List<Spot> {
  pose = folded.poses[@panel].seen_from(folded.poses[@base])
  @patch.corners().map(corner => pose.place(corner))
}

// How near the cell comes to the middle of the wall.
fn Cell.height(self, folded: Folded) -> F64 {
  @spots(folded).map(spot => spot.z.abs()).min() else panic("a cell has corners")
}

// A report can't name a wall of more than two panels, so it has the two whose middles cross.
fn Passage.cut(self, net: Net, folded: Folded, wall: Wall) -> Cut {
  if wall.panels.size <= 2 {
    return Cut(net, @ends, wall.panels, line_across(folded, @cells))
  }

  deepest =
    @cells.min_by(cell => (cell.is_filler, cell.height(folded))) else panic("a passage has cells")
  crossing = @cells.filter(cell => cell.panel == deepest.panel and cell.base == deepest.base)
  Cut(net, [deepest.panel], [deepest.base], line_across(folded, crossing))
}

// The line is in the wall's drawing.
fn line_across(folded: Folded, cells: [Cell]) -> Edge {
  points = cells.flat_map(cell => cell.spots(folded).map(spot => spot.xy()))
  from = farthest(points, points[0])
  Edge { from, to: farthest(points, from) }
}

fn farthest(points: [Point], from: Point) -> Point {
  points.max_by(point => (point - from).length()) else panic("a passage has corners")
}

fn Passage.is_repeat(self, net: Net, wall: Wall, known: CutList) -> Bool {
  known.has_between(net, Set.of(@cells.map(cell => cell.panel)).keys(), wall.panels)
}
