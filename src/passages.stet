// Finds the cuts that creases hide. Where a crease is inside a board, no one face may come out on
// both sides of another. So this takes all that's inside a wall's board, whichever panels it's made
// of, and sees whether it joins the wall's two faces. A wall is one panel, or the two of a crease.
import graph { UnionFind }
import vectors { Vec3, vec2, vec3 }
import extra/space { Bounds }
import extra/space/bvh
import extra/space/shapes
import ./cuts { Cut }
import ./design { Side }
import ./fold { Folded, Spot }
import ./loops
import ./net { Net, precision }
import ./patch { Patch, Point, hair }
import ./seam { max_slope }
import ./section { is_past }
import ./shape { Edge, Shape, box_around }

type Wall = panel(Int) | bend(Bend)

// One stretch of a crease, which has the first panel on its left.
data Bend { first: Int, second: Int, turn: F64, stretch: Edge }

// One panel's share of a wall: what's over its patch, and on the `inward` side of the miter where
// it meets the other panel. This is all in a space where the panel lies as it's drawn.
data Slab {
  panel: Int,
  patch: Patch,
  joint: List<Edge> = [],  // where the other panel is, with that on the left
  pivot: Spot = vec3(0.0, 0.0, 0.0),
  inward: Spot = vec3(0.0, 0.0, 0.0),
}

// A convex piece of a panel that's inside a slab. Its corners are given in the panel's drawing, and
// as the slab sees them.
data Cell { panel: Int, corners: List<Point>, spots: List<Spot> }

// Cells that are all in one piece, and reach both faces of a wall.
data Passage { cells: List<Cell> }

// Leaves out a cut if one of the other checks' cuts names a panel on each side of it.
pub fn find(net: Net, folded: Folded, face_cuts: [Cut], layer_cuts: [Cut]) -> List<Cut> {
  var walls = List.filled_by(net.panels.size, panel => Wall.panel(panel))
  var joints = List.filled(net.panels.size, List<Edge>())
  for crease in net.creases.filter(crease => loops.is_met(net, folded, crease)) {
    for stretch in crease.stretches {
      walls.push(:bend(Bend {
        first: crease.first,
        second: crease.second,
        turn: crease.turn(),
        stretch,
      }))

      joints[crease.first].push(stretch.reversed())
      joints[crease.second].push(stretch)
    }
  }

  var named = Named { pairs: Set() }, found = List<Cut>()
  for cut in face_cuts + layer_cuts { named.add(cut) }

  for wall in walls {
    for passage in wall.passages(net, folded, joints, named) {
      if named.has(net, passage, wall) { continue }

      cut = Cut(net, passage.ends(net), wall.panels(), passage.place())
      named.add(cut)
      found.push(cut)
    }
  }

  found
}

// Board that only catches the wall's edge doesn't pass through it, and pieces that only touch
// aren't joined. So both have their open edges trimmed off. That's slow, and is done only around
// the board that would pass through without it.
fn Wall.passages(
  self,
  net: Net,
  folded: Folded,
  joints: [List<Edge>],
  named: Named,
) -> List<Passage> {
  own = @panels()
  near = folded.panels_near(@box(net, folded)).filter(panel => not own.has(panel))
  if near.is_empty() { return [] }

  var slabs = @slabs(net)
  rough = near.flat_map(panel => cells(net, folded, slabs, panel, net.panels[panel].shape.patch))
  suspects = passages_among(net, rough)
    .filter(passage => not named.has(net, passage, self))
    .flat_map(passage => passage.cells)
  if suspects.is_empty() { return [] }

  // A crease is the wall's edge too, if the panel beyond it soon ends. That panel may turn aside,
  // and so can need twice the length to come out of the other's board.
  width = (net.slack() + precision) * if self is :panel(_) { 1.0 } else { 2.0 }
  edges = slabs.flat_map(slab => open_edges(net.panels[slab.panel].shape, slab.joint))
  spots = suspects.flat_map(cell => cell.spots.map(spot => spot.xy()))
  for edit slab in slabs { slab.patch = trimmed(slab.patch, spots, edges, width) }

  var inside = List<Cell>()
  for panel, group in suspects.group_by(cell => cell.panel) {
    shape = net.panels[panel].shape
    corners = group.flat_map(cell => cell.corners)
    patch = trimmed(shape.patch, corners, open_edges(shape, joints[panel]), 2.0 * precision)
    inside.append(cells(net, folded, slabs, panel, patch))
  }

  passages_among(net, inside)
}

fn Wall.panels(self) -> List<Int> {
  match self {
    :panel(panel) => [panel]
    :bend(bend) => [bend.first, bend.second]
  }
}

fn Wall.box(self, net: Net, folded: Folded) -> Bounds<F64> {
  match self {
    :panel(panel) => folded.boxes[panel]
    :bend(bend) => seam.box_around(net, folded, bend.first, bend.stretch)
  }
}

fn Wall.slabs(self, net: Net) -> List<Slab> {
  match self {
    :panel(panel) => [Slab { panel, patch: net.panels[panel].shape.patch }]
    :bend(Bend { first, second, turn, stretch }) => [
      mitered(net, first, stretch, turn),
      mitered(net, second, stretch.reversed(), turn),
    ]
  }
}

// The slab of the panel that's on the left of a crease. Outside the bend, the miter is past the
// crease, so the patch is carried on to meet it.
fn mitered(net: Net, panel: Int, stretch: Edge, turn: F64) -> Slab {
  (cos, sin) = ((turn / 2.0).to_radians().cos(), (turn / 2.0).to_radians().sin())
  left = stretch.heading().perpendicular()
  var patch = net.panels[panel].shape.patch
  if stretch.length() > 2.0 * net.slack() {
    middle = stretch.part(net.slack(), stretch.length() - net.slack())
    corner = middle.band(left: precision, right: net.slack() / max(cos, max_slope))
    patch = patch.union(corner)
  }

  Slab {
    panel,
    patch,
    joint: [stretch.reversed()],
    pivot: Vec3.of(stretch.from, 0.0),
    inward: Vec3.of(left * cos, -sin),
  }
}

fn open_edges(shape: Shape, joints: [Edge]) -> List<Edge> {
  shape.edges.flat_map(edge => edge.without(joints, precision)).filter(edge => edge.length() > hair)
}

// The part of a patch that's in the box around some points, less what's within `width` of an edge.
fn trimmed(patch: Patch, around: [Point], edges: [Edge], width: F64) -> Patch {
  box = box_around(around).expand(precision)
  (low, high) = (box.low.xy(), box.high.xy())
  var rest = patch.intersection(Patch.of([low, vec2(high.x, low.y), high, vec2(low.x, high.y)]))
  for edge in edges.filter(edge => edge.box().expand(2.0 * width).intersects(box)) {
    rest = rest.without(edge.part(-width, edge.length() + width).band(left: width, right: width))
  }

  rest
}

// The parts of a panel's patch that are in the slabs, or just past their faces.
fn cells(net: Net, folded: Folded, slabs: [Slab], panel: Int, patch: Patch) -> List<Cell> {
  reach = net.slack() + 2.0 * hair
  slabs.flat_map(slab => {
    pose = folded.poses[panel].seen_from(folded.poses[slab.panel])
    patch
      .part_where(point => reach - pose.place(point).z)
      .part_where(point => reach + pose.place(point).z)
      .part_where(point => slab.inward.dot(pose.place(point) - slab.pivot) + hair)
      .parts_over(slab.patch, point => pose.place(point).xy())
      .map(corners => Cell { panel, corners, spots: corners.map(corner => pose.place(corner)) })
  })
}

fn passages_among(net: Net, cells: [Cell]) -> List<Passage> {
  if not joins_faces(net, cells) { return [] }

  // A crease's two panels may be drawn a little apart.
  gap = precision + hair
  boxes = cells.map(cell => box_around(cell.corners))
  tree = bvh.new(boxes)
  var groups = UnionFind(), near = List<Int>()
  for i, cell in cells {
    tree.query_box(boxes[i].expand(gap), edit near)
    for other in near {
      if groups.find(i) != groups.find(other) and cell.has_corner_near(cells[other], gap) {
        _ = groups.union(i, other)
      }
    }
  }

  var pieces = Map<Size, List<Cell>>()
  for i, cell in cells { pieces.get_or_insert(groups.find(i), []).push(cell) }
  pieces.values().filter(piece => joins_faces(net, piece)).map(piece => Passage { cells: piece })
}

fn joins_faces(net: Net, cells: [Cell]) -> Bool {
  Side.all.all(side => cells.any(cell => cell.comes_out(net, side)))
}

fn Cell.comes_out(self, net: Net, side: Side) -> Bool {
  @spots.any(spot => is_past(spot.z * side.sign, net.slack()))
}

fn Cell.has_corner_near(self, other: Cell, gap: F64) -> Bool {
  rim = other.corners.map(corner => Vec3.of(corner, 0.0))
  for i, from in rim {
    for corner in @corners {
      nearest = shapes.closest_point_on_segment(Vec3.of(corner, 0.0), from, rim[(i + 1) % rim.size])
      if (nearest.xy() - corner).length() <= gap { return true }
    }
  }

  false
}

// The panels that come out of the wall's two faces, which may be the same one.
fn Passage.ends(self, net: Net) -> List<Int> {
  var ends =
    Side.all.filter_map(side => @cells.first_where(cell => cell.comes_out(net, side))?.panel)
  ends.sort()
  ends.dedup()
  ends
}

// A line across the passage, in the wall's drawing.
fn Passage.place(self) -> Edge {
  points = @cells.flat_map(cell => cell.spots.map(spot => spot.xy()))
  from = farthest(points, points[0])
  Edge { from, to: farthest(points, from) }
}

fn farthest(points: [Point], from: Point) -> Point {
  points.max_by(point => (point - from).length()) else panic("a passage has corners")
}

// The pairs of panels that some cut has on its two sides.
data Named { pairs: Set<(Text, Text)> }

fn Named.add(edit self, cut: Cut) {
  for panel in cut.panels {
    for wall in cut.through { @pairs.extend([(panel, wall), (wall, panel)]) }
  }
}

fn Named.has(self, net: Net, passage: Passage, wall: Wall) -> Bool {
  wall.panels().any(panel => {
    passage.cells.any(cell => @pairs.has((net.panels[cell.panel].name, net.panels[panel].name)))
  })
}
