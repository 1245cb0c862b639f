// Areas of the plane, kept as convex pieces so that they're easy to intersect and measure.
import graph { UnionFind }
import vectors { Vec2, Vec3, vec2, vec3 }
import extra/space { Bounds }
import ./box_tree { BoxTree }
import ./tolerances { hair }

pub type Point = Vec2<F64>

// A patch is tried close up through a square that's this many of a sliver's widths across. Even
// solid board looks thin in one of up to 4, so this is several times that. A far larger one would
// take in separate spots together, which is what it's there to prevent.
const close_up_widths = 20.0

// An area of any form, which may be empty or in several parts.
pub type Patch { pieces: List<Piece> }

// A convex polygon, with its corners counterclockwise, and the box around it.
data Piece { corners: List<Point>, low: Point, high: Point }

pub fn Patch.new() -> Patch { Patch { pieces: [] } }

// The patch of one convex polygon.
pub fn Patch.of(take corners: List<Point>) -> Patch {
  var patch = Patch.new()
  patch.add(corners)
  patch
}

// Adds a convex polygon that overlaps none of the patch. Its corners may go either way around.
pub fn Patch.add(edit self, take corners: List<Point>) {
  if corners.size < 3 { return }

  (low, high) = box_of(corners)
  area = signed_area(corners)
  if area.abs() <= hair * (high - low).length() { return }
  if area < 0.0 { corners.reverse() }
  @pieces.push(Piece { corners, low, high })
}

// Adds a patch that overlaps none of this one.
pub fn Patch.append(edit self, take other: Patch) { @pieces.append(take other.pieces) }

pub fn Patch.convex_parts(self) -> List<Patch> { @pieces.map(piece => Patch { pieces: [piece] }) }

pub fn Patch.is_empty(self) -> Bool { @pieces.is_empty() }

// Whether a point is in the patch, or within a hair of it.
pub fn Patch.has(self, point: Point) -> Bool {
  @pieces.any(piece => {
    piece.low.x - hair <= point.x <= piece.high.x + hair
      and piece.low.y - hair <= point.y <= piece.high.y + hair
      and piece.sides()
        .all(((from, to)) => (to - from).cross(point - from) >= -hair * (to - from).length())
  })
}

pub fn Patch.area(self) -> F64 {
  var area = 0.0
  for piece in @pieces { area += signed_area(piece.corners) }
  area
}

// A linear function is at its least and its greatest on the patch at two of these points.
pub fn Patch.corners(self) -> List<Point> { @pieces.flat_map(piece => piece.corners) }

// Whether the patch is no more than edges that are off by this width would leave. Spots that are
// far apart look thin as a whole, so it's also tried close up, around each piece.
pub fn Patch.is_sliver(self, width: F64) -> Bool {
  @is_thin(width)
    and @pieces.all(
      piece => @intersection(square(piece.center(), close_up_widths * width)).is_thin(width)
    )
}

// Whether the patch has no more area than a band of this width around its box.
fn Patch.is_thin(self, width: F64) -> Bool {
  first = @pieces.first() else return true
  var low = first.low, high = first.high
  for piece in @pieces {
    low = low.min(piece.low)
    high = high.max(piece.high)
  }

  @area() <= width * 2.0 * ((high.x - low.x) + (high.y - low.y))
}

// The patch after a map that keeps straight lines straight.
pub fn Patch.mapped(self, move: fn(Point) -> Point) -> Patch {
  var moved = Patch.new()
  for piece in @pieces { moved.add(piece.corners.map(move)) }
  moved
}

pub fn Patch.intersection(self, other: Patch) -> Patch {
  var common = Patch.new()
  for piece in @pieces {
    for window in other.pieces {
      if piece.is_clear_of(window) { continue }

      var corners = piece.corners
      for (from, to) in window.sides() { corners = part_left_of(corners, from, to) }
      common.add(corners)
    }
  }

  common
}

// The part of the patch where a linear measure isn't negative.
pub fn Patch.part_where(self, level: fn(Point) -> F64) -> Patch {
  var part = Patch.new()
  for piece in @pieces { part.add(polygon_where(piece.corners, level)) }
  part
}

// The part of the patch that a linear map takes outside the box from `-corner` to `corner`.
pub fn Patch.outside_box(take self, corner: Vec3<F64>, view: fn(Point) -> Vec3<F64>) -> Patch {
  var outside = Patch.new()
  for piece in take @pieces {
    var seen = Bounds<F64>.empty()
    for point in piece.corners { seen = seen.expand_to_point(view(point)) }
    if not seen.intersects(Bounds { low: -corner, high: corner }) {
      outside.pieces.push(piece)
      continue
    }

    var inside = piece.corners, offcuts = Patch.new()
    for axis in [vec3(0.0, 0.0, 1.0), vec3(0.0, 1.0, 0.0), vec3(1.0, 0.0, 0.0)] {
      for way in [axis, -axis] {
        if inside.all(point => way.dot(view(point)) <= axis.dot(corner)) { continue }

        offcuts.add(polygon_where(inside, point => way.dot(view(point)) - axis.dot(corner)))
        inside = polygon_where(inside, point => axis.dot(corner) - way.dot(view(point)))
      }
    }

    if inside.is_empty() { outside.pieces.push(piece) } else { outside.append(offcuts) }
  }

  outside
}

// The convex parts of the patch that a linear map takes to within a hair of the other. The map may
// flatten the patch to a line, and then the parts can overlap.
pub fn Patch.parts_over(self, other: Patch, shadow: fn(Point) -> Point) -> List<Patch> {
  var parts = List<Patch>()
  for piece in @pieces {
    (low, high) = box_of(piece.corners.map(shadow))
    reach = Piece { corners: [], low: low - vec2(hair, hair), high: high + vec2(hair, hair) }
    for window in other.pieces {
      if reach.is_clear_of(window) { continue }

      var corners = piece.corners
      for (from, to) in window.sides() {
        heading = (to - from) / (to - from).length()
        corners = polygon_where(corners, corner => heading.cross(shadow(corner) - from) + hair)
      }

      part = Patch.of(corners)
      if not part.is_empty() { parts.push(part) }
    }
  }

  parts
}

// What's left of the patch once the other is taken out of it.
pub fn Patch.without(take self, other: Patch) -> Patch {
  for window in other.pieces {
    var rest = Patch.new()
    for piece in take @pieces {
      if piece.is_clear_of(window) {
        rest.pieces.push(piece)
        continue
      }

      var corners = piece.corners
      for (from, to) in window.sides() {
        rest.add(part_left_of(corners, to, from))
        corners = part_left_of(corners, from, to)
      }
    }

    self = rest
  }

  self
}

// Sorts patches, by their positions, into the groups that hang together. Two are joined if they're
// within about `gap` of each other and `may_join` allows it.
pub fn touching_groups(
  patches: [Patch],
  gap: F64,
  may_join: fn(Int, Int) -> Bool,
) -> List<List<Int>> {
  boxes = patches.map(each => flat_box(each.corners()))
  tree = BoxTree(boxes)
  var joined = UnionFind()
  for i, patch in patches {
    for other in tree.near_unsorted(boxes[i].expand(gap)) {
      if other > i
          and joined.find(i) != joined.find(other)
          and may_join(i, other)
          and patch.touches(patches[other], gap) {
        _ = joined.union(i, other)
      }
    }
  }

  var groups = Map<Size, List<Int>>()
  for i in 0..patches.size { groups.get_or_insert(joined.find(i), []).push(i) }
  groups.values()
}

fn Patch.touches(self, other: Patch, gap: F64) -> Bool {
  @pieces.any(a => other.pieces.any(b => not a.is_beyond(b, gap) and not b.is_beyond(a, gap)))
}

// Whether there's more than a gap between the pieces, going out from some side of the other.
fn Piece.is_beyond(self, other: Piece, gap: F64) -> Bool {
  other.sides().any(((from, to)) => {
    heading = (to - from) / (to - from).length()

    // A short side may point a little askew, so that other corners stick out past it.
    var limit = 0.0
    for corner in other.corners { limit = min(limit, heading.cross(corner - from)) }
    @corners.all(corner => heading.cross(corner - from) < limit - gap)
  })
}

// The area of a polygon, which is negative if its corners go clockwise.
pub fn signed_area(corners: [Point]) -> F64 {
  var doubled = 0.0
  for i in 2..corners.size {
    doubled += (corners[i - 1] - corners[0]).cross(corners[i] - corners[0])
  }

  doubled / 2.0
}

// The box around some points of the flat net, at z = 0.
pub fn flat_box(points: [Point]) -> Bounds<F64> {
  Bounds.from_points(points.map(point => Vec3.of(point, 0.0)))
}

fn box_of(corners: [Point]) -> (Point, Point) {
  var low = corners[0], high = corners[0]
  for corner in corners {
    low = low.min(corner)
    high = high.max(corner)
  }

  (low, high)
}

pub fn square(center: Point, side: F64) -> Patch {
  corners = [vec2(-0.5, -0.5), vec2(0.5, -0.5), vec2(0.5, 0.5), vec2(-0.5, 0.5)]
  Patch.of(corners.map(corner => center + corner * side))
}

fn Piece.center(self) -> Point {
  var sum = vec2(0.0, 0.0)
  for corner in @corners { sum = sum + corner }
  sum / F64(@corners.size)
}

fn Piece.is_clear_of(self, other: Piece) -> Bool {
  @high.x <= other.low.x
    or other.high.x <= @low.x
    or @high.y <= other.low.y
    or other.high.y <= @low.y
}

// Leaves out a side that's too short to have a reliable direction.
fn Piece.sides(self) -> List<(Point, Point)> {
  var sides = List<(Point, Point)>()
  for i, from in @corners {
    to = @corners[(i + 1) % @corners.size]
    if (to - from).length() > hair { sides.push((from, to)) }
  }

  sides
}

// Cuts a convex polygon along the line through two points, and keeps what's on the left.
fn part_left_of(corners: [Point], from: Point, to: Point) -> List<Point> {
  polygon_where(corners, corner => (to - from).cross(corner - from))
}

fn polygon_where(corners: [Point], level: fn(Point) -> F64) -> List<Point> {
  var kept = List<Point>()
  for i, corner in corners {
    next = corners[(i + 1) % corners.size]
    (here, there) = (level(corner), level(next))
    if here >= 0.0 { kept.push(corner) }
    if (here < 0.0) != (there < 0.0) { kept.push(corner.mix(next, here / (here - there))) }
  }

  kept
}
