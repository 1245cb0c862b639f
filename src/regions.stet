// The regions that some edges enclose. The edges have to meet only at their ends, and be farther
// apart than the drawing's precision elsewhere, as a mesh's are.
import vectors { vec2 }
import extra/space { angle_of }
import ./box_tree { BoxTree }
import ./edge { Edge, encloses, ring_edges }
import ./mesh { sort_key }
import ./patch { Point, flat_box, signed_area }
import ./tolerances { precision }

// A point is a corner only if it's farther than this from the line between its neighbors. That's
// far below the precision, so leaving the others out changes no panel's shape.
const min_corner_offset = 0.01 * precision

// A slit is a ring with no area, which goes along edges that have the region on both sides.
pub data Region {
  outline: List<Point> = [],
  holes: List<List<Point>> = [],
  slits: List<List<Point>> = [],
}

pub type Regions {
  pub readonly all: List<Region>,
  on_left: List<Int?>,  // The edge n is at 2n, and the same edge going backward is at 2n + 1.
  outlines: List<List<Edge>>,
  tree: BoxTree,
}

pub fn Regions.new(edges: [Edge]) -> Regions {
  var sides = List<Edge>()
  for edge in edges { sides.extend([edge, edge.reversed()]) }

  // The smaller regions come first, so the first outline that's around a point is its region's.
  walks = walks_along(sides).sorted_by(walk => walk.area)
  enclosing = walks.filter(walk => walk.area > 0.0)
  var regions = Regions {
    all: enclosing.map(walk => walk.rings),
    on_left: List<Int?>.filled(sides.size, none),
    outlines: enclosing.map(walk => ring_edges(walk.rings.outline, is_hole: false)),
    tree: BoxTree(enclosing.map(walk => flat_box(walk.rings.outline))),
  }

  for number, walk in enclosing {
    for side in walk.sides { regions.on_left[side] = number }
  }

  // Any other walk goes around the outside of some edges that touch no others.
  for walk in walks[..walks.size - enclosing.size] {
    leftmost =
      walk.sides.map(side => sides[side].from).min_by(sort_key) else panic("a walk has sides")
    number = regions.at(leftmost - vec2(precision / 2.0, 0.0)) else continue
    regions.all[number].holes.extend(walk.rings.holes)
    regions.all[number].slits.extend(walk.rings.slits)
    for side in walk.sides { regions.on_left[side] = number }
  }

  regions
}

// The position of the region that a point is in, or none if nothing encloses it.
pub fn Regions.at(self, point: Point) -> Int? {
  @tree.near(flat_box([point])).first_where(number => encloses(@outlines[number], point))
}

// The regions on the left and the right of an edge.
pub fn Regions.beside(self, edge: Int) -> (Int?, Int?) {
  (@on_left[2 * edge], @on_left[2 * edge + 1])
}

// A way around that keeps one region on its left. The area is its outline's, or 0 if it has none.
data Walk { sides: List<Int>, rings: Region, area: F64 }

fn walks_along(sides: [Edge]) -> List<Walk> {
  // At each corner, a walk turns as far to the left as it can.
  var next = List.filled(sides.size, 0)
  for _, leaving in List
      .filled_by(sides.size, side => side)
      .group_by(side => key(sides[side].from)) {
    clockwise = leaving.sorted_by(side => -angle_of(sides[side].to - sides[side].from))
    for i, side in clockwise { next[side ^ 1] = clockwise[(i + 1) % clockwise.size] }
  }

  var walks = List<Walk>(), is_walked = List.filled(sides.size, false)
  for first in 0..sides.size {
    if is_walked[first] { continue }

    var walked = List<Int>(), side = first
    while not replace(edit is_walked[side], true) {
      walked.push(side)
      side = next[side]
    }

    rings = rings_of(walked.map(each => sides[each].from))
    walks.push(Walk { sides: walked, area: signed_area(rings.outline), rings })
  }

  walks
}

// A point as the key of a map. Adding 0 turns a -0 into 0.
pub fn key(point: Point) -> (u64, u64) { ((point.x + 0.0).bits(), (point.y + 0.0).bits()) }

// Takes a ring off a walk whenever it comes back to a point.
fn rings_of(walk: [Point]) -> Region {
  var visits = Map<(u64, u64), Int>()
  for point in walk { visits.increment(key(point)) }

  var rings = Region {}, paths = List<List<Point>>()
  var trail = List<Point>(), on_trail = Set<(u64, u64)>()

  // Starting in the middle of a slit would list it as two.
  before_tip = List.filled_by(walk.size, i => walk[i] == walk[(i + 2) % walk.size]).find(true)
  start = (before_tip else 0) + 1
  for i in start..=start + walk.size {
    point = walk[i % walk.size]
    if on_trail.has(key(point)) {
      ring = trail.split_off(
        trail.find_last_where(each => each == point) else panic("it's on the trail")
      )
      for each in ring { on_trail.swap_remove(key(each)) }

      if ring is [_, tip] {
        // A slit comes off an edge at a time, from its far end.
        if paths.last()?.last() != tip { paths.push([tip]) }
        paths[paths.size - 1].push(point)
      } else {
        corners = corners_of(ring, each => visits.get(key(each)) != 1)
        if signed_area(ring) > 0.0 { rings.outline = corners } else { rings.holes.push(corners) }
      }
    }

    trail.push(point)
    on_trail.add(key(point))
  }

  rings.slits = paths.map(path => path + path[1..path.size - 1].reversed())
  rings
}

// Starts from the left, and leaves out the points where a ring goes straight on, unless another
// ring touches it there.
fn corners_of(ring: [Point], is_touched: fn(Point) -> Bool) -> List<Point> {
  start = ring.find_min_by(point => (point.x.round_to(6), point.y)) else panic("a ring has points")
  var corners: List<Point> = [ring[start]]
  for i in start + 1..start + ring.size {
    point = ring[i % ring.size]
    shortcut = Edge { from: corners[corners.size - 1], to: ring[(i + 1) % ring.size] }
    if is_touched(point) or shortcut.distance_to(point) > min_corner_offset { corners.push(point) }
  }

  corners
}
