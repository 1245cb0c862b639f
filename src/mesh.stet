// Joins a drawing's lines into a mesh, whose strokes meet only at their ends. What's drawn is put
// in a standard form first, so the mesh doesn't depend on how lines are ordered, directed or split.
import ./border { Border }
import ./dxf { Drawing, Line }
import ./edge { Edge }
import ./patch { Point }
import ./tolerances { precision }

// Points that are this near become one, and an end that's this near a line meets it. It's halfway
// between the distance that must meet and the one that mustn't.
pub const reach = 1.5 * precision

// Any other corner meets a line that's this near. It's under `reach` / √2, so that a stroke which
// is led through a corner always gives two shorter ones.
const short_reach = 0.7 * reach

// Lines are pieces of one straight line if they're this near it.
const max_offset = 0.1 * precision

// Leading strokes through points can make them meet others, which takes another round. Even a
// scribble needs only a few.
const max_rounds = 50

// A `curve` is a piece of a curved cut. Where lines nearly meet, the earlier kind stays straight.
pub type Kind = crease | cut | curve

// Its edge goes to the right, or else up.
pub data Stroke { edge: Edge, kind: Kind }

// The lines near this point keep moving each other.
pub data Crowded { near: Point }

// A key that sorts points from left to right, and then upward.
pub fn sort_key(point: Point) -> (F64, F64) { (point.x, point.y) }

fn Stroke.new(a: Point, b: Point, kind: Kind) -> Stroke {
  Stroke {
    edge: if sort_key(a) <= sort_key(b) {
      Edge { from: a, to: b }
    } else {
      Edge { from: b, to: a }
    },
    kind,
  }
}

// The strokes are in order of their edges. An edge has one for each kind of line that's on it.
pub fn of(drawing: Drawing) -> List<Stroke> fails Crowded {
  var strokes =
    rejoined(strokes_of(drawing.creases, :crease)) + rejoined(strokes_of(drawing.cuts, :cut))
  var ends = corners_of(strokes)
  for curve in drawing.curves { ends.extend([curve[0], curve[curve.size - 1]]) }

  strokes = joined(in_order(strokes + strokes_of(drawing.curves, :curve)), ends, reach)
  var rounds = 1
  loop {
    next = joined(strokes, [], short_reach)
    if next == strokes { return strokes }

    if rounds == max_rounds {
      moving = next.first_where(stroke => not strokes.has(stroke))
        else strokes.first_where(stroke => not next.has(stroke))
      fail Crowded { near: moving?.edge.from else panic("the rounds differ") }
    }

    strokes = next
    rounds += 1
  }
}

fn strokes_of(lines: [Line], kind: Kind) -> List<Stroke> {
  in_order(
    lines.flat_map(line => List.filled_by(line.size - 1, i => Stroke(line[i], line[i + 1], kind)))
  )
}

// Also leaves out repeats, and strokes with no length.
fn in_order(take strokes: List<Stroke>) -> List<Stroke> {
  strokes.retain(stroke => stroke.edge.length() > 0.0)
  strokes.sort_by(
    stroke => (sort_key(stroke.edge.from), sort_key(stroke.edge.to), Int(stroke.kind))
  )
  strokes.dedup()
  strokes
}

fn corners_of(strokes: [Stroke]) -> List<Point> {
  each_once(strokes.map(stroke => stroke.edge.from) + strokes.map(stroke => stroke.edge.to))
}

fn each_once(take points: List<Point>) -> List<Point> {
  points.sort_by(sort_key)
  points.dedup()
  points
}

// Makes one stroke of each straight line that's drawn in pieces. Each grows from its longest piece,
// whose direction is the surest.
fn rejoined(take pieces: List<Stroke>) -> List<Stroke> {
  pieces.sort_by(piece => -piece.edge.length())
  border = Border(pieces.map(piece => piece.edge))
  var is_used = List.filled(pieces.size, false), lines = List<Stroke>()
  for first, Stroke { edge: line, kind } in pieces {
    if replace(edit is_used[first], true) { continue }

    var whole = copy line, waiting: List<Edge> = [line]
    while waiting.pop() is some(part) {
      for end in [part.from, part.to] {
        if line.view(end).x < line.view(whole.from).x { whole.from = end }
        if line.view(end).x > line.view(whole.to).x { whole.to = end }
      }

      for other in border.around(part, reach) {
        next = pieces[other].edge
        if not is_used[other] and next.is_along(line, max_offset) and next.ends_near(part, reach) {
          is_used[other] = true
          waiting.push(next)
        }
      }
    }

    lines.push(Stroke(whole.from, whole.to, kind))
  }

  lines
}

// Leads each stroke through all of the corners and crossings that are near it.
fn joined(strokes: [Stroke], ends: [Point], crossing_reach: F64) -> List<Stroke> {
  var knots = Knots(strokes)
  for end in each_once(ends).map(end => (knots.misfit(end), end)).sorted_by(pair => pair.0) {
    knots.tie(end.1, reach)
  }

  for corner in corners_of(strokes) { knots.tie(corner, short_reach) }

  // Two lines meet only once. A shallow crossing may be far from where they're meant to.
  for Crossing { strokes: (a, b), at, .. } in knots.crossings().sorted_by(each => -each.sine) {
    if not knots.are_joined(a, b) { knots.tie(at, crossing_reach) }
  }

  knots.strokes_between()
}

// The points where strokes meet or end.
data Knots {
  strokes: [Stroke],
  border: Border,
  stops: List<Set<Int>>,  // for each stroke, the knots that it goes through
  points: List<Point> = [],
  by_cell: Map<(Int, Int), List<Int>> = Map(),
}

data Crossing { strokes: (Int, Int), at: Point, sine: F64 }

fn Knots.new(strokes: [Stroke]) -> Knots {
  border = Border(strokes.map(stroke => stroke.edge))
  Knots { strokes, border, stops: List.filled(strokes.size, Set<Int>()) }
}

// How far the creases near an end would have to go sideways to meet there, and then the cuts.
fn Knots.misfit(self, end: Point) -> (F64, F64) {
  var creases = 0.0, cuts = 0.0
  for number in @border.within(end, 2.0 * reach) {
    offset = @strokes[number].edge.view(end).y.abs()
    if @strokes[number].kind is :crease { creases += offset } else { cuts += offset }
  }

  (creases.round_to(6), cuts.round_to(6))
}

fn Knots.are_joined(self, a: Int, b: Int) -> Bool { @stops[a].has_any(@stops[b]) }

// Has the strokes within a distance of a point go through it, or through a knot that's near it.
fn Knots.tie(edit self, point: Point, distance: F64) {
  knot = @first_near(point) else @points.size
  if knot == @points.size {
    @points.push(point)
    @by_cell.get_or_insert((cell(point.x), cell(point.y)), []).push(knot)
  }

  near = @border.within(point, distance)
  nearest = near.filter(number => @strokes[number].edge.distance_to(point) <= short_reach)
  for number in near {
    // A stroke isn't bent farther than that to meet what it already meets close by.
    if nearest.has(number) or not nearest.any(other => @meet_near(point, number, other)) {
      @stops[number].add(knot)
    }
  }
}

fn Knots.meet_near(self, point: Point, a: Int, b: Int) -> Bool {
  @stops[a].any(knot => @stops[b].has(knot) and (@points[knot] - point).length() <= 2.0 * reach)
}

fn cell(coordinate: F64) -> Int {
  (coordinate / (8.0 * reach)).floor().to_int() else panic("a point is on the sheet")
}

fn Knots.first_near(self, point: Point) -> Int? {
  var near = List<Int>()
  for column in cell(point.x - reach)..=cell(point.x + reach) {
    for row in cell(point.y - reach)..=cell(point.y + reach) {
      if @by_cell.get((column, row)) is some(knots) { near.extend(knots) }
    }
  }

  near.filter(knot => (@points[knot] - point).length() <= reach).min()
}

fn Knots.crossings(self) -> List<Crossing> {
  var found = List<Crossing>()
  for a, Stroke { edge, .. } in @strokes {
    for b in @border.around(edge, 0.0) {
      if b <= a or @are_joined(a, b) { continue }

      other = @strokes[b].edge
      (before, after) = (other.view(edge.from).y, other.view(edge.to).y)
      if before * after < 0.0 and edge.view(other.from).y * edge.view(other.to).y < 0.0 {
        at = edge.from.mix(edge.to, before / (before - after))
        found.push(Crossing {
          strokes: (a, b),
          at,
          sine: edge.heading().cross(other.heading()).abs(),
        })
      }
    }
  }

  found
}

// The knots of a stroke, from its start to its end.
fn Knots.route(self, number: Int) -> List<Int> {
  @stops[number].keys().sorted_by(knot => @strokes[number].edge.view(@points[knot]).x)
}

// Cuts each stroke at its knots. A knot that's beside a stroke's middle is moved onto it.
fn Knots.strokes_between(self) -> List<Stroke> {
  routes = List.filled_by(@strokes.size, number => @route(number))
  var points = @points, best = List<(Int, F64)?>.filled(@points.size, none)
  for number, Stroke { edge, kind } in @strokes {
    for i in 1..routes[number].size - 1 {
      knot = routes[number][i]
      offset = edge.view(@points[knot]).y
      rank = (Int(kind), offset.abs())
      if best[knot] is some(other) and other <= rank { continue }

      best[knot] = rank
      points[knot] = @points[knot] - edge.heading().perpendicular() * offset
    }
  }

  var parts = List<Stroke>()
  for number, route in routes {
    for i in 1..route.size {
      parts.push(Stroke(points[route[i - 1]], points[route[i]], @strokes[number].kind))
    }
  }

  in_order(parts)
}
