// Sorts the stretches where two panels meet into straight edges, and says which of those a crease's
// `line` picks. The line has no say in what an edge is made of.
import ./edge { Edge }
import ./tolerances { hair }

// The edge that spans all of these, if they're on one line and point the same way.
pub fn common_axis(stretches: [Edge], tolerance: F64) -> Edge? {
  heading = (try stretches.first()).heading()
  is_straight =
    are_in_line(stretches, tolerance) and stretches.all(each => each.heading().dot(heading) > 0.0)
  if is_straight { span_of(stretches) } else { none }
}

// Sorts stretches into those that are on one straight line. The longer ones are the surer of their
// line.
pub fn straight_groups(stretches: [Edge], tolerance: F64) -> List<List<Edge>> {
  if are_in_line(stretches, tolerance) { return [copy stretches] }

  var groups = List<List<Edge>>()
  for stretch in stretches.sorted_by(each => -each.length()) {
    if groups.find_where(group => are_in_line(group + [stretch], tolerance)) is some(number) {
      groups[number].push(stretch)
    } else {
      groups.push([stretch])
    }
  }

  groups
}

fn are_in_line(stretches: [Edge], tolerance: F64) -> Bool {
  axis = span_of(stretches)
  stretches.all(each => each.is_along(axis, tolerance))
}

// From the first of their ends to the last, going the way that the first stretch does.
fn span_of(stretches: [Edge]) -> Edge {
  heading = stretches[0].heading()
  var span = stretches[0]
  for stretch in stretches {
    for end in [stretch.from, stretch.to] {
      if end.dot(heading) < span.from.dot(heading) { span.from = end }
      if end.dot(heading) > span.to.dot(heading) { span.to = end }
    }
  }

  span
}

// The positions of the edges that a line fits best, if it fits any. Each is given by its stretches.
pub fn picked(edges: [List<Edge>], line: Edge, tolerance: F64) -> List<Int> {
  if line.length() == 0.0 { return [] }

  fits = edges.map(stretches => fit(stretches, line, tolerance + hair))
  best = fits.max()
  List.filled_by(edges.size, i => i).filter(i => fits[i] == best and fits[i].has(true))
}

// The ways in which a line may fit an edge, with the surest first. Two points that are close
// together don't give a direction well, so it's enough that they're in line with the edge.
fn fit(stretches: [Edge], line: Edge, tolerance: F64) -> List<Bool> {
  span = span_of(stretches)
  is_on_edge = [line.from, line.to].all(point => {
    span.distance_to(point) <= tolerance
      or stretches.any(stretch => stretch.distance_to(point) <= tolerance)
  })

  [
    is_on_edge,
    stretches.any(stretch => stretch.is_along(line, tolerance)),
    line.is_along(span, tolerance),
  ]
}
