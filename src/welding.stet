// Mends a shape whose edges cross only because of rounding.
import ./box_tree { BoxTree }
import ./edge { Edge }
import ./patch { Point, flat_box }

// Makes edges that nearly touch do so exactly. Corners that are near each other become one, and an
// edge is led through each corner that's near it.
pub fn welded(edges: [Edge], tolerance: F64) -> List<Edge> {
  tree = BoxTree(edges.map(edge => edge.box()))
  moved = edges.map(edge => Edge {
    from: first_corner_near(edge.from, edges, tree, tolerance),
    to: first_corner_near(edge.to, edges, tree, tolerance),
  })

  var parts = List<Edge>()
  for edge in moved.filter(edge => edge.from != edge.to) {
    near = tree.near_unsorted(edge.box().expand(2.0 * tolerance))
    on_edge = near.map(other => moved[other].from).filter(corner => {
      0.0 < edge.view(corner).x < edge.length() and edge.view(corner).y.abs() <= tolerance
    })

    var stops = [edge.from] + on_edge.sorted_by(corner => edge.view(corner).x) + [edge.to]
    stops.dedup()
    for i in 1..stops.size { parts.push(Edge { from: stops[i - 1], to: stops[i] }) }
  }

  parts
}

fn first_corner_near(corner: Point, edges: [Edge], tree: BoxTree, tolerance: F64) -> Point {
  near = tree.near_unsorted(flat_box([corner]).expand(tolerance))
  first = near.filter(other => (edges[other].from - corner).length() <= tolerance).min()
  edges[first else panic("each corner starts an edge")].from
}
