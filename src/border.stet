// Edges that are quick to find by where they are.
import vectors { Vec3 }
import ./box_tree { BoxTree }
import ./edge { Edge }
import ./patch { Patch, Point, flat_box }

pub type Border { edges: List<Edge>, tree: BoxTree }

pub fn Border.new(take edges: List<Edge>) -> Border {
  tree = BoxTree(edges.map(edge => edge.box()))
  Border { edges, tree }
}

// The positions of the edges that may come within `margin` of another, in order.
pub fn Border.around(self, edge: Edge, margin: F64) -> List<Int> {
  @tree.near(edge.box().expand(margin))
}

// The positions of the edges that are within a distance of a point, in order.
pub fn Border.within(self, point: Point, distance: F64) -> List<Int> {
  @around(Edge { from: point, to: point }, distance)
    .filter(number => @edges[number].distance_to(point) <= distance)
}

// What's left of a patch without all that's within `width` of any edge.
pub fn Border.shave(self, whole: Patch, width: F64) -> Patch {
  var shaved = Patch.new()
  for part in whole.convex_parts() {
    near = @tree.near_unsorted(flat_box(part.corners()).expand(2.0 * width))
    var rest = part
    for number in near {
      rest = @edges[number].carve(rest, width, point => Vec3.of(point, 0.0))
    }

    shaved.append(rest)
  }

  shaved
}
