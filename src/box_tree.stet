// Finds which of many things may be near a place, by the boxes around them.
import extra/space { Bounds }
import extra/space/bvh

// Most searches find no more than this many, and room for them saves growing the list.
const usual_count = 16

// A thing is known by the position of its box in the list that the tree was made from.
pub type BoxTree { tree: bvh.Tree }

pub fn BoxTree.new(boxes: [Bounds<F64>]) -> BoxTree { BoxTree { tree: bvh.new(boxes) } }

// The positions of the boxes that meet this one, in rising order.
pub fn BoxTree.near(self, box: Bounds<F64>) -> List<Int> {
  var found = @near_unsorted(box)
  found.sort()
  found
}

// Leaves out the positions up to this one, so that a caller can take each pair of boxes once.
pub fn BoxTree.near_after(self, box: Bounds<F64>, position: Int) -> List<Int> {
  var found = @near_unsorted(box)
  found.retain(other => other > position)
  found.sort()
  found
}

// The positions that `near` gives, in the tree's own order, which is quicker. That order is the
// same on every run, but it can decide a tie or the last decimal, so a change of order can change
// a report.
pub fn BoxTree.near_unsorted(self, box: Bounds<F64>) -> List<Int> {
  var found = List<Int>()
  found.reserve(usual_count)
  @tree.query_box(box, edit found)
  found
}
