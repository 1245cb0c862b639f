import vectors { vec3 }

type Cell = Int where 0 <= it <= 9

fn box_between(corners: [Cell; 4]) -> Bounds<F64> {
  [left, bottom, right, top] = corners
  Bounds.from_points([vec3(F64(left), F64(bottom), 0.0), vec3(F64(right), F64(top), 0.0)])
}

test "a tree finds just the boxes that trying each one does" (
  all: List<[Cell; 4]>,
  asked: [Cell; 4],
  position: Cell,
) {
  (boxes, box) = (all.map(box_between), box_between(asked))
  expected = List.filled_by(boxes.size, i => i).filter(i => boxes[i].intersects(box))
  expect BoxTree(boxes).near(box) == expected
  expect BoxTree(boxes).near_after(box, position) == expected.filter(i => i > position)
  expect BoxTree(boxes).near_unsorted(box).sorted() == expected
}
