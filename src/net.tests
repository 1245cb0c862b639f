import random { Rng }
import ./helpers/designs { anywhere, bend, corners, glue, rectangle, scrambled, strip, turned }

fn refusal(design: Design) -> Text {
  _ = Net(design) catch e { return "{e}" }
  "accepted"
}

fn pair(take a: design.Panel, take b: design.Panel) -> Design {
  Design { thickness: 0.4, panels: [a, b], creases: [bend("a", "b", 90.0)] }
}

fn edge(from: Position, to: Position) -> Edge { Edge { from: point(from), to: point(to) } }

test "a crease is the part of an edge that both panels have" {
  net = Net(pair(rectangle("a", 0, 0, 10, 20), rectangle("b", 10, 5, 10, 30)))
  expect net.creases[0].axis == edge((10, 5), (10, 20))
}

test "a slot may interrupt a crease" {
  notched = design.Panel {
    name: "b",
    outline: [(10, 0), (20, 0), (20, 20), (10, 20), (10, 15), (12, 15), (12, 5), (10, 5)],
  }

  crease = Net(pair(rectangle("a", 0, 0, 10, 20), notched)).creases[0]
  expect crease.axis == edge((10, 0), (10, 20)) and crease.stretches.size == 2
}

test "a flap that's cut out of a panel needs a line to pick its crease" {
  frame = design.Panel {
    name: "a",
    outline: corners(0, 0, 30, 30),
    holes: [corners(10, 10, 10, 10)],
  }

  var window = pair(frame, rectangle("b", 10, 10, 10, 10))
  expect Net(window) fails Refusal { mistake: :several_edges, .. }

  window.creases[0].line = ((0, 10), (1, 10))
  expect Net(window).creases[0].axis == edge((20, 10), (10, 10))

  window.creases[0].line = each(((0, 15), (1, 15)), ((10, 10), (10, 10)))
  expect Net(window) fails Refusal { mistake: :no_shared_edge, .. }
}

test "edges that are within the drawing's precision are the same" {
  a = rectangle("a", 0, 0, 10, 20)
  expect refusal(pair(a, rectangle("b", each(9.995, 10.005), 0, 10, 20))) == "accepted"
  expect refusal(pair(a, rectangle("b", 10.02, 0, 10, 20)))
    == `the crease between "a" and "b" isn't on an edge that both panels have`
}

test "panels that meet only at a corner can't be creased" {
  expect Net(pair(rectangle("a", 0, 0, 10, 20), rectangle("b", 10, 20, 5, 5))) fails Refusal {
    mistake: :no_shared_edge,
    ..,
  }
}

test "each other mistake is refused by name" {
  good = strip([10.0, 10.0], [90.0])
  expect refusal(Design { thickness: 0.4, panels: [] }) == "the net has no panels"
  expect refusal(Design { ..good, panels: good.panels + [rectangle("a", 50, 0, 1, 1)] })
    == `panel "a" is defined twice`
  expect refusal(Design { ..good, panels: good.panels + [rectangle("c", 50, 0, 1, 0)] })
    == `panel "c" has an outline or a hole with no area`
  expect refusal(Design { ..good, panels: good.panels + [rectangle("c", 19, 19, 5, 5)] })
    == `panels "b" and "c" overlap in the flat net`
  expect refusal(Design { ..good, creases: [bend("a", "z", 90.0)] })
    == `panel "z" is named, but isn't defined`
  expect refusal(Design { ..good, creases: [bend("a", "a", 90.0)] })
    == `the crease between "a" and "a" joins a panel to itself`
  expect refusal(Design { ..good, tabs: [glue("a", :print, "z", :print)] })
    == `panel "z" is named, but isn't defined`
  expect refusal(Design { ..good, tabs: [glue("a", :print, "a", :print)] })
    == `tab "a" joins a panel to itself`
  expect refusal(Design { ..good, creases: [] }) == `panels "a" and "b" aren't joined by creases`
}

// A bump that goes 1.5 mm to the left from x = 10, and is drawn downward with this many edges.
fn tooth(y: F64, edge_count: Int) -> List<Position> {
  List.filled_by(edge_count + 1, i => {
    turn = (180.0 * F64(i) / F64(edge_count)).to_radians()
    (10.0 - 1.5 * turn.sin(), y + turn.cos())
  })
}

test "small overlaps are refused however far apart they are, and however finely they're drawn" (
  degrees: u8,
) {
  (edge_count, shift) = (each(2, 300), each(0.0, 0.005))
  body: List<Position> = [(10, 0), (20, 0), (20, 600), (10, 600)]
  teeth = design.Panel { name: "b", outline: body + tooth(598, edge_count) + tooth(2, edge_count) }
  expect refusal(turned(pair(rectangle("a", shift, 0, 10, 600), teeth), F64(degrees)))
    == `panels "a" and "b" overlap in the flat net`
}

test "a flap may overlap its window by the drawing's precision, all the way around" (degrees: u8) {
  hole = corners(10.009, 10.009, 9.982, 9.982)
  frame = design.Panel { name: "a", outline: corners(0, 0, 30, 30), holes: [hole] }
  var window = pair(frame, rectangle("b", 10, 10, 10, 10))
  window.creases[0].line = ((0, 10), (1, 10))
  expect refusal(turned(window, F64(degrees))) == "accepted"
}

test "panels can't overlap along an edge by three times the drawing's precision" (degrees: u8) {
  var design = strip([10.0, 10.0], [90.0])
  design.panels.push(rectangle("c", 19.97, 0, 10, 20))
  expect refusal(turned(design, F64(degrees))) == `panels "b" and "c" overlap in the flat net`
}

test "a crease can't have a panel first on one side of it and then on the other" {
  // Along x = 10, a is on the left up to y = 10, and on the right from y = 20.
  a = design.Panel {
    name: "a",
    outline: [(0, 0), (10, 0), (10, 10), (20, 20), (20, 30), (10, 30), (10, 20), (0, 10)],
  }

  b = design.Panel {
    name: "b",
    outline: [
      (10, 0),
      (30, 0),
      (30, 40),
      (0, 40),
      (0, 20),
      (10, 20),
      (10, 35),
      (25, 35),
      (25, 10),
      (10, 10),
    ],
  }

  expect Net(pair(a, b)) fails Refusal { mistake: :several_edges, .. }
}

test "a window may go around a corner, with a hole in each panel" {
  var design = strip([30.0, 30.0], [90.0])
  design.panels[0].holes = [corners(20, 5, 10, 10)]
  design.panels[1].holes = [corners(30, 5, 10, 10)]
  expect refusal(design) == "accepted"
}

test "a crease can't be where a hole has taken all of the board" {
  var design = strip([30.0, 30.0], [90.0])
  design.panels[0].holes = [corners(20, 0, 10, 20)]
  expect Net(design) fails Refusal { mistake: :no_shared_edge, .. }
}

test "a crease is just where there's board on both sides of it, however holes take that away" {
  var rng = random.new(1), refused_count = 0
  for _ in 0..500 {
    // Along the crease, each panel has four cells that may be holes. Some of those stop short of
    // it by less than the drawing's precision.
    var design = strip([30.0, 30.0], [90.0]), joined = 0.0
    for cell in 0..4 {
      (y, short_by) = (F64(cell * 5), [0.0, 0.004][rng.below(2)])
      (is_left_out, is_right_out) = (rng.chance(0.4), rng.chance(0.4))
      if is_left_out {
        design.panels[0].holes.push(corners(20, y, 10.0 - short_by, 5))
      }

      if is_right_out {
        design.panels[1].holes.push(corners(30.0 + short_by, y, 10, 5))
      }

      if not is_left_out and not is_right_out { joined += 5.0 }
    }

    design = turned(design, [0.0, 90.0, 31.0][rng.below(3)])
    if rng.chance(0.5) { design.creases = [bend("b", "a", 90)] }
    if joined == 0.0 {
      expect Net(design) fails Refusal { mistake: :no_shared_edge, .. }
      refused_count += 1
    } else {
      var length = 0.0
      for stretch in Net(design).creases[0].stretches { length += stretch.length() }
      expect length.round_to(6) == joined
    }
  }

  expect 20 < refused_count < 200
}

test "a panel may be thinner than the drawing's precision at its crease, but it has to be there" {
  a = rectangle("a", 0, 0, 10, 20)
  expect refusal(pair(a, design.Panel { name: "b", outline: [(10, 0), (10.02, -30), (10, 20)] }))
    == "accepted"

  whiskered: List<Position> = [(10, 20), (20, 20), (20, 30), (10, 30), (10, 0)]
  expect Net(pair(a, design.Panel { name: "b", outline: whiskered })) fails Refusal {
    mistake: :no_shared_edge,
    ..,
  }
}

test "a slot may be drawn on a slanted edge, though rounding puts it just outside" {
  slot: List<Position> = [(10, 3.333), (20, 6.667), (20, 9), (10, 9)]
  panel = design.Panel { name: "a", outline: [(0, 0), (30, 10), (30, 20), (0, 20)], holes: [slot] }
  expect refusal(Design { thickness: 0.4, panels: [panel] }) == "accepted"
}

// A square with a slit, and with holes on its outline and on each other. Every edge that touches
// another may be moved across it or away from it, and one of them is moved across by `worst`.
fn touching_edges(edit rng: Rng, worst: F64) -> Design {
  var over = List.filled_by(4, _ => [0.0, anywhere(edit rng, -0.005, 0.005)][rng.below(2)])
  over[rng.below(4)] = worst
  slit: List<Position> = [(20, 0), (20, 12), (20.0 - over[0], 5), (20, 0)]
  panel = design.Panel {
    name: "a",
    outline: [(0, 0)] + slit + [(30, 0), (30, 30), (0, 30)],
    holes: [
      corners(-over[1], 5, 10, 5),
      corners(2, 10.0 - over[2], 5, 5),
      corners(25, 25, 5.0 + over[3], 5),
    ],
  }

  Design { thickness: 0.4, panels: [panel] }
}

test "a panel's edges may cross by less than the drawing's precision, and not by twice that" {
  var rng = random.new(2)
  for _ in 0..1000 {
    worst = [0.0, 1e-6, 0.009, 0.021, 1.0][rng.below(5)]
    drawn = touching_edges(edit rng, worst)
    design = scrambled(edit rng, drawn)
    if worst < 0.01 {
      expect (worst, refusal(design)) == (worst, "accepted")
      expect Net(design).panels[0].shape.patch.area().is_near(800.0, 0.5)
    } else {
      expect Net(design) fails Refusal { mistake: :tangled, .. }
    }
  }
}
