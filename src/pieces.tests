// A panel has to be one piece of board.
import random
import ./carton
import ./design { Design, Panel, Position }
import ./helpers/designs { any_way, anywhere, bend, corners, many_ways, turned }
import ./helpers/examples { tuck_box }

// These are positions in the tuck box's list of panels.
const lid = 5
const tuck = 6

fn verdict(design: Design) -> Text {
  report = carton.check(design) catch e { return "{e}" }
  if report.findings.is_sound() { "sound" } else { "faulty" }
}

fn in_pieces(name: Str) -> Text { "panel \"{name}\" is in more than one piece" }

fn expect_verdict(drawn: Design, expected: Str) {
  for way in many_ways(drawn) { expect verdict(way) == expected }
}

fn box_with_holes(panel: Int, take holes: List<List<Position>>) -> Design {
  var box = design.parse(tuck_box)
  box.panels[panel].holes = holes
  box
}

test "a slot right across a lid parts it, unless it leaves more than a sliver" {
  slot = each(corners(100, 115, 60, 10), corners(100.005, 115, 59.995, 10))
  expect_verdict(box_with_holes(lid, [slot]), in_pieces("lid"))
  expect_verdict(box_with_holes(lid, [corners(100.05, 115, 59.95, 10)]), "sound")
}

test "a slit parts a lid if it goes right across" {
  var box = design.parse(tuck_box)
  box.panels[lid].outline = [
    (100, 100),
    (160, 100),
    (160, 120),
    (100, 120),
    (160, 120),
    (160, 140),
    (100, 140),
  ]
  expect_verdict(box, in_pieces("lid"))

  box.panels[lid].outline[3] = (101, 120)
  expect_verdict(box, "sound")
}

test "holes that touch part a lid together" {
  holes: List<List<Position>> = [corners(100, 115, 30, 10), corners(130, 120, 30, 10)]
  expect_verdict(box_with_holes(lid, holes), in_pieces("lid"))
}

test "pieces that meet only at points are separate" {
  diamond: List<Position> = [(100, 120), (130, 110), (160, 120), (130, 130)]
  expect_verdict(box_with_holes(lid, [diamond]), in_pieces("lid"))
}

test "pieces that are all on a crease have to be drawn as separate panels" {
  expect_verdict(box_with_holes(tuck, [corners(128, 140, 4, 15)]), in_pieces("tuck"))

  var box = design.parse(tuck_box)
  box.panels[tuck].outline = [(100, 140), (128, 140), (128, 155), (105, 155)]
  box.panels.push(Panel { name: "twin", outline: [(132, 140), (160, 140), (155, 155), (132, 155)] })
  box.creases.push(bend("lid", "twin", -90))
  expect_verdict(box, "sound")
}

test "a hole may reach an edge, if it leaves the panel whole" {
  var box = box_with_holes(0, [corners(40, 40, 20, 40)])
  box.panels[1].holes = [corners(60, 40, 20, 40)]
  expect_verdict(box, "sound")
  expect_verdict(box_with_holes(lid, [corners(150, 130, 9.995, 9.995)]), "sound")
}

fn alone(take outline: List<Position>, take holes: List<List<Position>>) -> Design {
  Design { thickness: 0.4, panels: [Panel { name: "a", outline, holes }] }
}

// A plain model: squares of a grid are one piece if they can all be reached by crossing their
// sides.
fn hang_together(squares: [(Int, Int)]) -> Bool {
  var reached: List<(Int, Int)> = [squares[0]]
  for _ in squares {
    reached =
      squares.filter(((x, y)) => reached.any(((i, j)) => (x - i).abs() + (y - j).abs() <= 1))
  }

  reached.size == squares.size
}

test "a panel with any squares cut out is refused just when the rest don't hang together" {
  var rng = random.new(1), refused_count = 0
  for _ in 0..1500 {
    // Each hole leaves a rim of its square, which is nothing, a sliver or a bridge.
    rim = [-0.003, 0.0, 0.003, 0.021][rng.below(4)]
    var squares: List<(Int, Int)> = [], holes = List<List<Position>>()
    for i in 0..16 {
      (x, y) = (i % 4, i / 4)
      if i != 5 and rng.chance(0.35) {
        side = 10.0 - 2.0 * rim
        holes.push(corners(F64(x * 10) + rim, F64(y * 10) + rim, side, side))
      } else {
        squares.push((x, y))
      }
    }

    is_whole = rim > 0.02 or hang_together(squares)
    found = verdict(any_way(edit rng, alone(corners(0, 0, 40, 40), holes)))
    expect (squares, rim, found) == (squares, rim, if is_whole { "sound" } else { in_pieces("a") })
    if not is_whole { refused_count += 1 }
  }

  expect 300 < refused_count < 1200
}

test "a neck between slits or notches at any slant holds just when it's wider than a sliver" {
  var rng = random.new(2)
  for _ in 0..1500 {
    width = [0.0, 0.002, 0.0099, 0.0201, 0.5][rng.below(5)]
    (left, right) = (anywhere(edit rng, 5, 30), anywhere(edit rng, 5, 30))
    mouth = [0.0, anywhere(edit rng, 0, 5)][rng.below(2)]
    from_right: List<Position> = [(40, right), (20.0 + width, 20), (40, right + mouth)]
    from_left: List<Position> = [(0, left + mouth), (20, 20), (0, left)]
    outline = [(0.0, 0.0), (40.0, 0.0)] + from_right + [(40.0, 40.0), (0.0, 40.0)] + from_left
    found = verdict(any_way(edit rng, alone(outline, [])))
    expect (outline, found) == (outline, if width > 0.02 { "sound" } else { in_pieces("a") })
  }
}

test "a bridge is as wide as it's drawn, even beside a hole that's just off the edge" {
  width = each(0.009, 0.021)
  beside = corners(each(-0.009, 0.009), 16, 5, 5)
  holes: List<List<Position>> = [corners(width, 10, 40.005 - width, 5), beside]
  expect_verdict(
    alone(corners(0, 0, 40, 40), holes),
    if width > 0.02 { "sound" } else { in_pieces("a") },
  )
}

test "what a hole cuts off is a piece just when it's wider than a sliver" {
  width = each(0.0099, 0.0201)
  hole = each(corners(width, 0, 10, 40), [(0, width), (width, width), (width, 0), (9, 0), (0, 9)])
  expect_verdict(
    alone(corners(0, 0, 40, 40), [hole]),
    if width > 0.02 { in_pieces("a") } else { "sound" },
  )
}

// What's left at the corner of a square once a quarter of a circle is taken out. It has two cusps.
fn spandrel(radius: F64, steps: Int) -> List<Position> {
  curve: List<Position> = List.filled_by(steps + 1, i => {
    turn = (90.0 * F64(i) / F64(steps)).to_radians()
    ((radius - radius * turn.sin()).round_to(6), (radius - radius * turn.cos()).round_to(6))
  })

  [(0.0, 0.0)] + curve
}

test "a panel that tapers to a cusp is one piece, at any slant" {
  drawn = alone(spandrel(20, 45), [])
  expect carton.check(drawn).size == (20.4, 20.4, 0.4)
  for degrees in 0..360 { expect verdict(turned(drawn, F64(degrees))) == "sound" }
}

test "the corners that a diamond leaves of a square are pieces" {
  diamond: List<Position> = [(10, 0), (20, 10), (10, 20), (0, 10)]
  expect_verdict(alone(corners(0, 0, 20, 20), [diamond]), in_pieces("a"))
}

test "cusps of any size and fineness are part of their panel, and don't join it to another piece" {
  set_time_limit(120s)
  var rng = random.new(3)
  for _ in 0..1000 {
    radius = 0.2 * 1000.0.pow(rng.float())
    outline = spandrel(radius, rng.between(2, 100))
    expect (outline, verdict(any_way(edit rng, alone(outline, [])))) == (outline, "sound")

    // A round hole that touches two sides of a square cuts off the same shape.
    hole = outline[1..] + [(radius, radius)]
    found = verdict(any_way(edit rng, alone(corners(0, 0, 2.0 * radius, 2.0 * radius), [hole])))
    expect (hole, found) == (hole, in_pieces("a"))
  }
}
