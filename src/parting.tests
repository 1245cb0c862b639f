// A panel has to be one piece of board.
import ./carton
import ./design { Design, Panel, Position }
import ./drawing { bend, corners, many_ways }

const tuck_box: [u8] = embed "../examples/tuck-box.json"

// These are positions in the tuck box's list of panels.
const lid = 5
const tuck = 6

fn verdict(design: Design) -> Text {
  report = carton.check(design) catch e { return "{e}" }
  if report.findings.is_sound() { "sound" } else { "faulty" }
}

fn in_pieces(name: Str) -> Text { "panel \"{name}\" is in more than one piece" }

fn expect_verdict(drawn: Design, expected: Str) {
  for way in many_ways(drawn) { expect verdict(way) == expected }
}

fn box_with_holes(panel: Int, take holes: List<List<Position>>) -> Design {
  var box = design.parse(tuck_box)
  box.panels[panel].holes = holes
  box
}

test "a slot right across a lid parts it, unless it leaves more than a sliver" {
  slot = each(corners(100, 115, 60, 10), corners(100.005, 115, 59.995, 10))
  expect_verdict(box_with_holes(lid, [slot]), in_pieces("lid"))
  expect_verdict(box_with_holes(lid, [corners(100.05, 115, 59.95, 10)]), "sound")
}

test "a slit parts a lid if it goes right across" {
  var box = design.parse(tuck_box)
  box.panels[lid].outline = [
    (100, 100),
    (160, 100),
    (160, 120),
    (100, 120),
    (160, 120),
    (160, 140),
    (100, 140),
  ]
  expect_verdict(box, in_pieces("lid"))

  box.panels[lid].outline[3] = (101, 120)
  expect_verdict(box, "sound")
}

test "holes that touch part a lid together" {
  holes: List<List<Position>> = [corners(100, 115, 30, 10), corners(130, 120, 30, 10)]
  expect_verdict(box_with_holes(lid, holes), in_pieces("lid"))
}

test "pieces that meet only at points are separate" {
  diamond: List<Position> = [(100, 120), (130, 110), (160, 120), (130, 130)]
  expect_verdict(box_with_holes(lid, [diamond]), in_pieces("lid"))
}

test "pieces that are all on a crease have to be drawn as separate panels" {
  expect_verdict(box_with_holes(tuck, [corners(128, 140, 4, 15)]), in_pieces("tuck"))

  var box = design.parse(tuck_box)
  box.panels[tuck].outline = [(100, 140), (128, 140), (128, 155), (105, 155)]
  box.panels.push(Panel { name: "twin", outline: [(132, 140), (160, 140), (155, 155), (132, 155)] })
  box.creases.push(bend("lid", "twin", -90))
  expect_verdict(box, "sound")
}

test "a hole may reach an edge, if it leaves the panel whole" {
  var box = box_with_holes(0, [corners(40, 40, 20, 40)])
  box.panels[1].holes = [corners(60, 40, 20, 40)]
  expect_verdict(box, "sound")
  expect_verdict(box_with_holes(lid, [corners(150, 130, 9.995, 9.995)]), "sound")
}
