import random
import ./carton
import ./design { Design }
import ./helpers/designs {
  anywhere, bend, corners, glue, letter, moved, rectangle, scrambled, strip, turned,
}

fn results(design: Design, tabs: [design.Tab]) -> List<TabResult> {
  carton.check(Design { ..design, tabs }).findings.tabs
}

fn result(design: Design, tab: design.Tab) -> TabResult { results(design, [tab])[0] }

// A tube with its print on the inside. The 8 mm tab e ends up `height` above the print side of a.
fn tube(height: F64, tab_angle: F64 = 90.0) -> Design {
  strip([30.0, 10.0, 30.0, 10.0 - height, 8.0], [90.0, 90.0, 90.0, tab_angle])
}

fn inside() -> design.Tab { glue("e", :reverse, "a", :print) }
fn outside() -> design.Tab { glue("e", :print, "a", :reverse) }

test "a tab in its target's plane can go on either side, but not on both" (degrees: u8) {
  design = turned(tube(0), F64(degrees))
  expect result(design, each(inside(), outside())).fit
    == Fit { facing: :correct, gap: 0, overlap: 1 }
  expect results(design, [inside(), outside()]).map(tab => tab.misses) == [[], [:wrong_side]]
}

test "a tab that's drawn clear of its target must be on the side that it names" {
  expect result(tube(0.4), inside()).misses == []
  expect result(tube(0.4), outside()).fit.facing == :behind
  expect result(tube(-0.4), outside()).misses == []
  expect result(tube(-0.4), inside()).fit.facing == :behind
}

test "the glue must face the target" {
  expect result(tube(each(0.0, 0.4)), glue("e", :print, "a", :print)).fit.facing == :turned_away
  expect result(tube(0), glue("e", :reverse, "a", :reverse)).misses == [:wrong_side]
  expect result(tube(0), glue("b", each(Side.all), "a", :print)).fit
    == Fit { facing: :turned_away, gap: 9.6, overlap: 0 }
}

test "a hem can only stick to the side that it was folded toward" (side: Side, glue_side: Side) {
  expect result(strip([30.0, 8.0], [180.0]), glue("b", glue_side, "a", side)).misses.is_empty()
    == (side is :print and glue_side is :print)
  expect result(strip([30.0, 8.0], [-180.0]), glue("b", glue_side, "a", side)).misses.is_empty()
    == (side is :reverse and glue_side is :reverse)
}

test "a divider's foot can only stick to the side that the divider stands on" {
  divider = strip([30.0, 10.0, 15.0, 10.0, 8.0], [90.0, 90.0, 90.0, 90.0])
  expect result(divider, inside()).misses == []
  expect result(divider, outside()).fit.facing == :behind
}

test "the gap is between the boards' faces, and may equal the tolerance" (degrees: u8) {
  expect result(turned(tube(0.5), F64(degrees)), inside()).misses == []
  expect result(turned(tube(0.501), F64(degrees)), inside()).misses == [:too_far]
  expect result(tube(3), inside()).fit.gap == 2.6
}

test "a tilted tab is measured at its widest gap" {
  expect result(tube(0, tab_angle: 120), inside()).fit
    == Fit { facing: :correct, gap: 3.6, overlap: 0.866 }
}

test "the overlap leaves out what's past the target's edge or over a hole" (degrees: u8) {
  var design = tube(0)
  design.panels[0].outline = corners(1.6, 0, 28.4, 20)
  expect result(turned(design, F64(degrees)), inside()).misses == []

  design.panels[0].holes = [corners(2, 2, 2, 2)]
  missed = result(turned(design, F64(degrees)), inside())
  expect missed.fit.overlap == 0.775 and missed.misses == [:too_little_overlap]
}

test "a tab that's folded the wrong way misses" {
  expect result(tube(0, tab_angle: -90), inside()).misses == [:wrong_side, :too_little_overlap]
}

test "the top of a pleat can't reach either side of the bottom" {
  pleat = strip([10.0, 10.0, 10.0], [180.0, -180.0])
  expect result(pleat, glue("c", :reverse, "a", :print)).fit
    == Fit { facing: :correct, gap: 0, overlap: 0, in_the_way: ["b"] }
  expect result(pleat, glue("c", :print, "a", :reverse)).fit.facing == :behind
  expect result(pleat, glue("c", :reverse, "b", :reverse)).misses == []
}

test "a hem that's in the way takes its share from the overlap" (degrees: u8) {
  // The hem a covers the first 2 mm of b, and the tab f is drawn to clear it.
  design =
    turned(strip([2.0, 30.0, 10.0, 30.0, 9.2, 8.0], [180.0, 90.0, 90.0, 90.0, 90.0]), F64(degrees))
  expect result(design, glue("f", :reverse, "b", :print)).fit
    == Fit { facing: :correct, gap: 0.4, overlap: 0.75, in_the_way: ["a"] }
}

test "a hem on the target's other side isn't in the way" {
  design = strip([2.0, 30.0, 10.0, 30.0, 10.0, 8.0], [-180.0, 90.0, 90.0, 90.0, 90.0])
  expect result(design, glue("f", :reverse, "b", :print)).fit
    == Fit { facing: :correct, gap: 0, overlap: 1 }
}

test "three layers can't each be glued on top of the next" {
  // The tube goes around twice and a bit, so a, e and i are all in one plane.
  coil = strip(List.filled(9, 10.0), List.filled(8, 90.0))
  tabs = [
    glue("e", :reverse, "a", :print),
    glue("i", :reverse, "e", :print),
    glue("a", :reverse, "i", :print),
  ]
  expect carton.check(Design { ..coil, tabs: tabs[..2] }).findings.is_sound()
  expect results(coil, tabs).map(tab => tab.misses) == [[], [], [:wrong_side]]
}

test "of two tabs that want the same spot, the earlier one gets it" {
  hems = strip([8.0, 10.0, 8.0], [180.0, 180.0])
  (a, c) = (glue("a", :print, "b", :print), glue("c", :print, "b", :print))
  expect results(hems, [a, c]).map(tab => tab.fit.in_the_way) == [[], ["a"]]
  expect results(hems, [c, a]).map(tab => tab.fit.overlap) == [1.0, 0.25]
}

test "in a spiral, the creases say which of two tabs gets the spot" {
  coil = strip(List.filled(9, 10.0), List.filled(8, 90.0))
  (e, i) = (glue("e", :reverse, "a", :print), glue("i", :reverse, "a", :print))
  expect results(coil, [e, i]).map(tab => tab.fit.in_the_way) == [[], ["e"]]
  expect results(coil, [i, e]).map(tab => tab.misses) == [[:too_little_overlap], []]
}

type Tenths = Int where -12 <= it <= 12
type Setback = Int where 0 <= it <= 10

test "a tab passes just when its three conditions hold, whichever panel is held" (
  tenths: Tenths,
  setback: Setback,
  degrees: u8,
) {
  var drawn = Design {
    ..tube(F64(tenths) / 10.0),
    tabs: [design.Tab { ..inside(), max_gap: 0.3, min_overlap: 0.5 }],
  }

  drawn.panels[0].outline = corners(F64(setback), 0, F64(30 - setback), 20)
  report = carton.check(turned(drawn, F64(degrees)), letter(each(0..5)))

  // Up to half of the thickness behind the target's plane, the tab is still within its board.
  expect report.findings.tabs[0].misses.is_empty() == (-2 <= tenths <= 7 and setback <= 4)
}

test "a tab may be just as deep in its target as the allowance, wherever it's drawn" {
  right = F64(each(0..20)) * 1.1
  expect result(moved(tube(-0.21), right, 0), inside()).misses == []
  expect result(moved(tube(0.21), right, 0), outside()).misses == []
  expect result(moved(tube(-0.211), right, 0), inside()).misses == [:wrong_side]
}

test "a tab that's just at the allowance can go on either side, but not on both" {
  design = moved(tube(each(0.21, -0.21)), F64(each(0..20)) * 1.1, 0)
  tabs = each([inside(), outside()], [outside(), inside()])
  expect results(design, tabs).map(tab => tab.misses) == [[], [:wrong_side]]
}

test "the top of a pleat can't reach the bottom's far side, even at two small ears" (degrees: u8) {
  // All three layers overlap only in two 3 mm squares, which are at opposite ends of a.
  var pleat = strip([10.0, 10.0, 3.0], [180.0, -180.0])
  pleat.panels[0].outline = [
    (0, 0),
    (10, 0),
    (10, 300),
    (0, 300),
    (0, 297),
    (7, 297),
    (7, 3),
    (0, 3),
  ]
  pleat.panels[1].outline = corners(10, 0, 10, 300)
  pleat.panels[2].outline = corners(20, 0, 3, 300)
  tab = design.Tab { ..glue("c", :print, "a", :reverse), min_overlap: 0.02 }
  expect result(turned(pleat, F64(degrees)), tab).misses == [:wrong_side]
}

test "a shelf that's clear of both is in a tab's way only if it's between it and its target" {
  // The shelf a is 3 mm wide, and stands on the spacer b. The tab g is 2 mm above the target c.
  height = each(-1.0, 1.0, 3.0)
  way = if height > 0.0 { 90.0 } else { -90.0 }
  (inner, outer): (design.Side, design.Side) = each((:print, :reverse), (:reverse, :print))
  angles = [way, way, 90.0, 90.0, 90.0, 90.0].map(angle => angle * inner.sign)
  design = strip([3.0, height.abs(), 30.0, 10.0, 31.0, 8.0, 10.0], angles)
  fit = result(design, glue("g", outer, "c", inner)).fit
  expect fit
    == if height == 1.0 {
      Fit { facing: :correct, gap: 1.6, overlap: 0.6, in_the_way: ["a"] }
    } else {
      Fit { facing: :correct, gap: 1.6, overlap: 0.9 }
    }
}

test "a tab that can't stick doesn't take the spot from a later one" {
  hems = strip([8.0, 10.0, 8.0], [180.0, 180.0])
  tabs = [glue("a", :reverse, "b", :print), glue("c", :print, "b", :print)]
  expect results(hems, tabs).map(tab => tab.misses) == [[:wrong_side], []]
}

test "two tabs that are side by side both stick" {
  hems = strip([5.0, 10.0, 5.0], [180.0, 180.0])
  tabs = [glue("a", :print, "b", :print), glue("c", :print, "b", :print)]
  expect results(hems, tabs).all(tab => tab.fit == Fit { facing: :correct, gap: 0, overlap: 1 })
}

test "a tab that's beside its target, in its plane, misses for that reason alone" {
  tabs = [glue("b", :reverse, "a", :print), glue("b", :print, "a", :reverse)]
  expect results(strip([10.0, 10.0], [0.0]), tabs).map(tab => tab.misses)
    == [[:too_little_overlap], [:too_little_overlap]]
}

test "a hem that's sprung open is still in a tab's way" {
  // The hem a lies under all of the tab f, and its edge rises toward it.
  (width, angle) = each((2.0, 172.0), (10.0, 177.7))
  design = strip([width, 30.0, 10.0, 30.0, 9.6, width], [angle, 90.0, 90.0, 90.0, 90.0])
  missed = result(design, glue("f", :reverse, "b", :print))
  expect missed.fit.in_the_way == ["a"] and missed.misses == [:too_little_overlap]
}

test "a tongue that slants through slots in a tab and its target is only in the way between them" {
  // The tab f is 2 mm above a. The tongue h goes down through both at 45°, from 5 mm to 7 mm along.
  var design = strip([10.0, 20.0, 10.0, 30.0, 8.0, 12.0], [0.0, 90.0, 90.0, 90.0, 90.0])
  design.panels[0].holes = [corners(6.5, 5, 1, 10)]
  design.panels[5].holes = [corners(82.5, 5, 1, 10)]
  design.panels += [rectangle("g", -7, 5, 7, 10), rectangle("h", -27, 5, 20, 10)]
  design.creases += [bend("a", "g", 90), bend("g", "h", 135)]
  fit = result(design, glue("f", :reverse, "a", :print)).fit
  expect fit.in_the_way == ["h"] and fit.overlap == (170.0 / 230.0).round_to(4)
}

test "a wall that leans over a tab's end by a hair isn't named as in its way" {
  design = strip([30.0, 10.0, 30.0, 9.6, 31.0], [90.01, 89.99, 90.0, 90.0])
  expect result(design, inside()).fit.in_the_way == []
}

test "two tabs can't have the same spot, whichever panel of each is called the tab" {
  hems = strip([8.0, 10.0, 8.0], [180.0, 180.0])
  first = each(glue("a", :print, "b", :print), glue("b", :print, "a", :print))
  second = each(glue("c", :print, "b", :print), glue("b", :print, "c", :print))
  expect results(hems, [first, second]).map(tab => tab.fit.in_the_way) == [[], ["a"]]
}

test "an earlier tab gives up a spot that it can spare, if a later one needs it" {
  hems = strip([8.0, 10.0, 8.0], [180.0, 180.0])
  tabs = [
    design.Tab { ..glue("a", :print, "b", :print), min_overlap: 0.25 },
    glue("c", :print, "b", :print),
  ]
  expect results(hems, tabs).map(tab => (tab.fit.overlap, tab.misses)) == [(0.25, []), (1.0, [])]
}

test "a tab may equal a limit that has many decimals, such as a third or 1/32 of an inch" {
  expect result(tube(0.4 + 0.79375), design.Tab { ..inside(), max_gap: 0.79375 }).misses == []

  var drawn = strip([30.0, 10.0, 30.0, 10.0, 9.0], [90.0, 90.0, 90.0, 90.0])
  drawn.panels[0].outline = corners(6, 0, 24, 20)
  expect result(drawn, design.Tab { ..inside(), min_overlap: 1.0 / 3.0 }).misses == []
}

test "a tab that meets its limits passes whatever their decimals, and one that's short misses" {
  var rng = random.new(1)
  for _ in 0..500 {
    (gap, share) = (anywhere(edit rng, 0.002, 3), anywhere(edit rng, 0.001, 0.999))
    var drawn = tube(0.4 + gap)
    drawn.panels[0].outline = corners(8.0 - 8.0 * share, 0, 22.0 + 8.0 * share, 20)
    drawn = scrambled(edit rng, drawn)

    exact = design.Tab { ..inside(), max_gap: gap, min_overlap: share }
    expect (gap, share, result(drawn, exact).misses) == (gap, share, [])

    strict = design.Tab { ..inside(), max_gap: gap - 0.001, min_overlap: share + 0.0001 }
    expect result(drawn, strict).misses == [:too_far, :too_little_overlap]
  }

  expect result(tube(0, tab_angle: -90), design.Tab { ..inside(), min_overlap: 1e-9 }).fit.overlap
    == 0
}
