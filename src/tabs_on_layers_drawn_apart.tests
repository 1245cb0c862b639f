// Tabs pass together only in one order of the layers, even if those are drawn a little apart.
import random { Rng }
import ./carton
import ./design { Design, Panel, Position, Side, Tab }
import ./helpers/designs { bend, corners, letter, rectangle, scrambled }
import ./helpers/stacks { orders }
import ./tabs { Miss }

fn tab(panel: Str, glue_side: Side, target: Str, target_side: Side) -> Tab {
  Tab { panel, glue_side, target, target_side, max_gap: 0.2, min_overlap: 0.9 }
}

// The liner and the flap lie this far inside the base.
fn lined(thickness: F64, liner: F64, flap: F64) -> Design {
  Design {
    thickness,
    panels: [
      rectangle("base", 0, 0, 100, 80),
      rectangle("wall", 100, 0, 40, 80),
      rectangle("top", 140, 0, 100, 80),
      rectangle("side", 240, 0, 40.0 - liner, 80),
      rectangle("liner", 280.0 - liner, 0, 77.0 + liner, 80),
      rectangle("end", 140, 80, 100, 40.0 - flap),
      rectangle("flap", 165, 120.0 - flap, 50, 48.5 + flap),
    ],
    creases: [
      bend("base", "wall", -90),
      bend("wall", "top", -90),
      bend("top", "side", -90),
      bend("side", "liner", -90),
      bend("top", "end", -90),
      bend("end", "flap", -90),
    ],
  }
}

// Nothing but its tabs may be wrong with the carton.
fn misses(design: Design, tabs: [Tab]) -> List<List<Miss>> {
  findings = carton.check(Design { ..design, tabs }).findings
  expect findings.open_loops == [] and findings.cuts == [] and findings.tangles == []
  findings.tabs.map(result => result.misses)
}

fn outside_base() -> Tab { tab("flap", :reverse, "base", :print) }
fn inside_liner() -> Tab { tab("flap", :print, "liner", :reverse) }

test "a flap that's drawn between two layers can't be glued outside both" {
  design = each(lined(3, 3, 1.5), lined(3, 2, 1), lined(0.4, 0.3, 0.1))
  tabs = each([outside_base(), inside_liner()], [inside_liner(), outside_base()])
  expect misses(design, tabs) == [[], [:wrong_side]]
}

test "it can be glued outside either, or between them" {
  design = lined(3, 3, 1.5)
  expect misses(design, [each(outside_base(), inside_liner())]) == [[]]

  between = [tab("flap", :print, "base", :reverse), tab("flap", :reverse, "liner", :print)]
  expect misses(design, between) == [[], []]
}

test "nor can it be outside the base if its crease rests inside the liner" {
  var design = lined(3, 3, 1.5)
  design.panels[4].outline = corners(277, 40, 80, 50)
  expect misses(design, [outside_base()]) == [[:wrong_side]]

  // This lip stands on the outside of the base, where there's no liner.
  design.panels.push(rectangle("lip", 165, 168.5, 50, 10))
  design.creases.push(bend("flap", "lip", 90))
  expect carton.check(design).findings.tangles.map(tangle => tangle.panels)
    == [["base", "liner", "flap"]]
}

// A tray in 3 mm board, whose four walls carry the flaps a to d at these heights. The flaps all
// cover the same square, which is over half of each, and no crease says which is on top. Their
// reverse sides are up.
fn closed_tray(heights: [F64]) -> Design {
  var design = Design { thickness: 3, panels: [rectangle("floor", -50, -50, 100, 100)] }
  for i, height in heights {
    (wall, flap) = ("wall {i}", letter(i))
    design.panels += [
      Panel { name: wall, outline: quarter_turned(corners(50, -20, height, 40), i) },
      Panel { name: flap, outline: quarter_turned(corners(50.0 + height, -20, 70, 40), i) },
    ]
    design.creases += [bend("floor", wall, 90), bend(wall, flap, 90)]
  }

  design
}

fn quarter_turned(take outline: List<Position>, count: Int) -> List<Position> {
  for _ in 0..count { outline = outline.map(((x, y)) => (-y, x)) }
  outline
}

// One flap is to be glued right on top of another. Either may be called the tab.
data Bond { upper: Int, lower: Int }

fn Bond.tab(self, edit rng: Rng) -> Tab {
  named = if rng.chance(0.5) {
    tab(letter(@upper), :print, letter(@lower), :reverse)
  } else {
    tab(letter(@lower), :reverse, letter(@upper), :print)
  }

  Tab { ..named, max_gap: 10, min_overlap: 0.5 }
}

// A plain model: flaps can go in any order that has none over one that's drawn well above it.
fn is_as_drawn(order: [Int], heights: [F64]) -> Bool {
  [0, 1, 2, 3].all(
    a => [0, 1, 2, 3].all(b => order[a] <= order[b] or heights[b] - heights[a] < 1.51)
  )
}

fn can_stick(stacks: [List<Int>], bonds: [Bond]) -> Bool {
  stacks.any(order => bonds.all(bond => order[bond.upper] == order[bond.lower] + 1))
}

test "tabs pass together only if one order lets them, however far apart their layers are drawn" {
  set_time_limit(120s)
  var rng = random.new(1), verdicts = Map<Bool, Int>()
  all_orders = orders(4)
  for _ in 0..2000 {
    step = [0.0, 0.5, 0.8, 1.5][rng.below(4)]
    heights = List.filled_by(4, _ => 30.0 + step * F64(rng.below(5)))
    bonds = List.filled_by(rng.between(2, 4), _ => {
      upper = rng.below(4)
      Bond { upper, lower: (upper + rng.between(1, 3)) % 4 }
    })

    tabs = bonds.map(bond => bond.tab(edit rng))
    found = misses(scrambled(edit rng, closed_tray(heights)), tabs)
    stacks = all_orders.filter(order => is_as_drawn(order, heights))

    // A tab is on the wrong side just when the drawing and the tabs before it leave it no other.
    var left = copy stacks, passed = List<Bond>()
    for i, bond in bonds {
      with_tab = left.filter(order => order[bond.upper] > order[bond.lower])
      expect (heights, bonds, i, found[i].has(:wrong_side))
        == (heights, bonds, i, with_tab.is_empty())
      if not with_tab.is_empty() { left = with_tab }
      if found[i].is_empty() { passed.push(bond) }
    }

    is_sound = passed.size == bonds.size
    expect (heights, passed, can_stick(stacks, passed)) == (heights, passed, true)
    expect (heights, bonds, is_sound) == (heights, bonds, can_stick(stacks, bonds))
    verdicts.increment(is_sound)
  }

  expect verdicts.size == 2 and verdicts.values().all(count => count >= 100)
}
