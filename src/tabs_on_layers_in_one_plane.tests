// Compares tabs in a stack with a plain model. A strip is doubled over at every crease, and the
// model tries every order of its layers, to see if there's one in which all of the tabs stick.
import random { Rng }
import ./carton
import ./design { Design, Side, Tab }
import ./helpers/designs { letter, scrambled, strip }
import ./helpers/stacks { orders }

// A panel as it's seen from the side, in cells of 10 mm. The even ones have their print side up.
data Layer { start: Int, end: Int }

// A panel that needs this many cells on a target that's above or below it.
data Bond { panel: Int, target: Int, is_above: Bool, cells: Int }

fn Layer.low(self) -> Int { min(@start, @end) }
fn Layer.high(self) -> Int { max(@start, @end) }

fn layers_of(widths: [Int]) -> List<Layer> {
  var layers = List<Layer>(), start = 0
  for i, width in widths {
    end = if i % 2 == 0 { start + width } else { start - width }
    layers.push(Layer { start, end })
    start = end
  }

  layers
}

fn is_between(heights: [Int], layer: Int, a: Int, b: Int) -> Bool {
  min(heights[a], heights[b]) < heights[layer] < max(heights[a], heights[b])
}

// Whether each crease turns its own way, and nothing goes through it.
fn can_stack(layers: [Layer], valleys: [Bool], heights: [Int]) -> Bool {
  for i, is_valley in valleys {
    if (heights[i + 1] > heights[i]) != (is_valley == (i % 2 == 0)) { return false }

    for j, layer in layers {
      is_inside = is_between(heights, j, i, i + 1)
      if is_inside and layer.low() < layers[i].end < layer.high() { return false }

      is_nested = j < valleys.size and j != i and j % 2 == i % 2 and layer.end == layers[i].end
      if is_nested and is_inside != is_between(heights, j + 1, i, i + 1) { return false }
    }
  }

  true
}

fn shared_cells(a: Layer, b: Layer) -> List<Int> {
  low = max(a.low(), b.low())
  List.filled_by(max(min(a.high(), b.high()) - low, 0), i => low + i)
}

fn glued_cells(layers: [Layer], heights: [Int], bond: Bond) -> Int {
  if (heights[bond.panel] > heights[bond.target]) != bond.is_above { return 0 }

  inner =
    List.filled_by(layers.size, i => i).filter(i => is_between(heights, i, bond.panel, bond.target))
  shared_cells(layers[bond.panel], layers[bond.target])
    .count(cell => not inner.any(i => layers[i].low() <= cell < layers[i].high()))
}

// A bond that holds in one of these orders. It needs all that its panels share, or just some.
fn random_bond(edit rng: Rng, layers: [Layer], stacks: [List<Int>], needs_all: Bool) -> Bond {
  loop {
    heights = stacks[rng.below(stacks.size)]
    (panel, target) = (rng.below(layers.size), rng.below(layers.size))
    bond = Bond { panel, target, is_above: heights[panel] > heights[target], cells: 0 }
    cells = glued_cells(layers, heights, bond)
    if panel == target or cells == 0 { continue }

    all = shared_cells(layers[panel], layers[target]).size
    return Bond { ..bond, cells: if needs_all { all } else { rng.between(1, cells) } }
  }
}

fn side_of(layer: Int, is_top: Bool) -> Side {
  if is_top == (layer % 2 == 0) { :print } else { :reverse }
}

fn Bond.tab(self, widths: [Int]) -> Tab {
  Tab {
    panel: letter(@panel),
    glue_side: side_of(@panel, not @is_above),
    target: letter(@target),
    target_side: side_of(@target, @is_above),
    max_gap: 0,
    min_overlap: F64(@cells) / F64(widths[@panel]) - 0.001,
  }
}

test "a stack is sound just when its tabs can all stick at once" {
  set_time_limit(120s)
  var rng = random.new(1), verdicts = Map<(Bool, Bool), Int>()
  all_orders = List.filled_by(7, orders)
  for _ in 0..4000 {
    widths = List.filled_by(rng.between(3, 6), _ => rng.between(1, 4))
    valleys = List.filled_by(widths.size - 1, _ => rng.chance(0.5))
    layers = layers_of(widths)
    stacks = all_orders[widths.size].filter(heights => can_stack(layers, valleys, heights))
    if stacks.size < 2 { continue }

    needs_all = rng.chance(0.5)
    bonds = List.filled_by(rng.between(1, 3), _ => random_bond(edit rng, layers, stacks, needs_all))
    can_stick =
      stacks.any(heights => bonds.all(bond => glued_cells(layers, heights, bond) >= bond.cells))

    angles = valleys.map(is_valley => if is_valley { 180.0 } else { -180.0 })
    drawn = Design {
      ..strip(widths.map(width => F64(width * 10)), angles),
      tabs: bonds.map(bond => bond.tab(widths)),
    }

    findings = carton.check(scrambled(edit rng, drawn)).findings
    is_sound = findings.is_sound()
    expect (widths, valleys, bonds, is_sound) == (widths, valleys, bonds, can_stick)

    // Even in a carton with faults, the tabs that pass can all stick at once.
    passed = List.filled_by(bonds.size, i => i).filter(i => findings.tabs[i].misses.is_empty())
    do_stick = stacks.any(heights => {
      passed.all(i => glued_cells(layers, heights, bonds[i]) >= bonds[i].cells)
    })

    expect (widths, valleys, bonds, do_stick) == (widths, valleys, bonds, true)
    verdicts.increment((needs_all, is_sound))
  }

  expect verdicts.size == 4 and verdicts.values().all(count => count >= 30)
}
