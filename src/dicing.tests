// Flat creases change nothing, so a net has to get the same verdict after it's diced into squares.
// Dicing moves every crossing onto a crease, so this compares the check of faces with that of
// layers.
import random { Rng }
import ./carton
import ./design { Crease, Design, Panel }
import ./drawing { bend, rectangle, turned }

// A rectangle on a grid of 10 mm cells, which is creased to an earlier one.
pub data Block { x: Int, y: Int, width: Int, height: Int, parent: Int, angle: F64 }

fn Block.cells(self) -> List<(Int, Int)> {
  List.filled_by(@width * @height, i => (@x + i % @width, @y + i / @width))
}

fn owners(blocks: [Block]) -> Map<(Int, Int), Int> {
  var owner = Map<(Int, Int), Int>()
  for i, block in blocks {
    for cell in block.cells() { owner[cell] = i }
  }

  owner
}

pub fn random_blocks(edit rng: Rng) -> List<Block> {
  var blocks: List<Block> = [Block { x: 0, y: 0, width: 3, height: 3, parent: 0, angle: 0 }]
  while blocks.size < 9 {
    parent = max(rng.below(blocks.size), rng.below(blocks.size))
    base = blocks[parent]
    (width, height) = (rng.between(1, 3), rng.between(1, 3))
    x = rng.between(base.x - width + 1, base.x + base.width - 1)
    y = rng.between(base.y - height + 1, base.y + base.height - 1)
    places = [
      (base.x - width, y),
      (base.x + base.width, y),
      (x, base.y - height),
      (x, base.y + base.height),
    ]
    place = places[rng.below(4)]
    angle = [90.0, 90.0, 90.0, -90.0, 180.0, -180.0][rng.below(6)]

    block = Block { x: place.0, y: place.1, width, height, parent, angle }
    owner = owners(blocks)
    if not block.cells().any(cell => owner.has(cell)) { blocks.push(block) }
  }

  blocks
}

pub fn whole(blocks: [Block]) -> Design {
  var panels = List<Panel>(), creases = List<Crease>()
  for i, block in blocks {
    panels.push(
      rectangle(
        "{i}",
        F64(block.x * 10),
        F64(block.y * 10),
        F64(block.width * 10),
        F64(block.height * 10),
      )
    )
    if i > 0 { creases.push(bend("{block.parent}", "{i}", block.angle)) }
  }

  Design { thickness: 0.4, panels, creases }
}

pub fn diced(blocks: [Block]) -> Design {
  owner = owners(blocks)
  var panels = List<Panel>(), creases = List<Crease>()
  for (x, y), here in owner {
    panels.push(rectangle("{(x, y)}", F64(x * 10), F64(y * 10), 10, 10))
    for next in [(x + 1, y), (x, y + 1)] {
      there = owner.get(next) else continue
      child = blocks[max(here, there)]
      if here != there and child.parent != min(here, there) { continue }
      creases.push(bend("{(x, y)}", "{next}", if here == there { 0.0 } else { child.angle }))
    }
  }

  Design { thickness: 0.4, panels, creases }
}

test "dicing a net, turning it and reordering it don't change whether it's sound" {
  set_time_limit(120s)
  var rng = random.new(3), sound_count = 0
  for _ in 0..500 {
    blocks = random_blocks(edit rng)
    is_sound = carton.check(whole(blocks)).findings.is_sound()
    if is_sound { sound_count += 1 }

    var squares = turned(diced(blocks), rng.float() * 360.0)
    rng.shuffle(edit squares.panels)
    rng.shuffle(edit squares.creases)
    findings = carton.check(squares).findings
    expect findings.open_loops.is_empty()
    expect (blocks, findings.is_sound()) == (blocks, is_sound)
  }

  expect 100 < sound_count < 400
}
