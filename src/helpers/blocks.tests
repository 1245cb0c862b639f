// Random nets on a square grid, which can be drawn whole or diced into squares.
import random { Rng }
import ../design { Crease, Design, Panel }
import ./designs { bend, rectangle }

// A rectangle on a grid of 10 mm cells, which is creased to an earlier one.
pub data Block { x: Int, y: Int, width: Int, height: Int, parent: Int, angle: F64 }

fn Block.cells(self) -> List<(Int, Int)> {
  List.filled_by(@width * @height, i => (@x + i % @width, @y + i / @width))
}

fn owners(blocks: [Block]) -> Map<(Int, Int), Int> {
  var owner = Map<(Int, Int), Int>()
  for i, block in blocks {
    for cell in block.cells() { owner[cell] = i }
  }

  owner
}

pub fn random_blocks(edit rng: Rng) -> List<Block> {
  var blocks: List<Block> = [Block { x: 0, y: 0, width: 3, height: 3, parent: 0, angle: 0 }]
  while blocks.size < 9 {
    parent = max(rng.below(blocks.size), rng.below(blocks.size))
    base = blocks[parent]
    (width, height) = (rng.between(1, 3), rng.between(1, 3))
    x = rng.between(base.x - width + 1, base.x + base.width - 1)
    y = rng.between(base.y - height + 1, base.y + base.height - 1)
    places = [
      (base.x - width, y),
      (base.x + base.width, y),
      (x, base.y - height),
      (x, base.y + base.height),
    ]
    place = places[rng.below(4)]
    angle = [90.0, 90.0, 90.0, -90.0, 180.0, -180.0][rng.below(6)]

    block = Block { x: place.0, y: place.1, width, height, parent, angle }
    owner = owners(blocks)
    if not block.cells().any(cell => owner.has(cell)) { blocks.push(block) }
  }

  blocks
}

// A panel for each block.
pub fn whole(blocks: [Block]) -> Design {
  var panels = List<Panel>(), creases = List<Crease>()
  for i, block in blocks {
    panels.push(
      rectangle(
        "{i}",
        F64(block.x * 10),
        F64(block.y * 10),
        F64(block.width * 10),
        F64(block.height * 10),
      )
    )
    if i > 0 { creases.push(bend("{block.parent}", "{i}", block.angle)) }
  }

  Design { thickness: 0.4, panels, creases }
}

// The same net with a panel for each cell, and flat creases between those of one block.
pub fn diced(blocks: [Block]) -> Design {
  owner = owners(blocks)
  var panels = List<Panel>(), creases = List<Crease>()
  for (x, y), here in owner {
    panels.push(rectangle("{(x, y)}", F64(x * 10), F64(y * 10), 10, 10))
    for next in [(x + 1, y), (x, y + 1)] {
      there = owner.get(next) else continue
      child = blocks[max(here, there)]
      if here != there and child.parent != min(here, there) { continue }
      creases.push(bend("{(x, y)}", "{next}", if here == there { 0.0 } else { child.angle }))
    }
  }

  Design { thickness: 0.4, panels, creases }
}
