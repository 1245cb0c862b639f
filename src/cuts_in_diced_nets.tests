// Flat creases change nothing, so a net has to get the same verdict after it's diced into squares.
// Dicing moves every crossing onto a crease, so this compares the check of faces with that of
// layers.
import random
import ./carton
import ./helpers/blocks { diced, random_blocks, whole }
import ./helpers/designs { turned }

test "dicing a net, turning it and reordering it don't change whether it's sound" {
  set_time_limit(120s)
  var rng = random.new(3), sound_count = 0
  for _ in 0..500 {
    blocks = random_blocks(edit rng)
    is_sound = carton.check(whole(blocks)).findings.is_sound()
    if is_sound { sound_count += 1 }

    var squares = turned(diced(blocks), rng.float() * 360.0)
    rng.shuffle(edit squares.panels)
    rng.shuffle(edit squares.creases)
    findings = carton.check(squares).findings
    expect findings.open_loops.is_empty()
    expect (blocks, findings.is_sound()) == (blocks, is_sound)
  }

  expect 100 < sound_count < 400
}
