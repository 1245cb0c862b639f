// Compares the cuts in a folded strip with a plain model. From the side, a strip with square folds
// is a path on a grid. It's free of cuts if each straight run can be nudged sideways so that no two
// runs touch, and the model tries every way of doing that.
import random { Rng }
import ./carton
import ./design { Design }
import ./helpers/designs { scrambled, strip, turned }

// One cell of the grid, in nudges.
const cell = 100

// A run heads east, north, west or south (0 to 3), and ends at `end` on that axis. It lies at
// `line` on the other axis.
data Run { heading: Int, line: Int, start: Int, end: Int }

fn Run.axis(self) -> Int { @heading % 2 }

fn Run.sign(self) -> Int {
  if @heading < 2 { 1 } else { -1 }
}

// A half turn is two quarter turns, with a run of no length between them.
fn runs_of(widths: [Int], quarter_turns: [Int]) -> List<Run> {
  var runs: List<Run> = [Run { heading: 0, line: 0, start: 0, end: widths[0] * cell }]
  for i, turns in quarter_turns {
    for _ in 0..turns.abs() {
      last = runs[runs.size - 1]
      heading = (last.heading + turns.sign()).floor_mod(4)
      runs.push(Run { heading, line: last.end, start: last.line, end: last.line })
    }

    edit run = runs[runs.size - 1]
    run.end += run.sign() * widths[i + 1] * cell
  }

  runs
}

// The strip's two free ends are pulled back, since they may touch anything.
fn nudged(runs: [Run], nudges: [Int], i: Int) -> Run {
  run = runs[i]
  Run {
    ..run,
    line: run.line + nudges[i],
    start: run.start + if i == 0 { run.sign() * cell / 4 } else { nudges[i - 1] },
    end: run.end + if i == runs.size - 1 { -run.sign() * cell / 4 } else { nudges[i + 1] },
  }
}

fn Run.covers(self, at: Int) -> Bool { min(@start, @end) <= at <= max(@start, @end) }

fn Run.touches(self, other: Run) -> Bool {
  if @axis() != other.axis() { return @covers(other.line) and other.covers(@line) }
  @line == other.line and (@covers(other.start) or @covers(other.end) or other.covers(@start))
}

fn is_clear(runs: [Run], nudges: [Int], i: Int) -> Bool {
  run = nudged(runs, nudges, i)
  for earlier in 0..i - 1 {
    if run.touches(nudged(runs, nudges, earlier)) { return false }
  }

  (run.end - run.start) * run.sign() > 0
}

fn can_untangle(runs: [Run], nudges: [Int]) -> Bool {
  if nudges.size >= 2 and not is_clear(runs, nudges, nudges.size - 2) { return false }
  next = runs.get(nudges.size) else return is_clear(runs, nudges, runs.size - 1)

  for nudge in 0..runs.count(run => run.axis() == next.axis() and run.line == next.line) {
    if can_untangle(runs, nudges + [nudge]) { return true }
  }

  false
}

test "a strip has a fault just when it can't be untangled" {
  set_time_limit(120s)
  var rng = random.new(7), sound_count = 0
  for _ in 0..4000 {
    widths = List.filled_by(rng.between(3, 8), _ => rng.between(1, 2))
    turns = List.filled_by(widths.size - 1, _ => rng.between(-2, 2))
    design = strip(widths.map(width => F64(width * 10)), turns.map(count => F64(count * 90)))

    is_sound = carton.check(turned(design, rng.float() * 360.0)).findings.is_sound()
    expect (widths, turns, is_sound) == (widths, turns, can_untangle(runs_of(widths, turns), []))
    if is_sound { sound_count += 1 }
  }

  expect 1000 < sound_count < 3000
}

// The same strip, with flat creases added at these distances from its start.
fn sliced(widths: [Int], quarter_turns: [Int], slices: [F64]) -> Design {
  var creases: List<(F64, F64)> = slices.map(x => (x, 0.0)), length = 0.0
  for i, width in widths {
    length += F64(width * 10)
    if quarter_turns.get(i) is some(count) { creases.push((length, F64(count * 90))) }
  }

  creases.retain(((x, _)) => 0.0 < x < length)
  creases.sort_by(((x, _)) => x)
  stops = [0.0] + creases.map(((x, _)) => x) + [length]
  strip(List.filled_by(stops.size - 1, i => stops[i + 1] - stops[i]), creases.map(((_, a)) => a))
}

// Makes one to three narrow panels beside a line of the grid, where everything else meets.
fn random_slices(edit rng: Rng, length: Int) -> List<F64> {
  line = F64(rng.between(0, length) * 10)
  offsets = if rng.chance(0.5) { [-0.2, -0.05, 0.1, 0.22] } else { [0.02, 0.2, 0.25, 0.42] }
  way = if rng.chance(0.5) { 1.0 } else { -1.0 }
  rng.sample(offsets, rng.between(1, 3)).map(offset => line + offset * way)
}

test "narrow panels neither hide a strip's fault nor make one" {
  set_time_limit(120s)
  var rng = random.new(8), sound_count = 0
  for _ in 0..3000 {
    widths = List.filled_by(rng.between(3, 6), _ => rng.between(1, 2))
    turns = List.filled_by(widths.size - 1, _ => rng.between(-2, 2))
    slices = random_slices(edit rng, widths.sum())

    is_sound = carton.check(scrambled(edit rng, sliced(widths, turns, slices))).findings.is_sound()
    expect (widths, turns, slices, is_sound)
      == (widths, turns, slices, can_untangle(runs_of(widths, turns), []))
    if is_sound { sound_count += 1 }
  }

  expect 1000 < sound_count < 2700
}
