// Board that crosses itself is a cut, however finely it's creased.
import random { Rng }
import vectors { vec2 }
import ./carton
import ./design { Crease, Design, Panel }
import ./helpers/designs { any_way, anywhere, bend, many_ways, rectangle }
import ./patch { Point }

// A strip of narrow panels, which flat creases may also divide into rows.
data Curl {
  thickness: F64 = 3.0,
  pitch: F64,  // each panel's width
  angles: List<F64>,
  row_count: Int = 1,
  row_height: F64 = 60.0,
}

fn Curl.design(self) -> Design {
  var panels = List<Panel>(), creases = List<Crease>()
  for i in 0..=@angles.size {
    for row in 0..@row_count {
      name = "{(i, row)}"
      panels.push(rectangle(name, F64(i) * @pitch, F64(row) * @row_height, @pitch, @row_height))
      if i > 0 { creases.push(bend("{(i - 1, row)}", name, @angles[i - 1])) }
      if row > 0 { creases.push(bend("{(i, row - 1)}", name, 0)) }
    }
  }

  Design { thickness: @thickness, panels, creases }
}

// 68 panels, with a mountain crease of 10° after each from `first` to `last`.
fn curled(first: Int, last: Int) -> Curl {
  Curl { pitch: 0.5, angles: List.filled_by(67, i => if first <= i <= last { -10.0 } else { 0.0 }) }
}

test "a strip of narrow panels whose ends cross is a cut" {
  for design in many_ways(curled(20, 46).design()) {
    expect carton.check(design).findings.cuts.size > 0
  }
}

test "its cut is reported once, by the two panels whose middles cross" {
  for design in many_ways(curled(20, 46).design()) {
    names = carton.check(design).findings.cuts.map(cut => (cut.panels + cut.through).sorted())
    expect names == [["(14, 0)", "(53, 0)"]]
  }
}

test "the same strip may make a U, or roll up and lie flat on itself" {
  set_time_limit(120s)
  for design in many_ways(each(curled(20, 37), curled(0, 66)).design()) {
    expect carton.check(design).findings.is_sound()
  }
}

// The ends of the strip's panels, as they're seen from its side.
fn Curl.profile(self) -> List<Point> {
  var points: List<Point> = [vec2(0.0, 0.0)], heading = 0.0
  for i, angle in [0.0] + @angles {
    heading += angle.to_radians()
    points.push(points[i] + vec2(heading.cos(), heading.sin()) * @pitch)
  }

  points
}

fn parts(line: [Point], ends: [Point]) -> Bool {
  heading = line[1] - line[0]
  (heading.cross(ends[0] - line[0]) < 0.0) != (heading.cross(ends[1] - line[0]) < 0.0)
}

// How far some points get from all of the others.
fn clearance(points: [Point], others: [Point]) -> F64 {
  points.filter_map(point => others.map(other => (point - other).length()).min()).max() else 0.0
}

// A plain model, which looks only at the profile. Where that crosses itself once, it's a cut if all
// four branches get well clear of the other strand, and not if an end stays inside the other's
// board. The model gives no answer for what's between those.
fn Curl.is_cut(self) -> Bool? {
  points = @profile()
  var crossings = List<(Int, Int)>()
  for j in 0..points.size - 1 {
    for i in 0..j - 1 {
      is_near = (points[i] - points[j]).length() < 1.99 * @pitch
      if is_near and parts(points[i..], points[j..]) and parts(points[j..], points[i..]) {
        crossings.push((i + 1, j + 1))
      }
    }
  }

  if crossings.is_empty() { return false }
  [(i, j)] = crossings else return none
  middle = (i + j) / 2
  (early, late) = (points[..middle], points[middle..])
  ends = min(clearance(points[..i], late), clearance(points[j..], early))
  inner = min(clearance(points[i..middle], late), clearance(points[middle..j], early))
  if ends < 0.5 * @thickness { return false }
  if min(ends, inner) > 0.75 * @thickness { true } else { none }
}

// A loop that's a few thicknesses across, between two arms that are straight or curve either way.
fn random_curl(edit rng: Rng) -> Curl {
  thickness = [0.4, 3.0][rng.below(2)]
  fineness = rng.between(2, 8)  // panels to a thickness
  loop_count = fineness * rng.between(4, 7)
  var angles = List.filled(loop_count, anywhere(edit rng, 220, 300) / F64(loop_count))
  for _ in 0..2 {
    angle = [0.0, anywhere(edit rng, -40, 15) / F64(fineness)][rng.below(2)]
    angles.grow_by(rng.between(fineness, 4 * fineness), angle)
    angles.reverse()
  }

  row_count = [1, 1, 4][rng.below(3)]
  Curl {
    thickness,
    pitch: thickness / F64(fineness),
    angles: if rng.chance(0.5) { angles } else { angles.map(angle => -angle) },
    row_count,
    row_height: thickness * [2.0, 20.0][rng.below(2)] / F64(row_count),
  }
}

test "a finely creased strip has a cut just when its profile goes through itself" {
  set_time_limit(120s)
  var rng = random.new(1), cut_count = 0, sound_count = 0
  for _ in 0..200 {
    curl = random_curl(edit rng)
    is_cut = curl.is_cut() else continue
    findings = carton.check(any_way(edit rng, curl.design())).findings
    expect (curl, findings.cuts.size > 0) == (curl, is_cut)
    if is_cut { cut_count += 1 } else { sound_count += 1 }
  }

  expect cut_count > 40 and sound_count > 40
}
