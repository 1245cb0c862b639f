import random
import vectors { vec3 }
import extra/space { Affine, Mat3 }
import extra/space/shapes
import ./carton { Placed }
import ./design { Design }
import ./helpers/designs { corners, letter, patchwork, scrambled, strip, turned }
import ./helpers/reports { cuts_in, spot }

// The strip curls around, so that d comes straight down on a at x = 20, and goes `depth` past it.
fn curl(depth: F64) -> Design { strip([30.0, 10.0, 10.0, 10.0 + depth], [90.0, 90.0, 90.0]) }

test "a panel that comes out of the far side of another cuts it" (degrees: u8) {
  expect cuts_in(curl(5)) == [Cut { panels: ["d"], through: ["a"], from: (20, 0), to: (20, 20) }]
  expect cuts_in(turned(curl(0.25), F64(degrees))).size == 1
}

test "a panel that ends at another, or inside its board, doesn't" (degrees: u8) {
  expect cuts_in(turned(curl(each(-1.0, 0.0, 0.2)), F64(degrees))).is_empty()
}

test "with no thickness, a panel may go only as far as the drawing's precision" {
  expect cuts_in(Design { ..curl(0.005), thickness: 0 }).is_empty()
  expect cuts_in(Design { ..curl(0.02), thickness: 0 }).size == 1
}

test "panels that lie flat, or nearly, or that meet at a corner, don't cut" (degrees: u8) {
  tube = strip([30.0, 10.0, 30.0, 10.0, 8.0], [90.0, 90.0, 90.0, each(89.5, 90.0, 90.5)])
  expect cuts_in(turned(tube, F64(degrees))).is_empty()
}

// Narrows the end of d to a tongue, from y = `low` to `high`.
fn tongue(low: F64, high: F64) -> Design {
  var design = curl(5)
  design.panels[3].outline = [
    (50, 0),
    (60, 0),
    (60, low),
    (65, low),
    (65, high),
    (60, high),
    (60, 20),
    (50, 20),
  ]
  design
}

test "a tongue may go through a slot, unless it's too wide or out of line" {
  var design = tongue(5, 15)
  design.panels[0].holes = [corners(19.8, 5, 0.4, 10)]
  expect cuts_in(design).is_empty()

  design.panels[0].holes = [corners(19.8, 5, 0.4, 9)]
  expect cuts_in(design) == [Cut { panels: ["d"], through: ["a"], from: (20, 14), to: (20, 15) }]

  design.panels[0].holes = [corners(21, 5, 0.4, 10)]
  expect cuts_in(design).size == 1
}

test "a tongue may catch the end of its slot by just the allowance" (degrees: u8) {
  var design = tongue(5, 15.21)
  design.panels[0].holes = [corners(19.8, 5, 0.4, 10)]
  expect cuts_in(turned(design, F64(degrees))).is_empty()
}

test "a spike that's narrower than the board still cuts" {
  expect cuts_in(tongue(10, 10.1)).size == 1
}

// Ends d in a spike that's 0.3 mm wide, and leans by 45° as it goes through a from y = 7 to 7.3.
fn leaning_spike() -> Design {
  var design = curl(5)
  design.panels[3].outline = [
    (50, 0),
    (58, 0),
    (58, 5),
    (65, 12),
    (65, 12.3),
    (58, 5.3),
    (58, 20),
    (50, 20),
  ]
  design
}

test "a narrow spike cuts even if it leans, unless there's a slot for it" {
  var design = leaning_spike()
  expect cuts_in(design)
    == [Cut { panels: ["d"], through: ["a"], from: (20, 7.09), to: (20, 7.21) }]

  design.panels[0].holes = [corners(19.8, 7, 0.4, 0.3)]
  expect cuts_in(design).is_empty()
}

test "a shallow crossing is a cut, once the panel comes out on both sides" {
  // The last panel starts 1 mm above a, and slopes down over it at 2°.
  expect cuts_in(strip([100.0, 1.0, 90.0], [90.0, 92.0])).size == 1
  expect cuts_in(strip([100.0, 1.0, 30.0], [90.0, 92.0])).is_empty()
}

// A plain model, for shapes in general position: two panels cross if an edge of one goes through
// the other. A shape here is a row of columns, each 1 wide, of these heights.
fn pierces(edges: [Edge], pose: Pose, heights: [Int], target: Pose) -> Bool {
  edges.any(edge => {
    (a, b) = (target.locate(pose.place(edge.from)), target.locate(pose.place(edge.to)))
    hit = a.mix(b, a.z / (a.z - b.z))
    a.z * b.z < 0.0
      and heights.get(hit.x.floor().to_int_clamped()) is some(height)
      and 0.0 < hit.y < F64(height)
  })
}

fn columns(heights: [Int]) -> Shape {
  var points: List<Point> = [vec2(F64(heights.size), 0.0), vec2(0.0, 0.0)]
  for x, height in heights {
    points += [vec2(F64(x), F64(height)), vec2(F64(x + 1), F64(height))]
  }

  Shape(points, []) catch _ { panic("columns make a proper shape") }
}

test "concave panels at any angle cross just when the plain model says so" {
  var rng = random.new(1), crossed = 0
  flat = Pose { motion: Affine.identity() }
  for _ in 0..5000 {
    a = List.filled_by(5, _ => rng.below(5) + 1)
    b = List.filled_by(5, _ => rng.below(5) + 1)
    axis = vec3(rng.normal(), rng.normal(), rng.normal())
    linear = Mat3.from_axis_cos_sin(axis, space.direction(rng.float() * 6.0)) else panic("no axis")
    pose = Pose {
      motion: Affine { linear, at: vec3(rng.float() * 4.0, rng.float() * 4.0, rng.normal()) },
    }

    expected = pierces(columns(a).edges, flat, b, pose) or pierces(columns(b).edges, pose, a, flat)
    expect (crossing(columns(a), columns(b), pose, 1e-9) is not none) == expected
    if expected { crossed += 1 }
  }

  expect 500 < crossed < 4500
}

// The least distance between two straight edges. That's from an end of one, unless they pass each
// other between their ends.
fn distance_between(a: fold.Spot, b: fold.Spot, c: fold.Spot, d: fold.Spot) -> F64 {
  square = (b - a).cross(d - c)
  fraction = (c - a).cross(d - c).dot(square) / square.length_squared()
  passing = if 0.0 < fraction < 1.0 { a.mix(b, fraction) } else { a }

  var least = F64.infinity()
  for (point, from, to) in [(passing, c, d), (a, c, d), (b, c, d), (c, a, b), (d, a, b)] {
    least = min(least, (shapes.closest_point_on_segment(point, from, to) - point).length())
  }

  least
}

// Another plain model, which starts from the positions in a report. It says whether an edge of one
// convex panel goes `depth` past both sides of another, at least `margin` in from that one's edges.
// An edge that leans can do so and still only graze one of them, so it also has to stay `clearance`
// away from them all along.
fn goes_through(panel: Placed, wall: Placed, depth: F64, margin: F64, clearance: F64) -> Bool {
  (normal, rim) = (spot(wall.print_faces), wall.outline.map(spot))
  center = (rim[0] + rim[2]) / 2.0
  [0, 1, 2, 3].any(i => {
    (from, to) = (spot(panel.outline[i]), spot(panel.outline[(i + 1) % 4]))
    (start, end) = ((from - center).dot(normal), (to - center).dot(normal))
    hit = from.mix(to, start / (start - end))
    min(start, end) < -depth and max(start, end) > depth and [0, 1, 2, 3].all(j => {
      across = normal.cross(rim[(j + 1) % 4] - rim[j])
      inward = if across.dot(center - rim[j]) > 0.0 { across } else { -across }
      (hit - rim[j]).dot(inward) / inward.length() > margin
        and distance_between(from, to, rim[j], rim[(j + 1) % 4]) >= clearance
    })
  })
}

fn cross(a: Placed, b: Placed, depth: F64, margin: F64, clearance: F64 = 0.0) -> Bool {
  goes_through(a, b, depth, margin, clearance) or goes_through(b, a, depth, margin, clearance)
}

test "a crumpled net's report has each pair of panels that cross, and no pair that's clear" {
  set_time_limit(120s)

  // Seeds 8, 11 and 12 draw two edges that graze, and 72 draws two that catch by a little more.
  var rng = random.new(each(2, 8, 11, 12, 72)), crossed_count = 0
  for _ in 0..1000 {
    thickness = [0.0, 0.4][rng.below(2)]

    // An edge may catch another by the allowance both ways, across the board and along it.
    graze = 1.5 * (thickness / 2.0 + 0.02)
    drawn = Design { ..patchwork(edit rng, 170), thickness }
    report = carton.check(scrambled(edit rng, drawn), letter(rng.below(12)))
    for i, wall in report.panels {
      for panel in report.panels[i + 1..] {
        pair = [panel.name, wall.name].sorted()
        count = report.findings.cuts.count(cut => (cut.panels + cut.through).sorted() == pair)
        expect count <= if cross(panel, wall, 1e-4, -1e-4) { 1 } else { 0 }

        // A shallower pair may both end inside the other's board.
        is_steep = spot(panel.print_faces).cross(spot(wall.print_faces)).length() > 0.5
        if is_steep and cross(panel, wall, 1.0, 1.0, clearance: graze) {
          expect count == 1
          crossed_count += 1
        }
      }
    }
  }

  expect crossed_count > 1000
}
