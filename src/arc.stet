// Follows a circular arc with straight pieces.
import extra/space { angle_of, direction_from_degrees }
import ./design { max_coordinate }
import ./patch { Point }
import ./tolerances { is_past }

// No piece is farther than this from its arc. That leaves room to tell an end that's within 0.01 mm
// of the arc from one that's 0.02 mm away.
const max_sag = 0.004

// It goes counterclockwise, and `start` is the direction of `from` as seen from the center. The
// center isn't kept, since a shallow arc's is too far away to measure from.
data Arc { from: Point, to: Point, radius: F64, start: F64, sweep: F64 }

pub fn is_on_sheet(point: Point) -> Bool {
  not is_past(point.x.abs(), max_coordinate) and not is_past(point.y.abs(), max_coordinate)
}

// Goes counterclockwise from one angle to the other, and all the way around if they're the same
// direction. Returns none if it leaves the sheet.
pub fn around(center: Point, radius: F64, start_angle: F64, end_angle: F64) -> List<Point>? {
  (start, end) = (start_angle.floor_mod(360.0), end_angle.floor_mod(360.0))
  sweep = (end - start).floor_mod(360.0)
  Arc {
    from: center + direction_from_degrees(start) * radius,
    to: center + direction_from_degrees(end) * radius,
    radius,
    start,
    sweep: if sweep < 1e-10 { 360.0 } else { sweep },
  }.points()
}

// A bulge is the tangent of a quarter of the arc's angle, and is negative if it goes clockwise.
// Returns none if it leaves the sheet.
pub fn bulging(from: Point, to: Point, bulge: F64) -> List<Point>? {
  if bulge < 0.0 { return (try bulging(to, from, -bulge)).reversed() }

  chord = (to - from).length()
  if bulge * chord / 2.0 <= max_sag { return [from, to] }

  sweep = 4.0 * bulge.atan().to_degrees()
  start = angle_of(to - from).to_degrees() - 90.0 - sweep / 2.0
  Arc { from, to, radius: radius_of(from, to, bulge), start, sweep }.points()
}

pub fn radius_of(from: Point, to: Point, bulge: F64) -> F64 {
  if bulge == 0.0 {
    F64.infinity()
  } else {
    (to - from).length() * (bulge + 1.0 / bulge).abs() / 4.0
  }
}

// The points between the ends depend only on the circle, so arcs that overlap have the same ones.
fn Arc.points(self) -> List<Point>? {
  if not is_on_sheet(@from) or not is_on_sheet(@to) or not @radius.is_finite() { return none }

  step = 90.0 / max((90.0 / (8.0 * max_sag / @radius).sqrt().to_degrees()).ceil(), 1.0)
  var points: List<Point> = [@from], turned = step - @start.floor_mod(step)
  while turned < @sweep {
    chord = 2.0 * @radius * (turned / 2.0).to_radians().sin()
    point = @from + direction_from_degrees(@start + 90.0 + turned / 2.0) * chord
    if not is_on_sheet(point) { return none }

    points.push(point)
    turned += step
  }

  points + [@to]
}
