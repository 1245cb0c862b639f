// Points where creases meet.
import ../design { Design, Panel, Position }
import ./designs { bend, letter }

// Triangles named a, b, c and so on, which go counterclockwise around the origin.
pub data Fan {
  bearings: List<F64>,  // of the edge that each triangle starts at
  angles: List<F64>,    // of the crease after each triangle, which are positive for a valley
}

// Takes each triangle's angle at the origin. The x axis goes through the middle of the first.
pub fn Fan.of_sectors(sectors: [F64], take angles: List<F64>) -> Fan {
  var bearings: List<F64> = [-sectors[0] / 2.0]
  for i in 1..sectors.size { bearings.push(bearings[i - 1] + sectors[i - 1]) }
  Fan { bearings, angles }
}

// Four creases that fold together, of which the second and the fourth turn by `major`. Opposite
// sectors add up to 180°, so the point folds flat, and this is the known formula for the other two.
pub fn Fan.of_four_creases(a: F64, b: F64, major: F64) -> Fan {
  ratio = ((a + b) / 2.0).to_radians().cos() / ((a - b) / 2.0).to_radians().cos()
  minor = 2.0 * (ratio * (major / 2.0).to_radians().tan()).atan().to_degrees()
  Fan.of_sectors([a, b, 180.0 - a, 180.0 - b], [-minor, major, minor, major])
}

// Each crease is `radius` long, and the board is 0.4 mm thick.
pub fn Fan.design(self, radius: F64) -> Design {
  count = @bearings.size
  rim = @bearings.map(bearing => ray(bearing, radius))
  Design {
    thickness: 0.4,
    panels: List.filled_by(count, i => Panel {
      name: letter(i),
      outline: [(0, 0), rim[i], rim[(i + 1) % count]],
    }),
    creases: List.filled_by(count, i => bend(letter(i), letter((i + 1) % count), @angles[i])),
  }
}

pub fn ray(degrees: F64, length: F64) -> Position {
  (length * degrees.to_radians().cos(), length * degrees.to_radians().sin())
}
