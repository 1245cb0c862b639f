import ./tolerances { hair }

// Rounds a measurement for a report. Adding 0 turns a -0 into 0.
pub fn rounded(value: F64, places: Int) -> F64 {
  require 0 <= places <= 15

  value.round_to(places) + 0.0
}

expect "{rounded(-1e-9, 3)} {rounded(0.1 + 0.2, 3)}" == "0 0.3"

// Rounds a measurement that has an upper limit. If it meets the limit, rounding never takes it
// past.
pub fn rounded_within(value: F64, places: Int, limit: F64) -> F64 {
  require 0 <= places <= 15

  claim if value <= limit { not (result > limit) }
  claim identical(result, rounded(value, places)) or value <= result + 1e-7

  nearest = rounded(value, places)
  if nearest > limit and value <= limit + hair { limit } else { nearest }
}
