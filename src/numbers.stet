// Rounds a measurement for a report. Adding 0 turns a -0 into 0.
pub fn rounded(value: F64, places: Int) -> F64 {
  require 0 <= places <= 15

  value.round_to(places) + 0.0
}

expect "{rounded(-1e-9, 3)} {rounded(0.1 + 0.2, 3)}" == "0 0.3"
