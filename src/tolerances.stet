// How near things have to be to count as the same. These are the tolerances that modules share, and
// one that only a single module needs is at the top of that one. Lengths are in millimeters.

// Two points of a drawing are the same if they're this near.
pub const precision = 0.01

// A piece, an edge or a difference that's smaller than this is only an error of floating point.
pub const hair = 1e-7

// The same for an area, in square millimeters.
pub const speck = 1e-9

// Lines and planes run together if the sine of their angle is at most this, which is about 6°.
pub const max_slope = 0.1

// The allowance is how far board reaches on each side of a panel's plane. What's nearer than that
// is touching the panel, and only what's past it has come out.
pub fn allowance_for(thickness: F64) -> F64 { thickness / 2.0 + precision }

// How far apart two planes can be while their boards may still touch, or both touch a third that's
// between them. Each board reaches by its allowance, and may be drawn off by the precision.
pub fn touching_distance(allowance: F64) -> F64 { 2.0 * (allowance + precision) }

// What's drawn exactly at the margin stays within it, however it was rounded. A NaN is past it.
pub fn is_past(distance: F64, margin: F64) -> Bool { not (distance <= margin + hair) }
