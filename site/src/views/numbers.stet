// Conversions between the rules' whole numbers and the browser's.

pub fn ratio(part: Int, total: Int) -> F64 { F64(part) / F64(total) }

// The bounds only matter if an element had no size to divide by.
pub fn nearest(number: F64) -> Int { number.round().to_int_clamped(-1_000_000_000, 1_000_000_000) }
