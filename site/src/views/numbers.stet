// Conversions between the rules' whole numbers and the browser's.
import ../rules/axis { Axis }

// A press that moves by fewer pixels than this is a click, and not a drag.
pub const click_slack = 4.0

pub fn ratio(part: Int, total: Int) -> F64 { F64(part) / F64(total) }

// The bounds only matter if an element had no size to divide by.
pub fn nearest(number: F64) -> Int { number.round().to_int_clamped(-1_000_000_000, 1_000_000_000) }

// How far along the timeline a scroll position is, in percent.
pub fn place_on(axis: Axis, scroll: Int) -> F64 { ratio(100 * (scroll - axis.from), axis.length()) }

pub fn span_text(start: Int, end: Int) -> Text { "{start.with_commas()} to {end.with_commas()} px" }
