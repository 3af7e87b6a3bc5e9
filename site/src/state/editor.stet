// The story that's open.
import ../rules/findings { try_everywhere }
import ../rules/sample

pub var current = sample.lighthouse()
pub live outcomes = try_everywhere(@current)
