// The story that's open, and what's selected in it.
import ../rules/changes { Change }
import ../rules/findings { Subject, try_everywhere }
import ../rules/sample

pub var current = sample.lighthouse()
pub var selection: Subject? = none
pub live outcomes = try_everywhere(@current)

pub fn make(change: Change) { @current = change.applied_to(@current) }

pub fn select(subject: Subject?) { @selection = subject }
