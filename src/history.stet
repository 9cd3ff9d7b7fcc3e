// The changes that have advanced a page.
import bytes { Bytes }
import ./changes { Change }

// A page's date before the first change in its history. That's when it was first seen, unless an
// earlier release had seen it change.
pub data Origin { date: Moment, is_change: Bool }

pub type History {
  pub readonly changes: List<Change> = [],  // oldest first
}

pub History is Bytes

pub fn History.new() -> History { History {} }

pub fn History.add(edit self, take change: Change) { @changes.push(change) }
