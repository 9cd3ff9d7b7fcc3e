// The changes that have advanced a page.
import bytes { Bytes }
import ./changes { Change }

// A page's date before the first change in its history. That's when it was first seen, unless an
// earlier release had seen it change.
pub data Origin { date: Moment, is_change: Bool }

pub type History {
  pub readonly changes: List<Change> = [],  // oldest first
  inherited: Size = 0,  // how many of those were made by the page that this is a copy of
}

pub History is Bytes

pub fn History.new() -> History { History {} }

pub fn History.add(edit self, take change: Change) { @changes.push(change) }

// The page is a copy of the one that had `original`.
pub fn History.inherit(edit self, original: History) { @inherited = original.changes.size }

pub fn History.own_changes(self) -> [Change] { @changes[@inherited..] }
