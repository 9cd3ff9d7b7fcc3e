// The changes that have advanced a page, and the date that they and any corrections give it.
import bytes { Bytes }
import time { Date }
import zone { Zone }
import ./changes { Change }

// A page's date before the first change in its history. That's when it was first seen, unless an
// earlier release had seen it change.
pub data Origin { date: Moment, is_change: Bool }

// The date that a page is listed with, and where that comes from.
pub type Dated = changed(Moment) | given(Date) | first_seen(Moment)

pub fn Dated.day(self, local: Zone) -> Date {
  match self {
    :changed(moment) | :first_seen(moment) => local.to_local(moment).date
    :given(day) => day
  }
}

pub fn Dated.moment(self, local: Zone) -> Moment {
  match self {
    :changed(moment) | :first_seen(moment) => moment
    :given(day) => local.start_of_day(day)
  }
}

pub type History {
  pub readonly changes: List<Change> = [],  // oldest first
  inherited: Size = 0,  // how many of those were made by the page that this is a copy of
  pub readonly given: Date? = none,
}

pub History is Bytes

pub fn History.new() -> History { History {} }

pub fn History.add(edit self, take change: Change) { @changes.push(change) }

// The page is a copy of the one that had `original`.
pub fn History.inherit(edit self, original: History) { @inherited = original.changes.size }

pub fn History.own_changes(self) -> [Change] { @changes[@inherited..] }

pub fn History.give(edit self, day: Date) { @given = day }

pub fn History.dated(self, origin: Origin) -> Dated {
  if @changes.last() is some(change) { return :changed(change.date) }
  if origin.is_change { return :changed(origin.date) }
  if @given is some(day) { :given(day) } else { :first_seen(origin.date) }
}
