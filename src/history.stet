// The changes that have advanced a page, and the date that they and any corrections give it.
import bytes { Bytes }
import time { Date }
import zone { Zone }
import ./changes { Change, Filter }

// A page's date before the first change in its history. That's when it was first seen, unless it
// had changed before there were histories (upgrade.stet).
pub data Origin { date: Moment, is_change: Bool }

// The date that a page is listed with, and where that comes from.
pub type Dated = changed(Moment) | given(Date) | first_seen(Moment)

pub fn Dated.day(self, local: Zone) -> Date {
  match self {
    :changed(moment) | :first_seen(moment) => local.to_local(moment).date
    :given(day) => day
  }
}

pub fn Dated.moment(self, local: Zone) -> Moment {
  match self {
    :changed(moment) | :first_seen(moment) => moment
    :given(day) => local.start_of_day(day)
  }
}

pub type History {
  pub readonly changes: List<Change> = [],  // oldest first
  inherited: Size = 0,  // how many of those were made by the page that this is a copy of
  pub readonly given: Date? = none,
}
  claim @inherited <= @changes.size  // So a ledger that says otherwise is refused as damaged.

pub History is Bytes

pub fn History.new() -> History { History {} }

pub fn History.add(edit self, take change: Change) { @changes.push(change) }

// The history that a copy of the page starts with.
pub fn History.for_copy(self) -> History { History { ..self, inherited: @changes.size } }

pub fn History.own_changes(self) -> [Change] { @changes[@inherited..] }

// Only the given date, and which changes are dismissed, may differ.
pub spec fn History.is_correction_of(self, was: History) -> Bool {
  @inherited == was.inherited
    and @changes.size == was.changes.size
    and every at, change in @changes {
      identical(change, Change { ..was.changes[at], is_dismissed: change.is_dismissed })
    }
}

// No change is newly dismissed if it has a passage that the editor didn't match, or, unless they
// said so, a changed number.
pub spec fn History.hides_only(self, was: History, filter: Filter, includes_numbers: Bool) -> Bool {
  @changes.size == was.changes.size and every at, change in @changes {
    if change.is_dismissed and not was.changes[at].is_dismissed {
      filter.names(change) and (includes_numbers or not change.alters_numbers)
    }
  }
}

pub fn History.give(edit self, day: Date) { @given = day }

// Whether any change was newly dismissed, and whether any that matched was kept for its numbers.
pub data Dismissal { has_dismissed: Bool = false, has_kept: Bool = false }

pub fn History.dismiss(edit self, filter: Filter, includes_numbers: Bool) -> Dismissal {
  claim @is_correction_of(old self) and @given == old @given
  claim every at, was in old @changes {
    @changes[at].is_dismissed
      == (was.is_dismissed or (filter.names(was) and (includes_numbers or not was.alters_numbers)))
  }

  var dismissal = Dismissal {}
  for edit change in @changes {
    if change.is_dismissed or not filter.matches(change) { continue }
    if change.alters_numbers and not includes_numbers {
      dismissal.has_kept = true
    } else {
      change.is_dismissed = true
      dismissal.has_dismissed = true
    }
  }

  dismissal
}

// Returns whether any change counts again.
pub fn History.restore(edit self, filter: Filter) -> Bool {
  claim @is_correction_of(old self) and @given == old @given
  claim every at, was in old @changes {
    @changes[at].is_dismissed == (was.is_dismissed and not filter.names(was))
  }

  var has_restored = false
  for edit change in @changes {
    if change.is_dismissed and filter.matches(change) {
      change.is_dismissed = false
      has_restored = true
    }
  }

  has_restored
}

pub fn History.dated(self, origin: Origin) -> Dated {
  claim every at, change in @changes {
    if not change.is_dismissed and every i in at + 1..@changes.size { @changes[i].is_dismissed } {
      result == :changed(change.date)
    }
  }

  claim if every change in @changes { change.is_dismissed } {
    match result {
      :changed(date) => origin.is_change and date == origin.date
      :given(day) => not origin.is_change and @given == day
      :first_seen(date) => not origin.is_change and @given is none and date == origin.date
    }
  }

  if @changes.last_where(change => not change.is_dismissed) is some(latest) {
    return :changed(latest.date)
  }

  if origin.is_change { return :changed(origin.date) }
  if @given is some(day) { :given(day) } else { :first_seen(origin.date) }
}
