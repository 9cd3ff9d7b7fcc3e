// Decides a page's date, once each of its blocks is known to be its own or a banner.
import ./blocks { Place }

// A block of one version of a page, as it's compared with another version.
pub data Passage {
  text: Text,
  wording: Text,  // the text, less any build stamps
  is_own: Bool,   // false for a shared banner
  place: Frozen<Place>? = none,
  pushes: Int = 0,  // how many banners before it in its row the other version lacks
}

pub data Comparison { before: List<Passage>, after: List<Passage> }

// A banner that comes or goes may push the text after it along.
pub fn Passage.has_changed_column(self, other: Passage) -> Bool {
  @pushes == other.pushes and blocks.has_changed_column(@place, other.place)
}

// The text counts too, since a date can stay as it is and yet cease to be the build's.
pub fn Passage.says_the_same(self, other: Passage) -> Bool {
  claim result
    == ((@text == other.text or @wording == other.wording) and not @has_changed_column(other))

  (@text == other.text or @wording == other.wording) and not @has_changed_column(other)
}

pub fn own(passages: [Passage]) -> List<Passage> { passages.filter(passage => passage.is_own) }

pub fn Comparison.is_change(self) -> Bool {
  not @is_same_text() and not say_the_same(own(@before), own(@after))
}

pub fn Comparison.is_same_text(self) -> Bool {
  @before.size == @after.size and every at in 0..@before.size {
    @before[at].text == @after[at].text and not @before[at].has_changed_column(@after[at])
  }
}

spec fn keep_columns(before: [Passage], after: [Passage]) -> Bool {
  before.size == after.size and every at in 0..before.size {
    not blocks.has_changed_column(before[at].place, after[at].place)
  }
}

fn say_the_same(before: [Passage], after: [Passage]) -> Bool {
  before.size == after.size and every at in 0..before.size { before[at].says_the_same(after[at]) }
}

// The times that a change may be dated by.
pub data Times {
  was_written: Moment,  // the earlier version's file time
  written: Moment,      // this version's
  now: Moment,
}

// The file's time is best, since the page may be read long after its build. But it's no use if it's
// in the future, or if it hasn't moved on, as when an older release is swapped back in.
pub fn next_date(date: Moment, comparison: Comparison, times: Times) -> Moment {
  claim result >= date
  claim result <= max(times.now, date + 1s)

  if not comparison.is_change() { return date }
  if max(date, times.was_written) < times.written <= times.now { return times.written }
  max(times.now, date + 1s)
}

// However the blocks were classed, a page whose text is as it was keeps its date.
pub proof fn same_text_keeps_the_date(date: Moment, comparison: Comparison, times: Times) {
  require comparison.before.map(passage => passage.text)
    == comparison.after.map(passage => passage.text)
  require keep_columns(comparison.before, comparison.after)

  claim next_date(date, comparison, times) == date
}

// Banners may come, go or change, and so may the stamps in the page's own text.
pub proof fn banners_and_stamps_keep_the_date(date: Moment, comparison: Comparison, times: Times) {
  require comparison.before.filter(passage => passage.is_own).map(passage => passage.wording)
    == comparison.after.filter(passage => passage.is_own).map(passage => passage.wording)
  require keep_columns(
    comparison.before.filter(passage => passage.is_own),
    comparison.after.filter(passage => passage.is_own),
  )

  claim next_date(date, comparison, times) == date
}

// Any other difference in the page's own text advances the date, down to one digit, and whatever
// the clock and the file's time say.
pub proof fn own_change_advances_the_date(date: Moment, comparison: Comparison, times: Times) {
  spec before = comparison.before.filter(passage => passage.is_own)
  spec after = comparison.after.filter(passage => passage.is_own)

  require date < date + 1s  // Moments end in about the year 20,000.
  require comparison.before.map(passage => passage.text)
    != comparison.after.map(passage => passage.text)
  require before.size != after.size or any at in 0..before.size {
    before[at].text != after[at].text and before[at].wording != after[at].wording
  }

  claim next_date(date, comparison, times) > date
}

// So does a passage of its own that's in another column, though every word is as it was. That's
// unless a banner has come or gone before it in its row.
pub proof fn new_column_advances_the_date(
  date: Moment,
  comparison: Comparison,
  times: Times,
  at: Int,
) {
  spec before = comparison.before
  spec after = comparison.after

  require date < date + 1s, 0 <= at < before.size == after.size
  require every i in 0..before.size { before[i].is_own == after[i].is_own }
  require before[at].is_own and before[at].pushes == after[at].pushes
  require before[at].place is some(was)
    and after[at].place is some(now)
    and was.depth == now.depth
    and was.columns != now.columns

  claim next_date(date, comparison, times) > date

  own_passages_pair_up(before, after, at)
}

// If the same positions are the page's own in both versions, so is the comparison at each.
proof fn own_passages_pair_up(before: [Passage], after: [Passage], at: Int) {
  require 0 <= at < before.size == after.size, before[at].is_own
  require every i in 0..before.size { before[i].is_own == after[i].is_own }

  claim if say_the_same(own(before), own(after)) { before[at].says_the_same(after[at]) }

  if at > 0 { own_passages_pair_up(before[1..], after[1..], at - 1) }
}
