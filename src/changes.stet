// One change that advanced a page, with all the passages that it removed and added.
import diff
import unicode
import ./dating { Comparison, Passage }

// One side is empty if the passage was added or removed. Both have one that changed column.
pub data Excerpt { before: Text, after: Text }

// The path and the title are those that the page had then.
pub data Change {
  path: Text,
  title: Text,
  date: Moment,
  excerpts: List<Excerpt>,
  alters_numbers: Bool,  // its removed and its added passages differ in those, stamps aside
  is_dismissed: Bool = false,
}

pub fn Change.of(path: Str, title: Str, date: Moment, comparison: Comparison) -> Change {
  claim result.date == date and not result.is_dismissed

  (before, after) = (dating.own(comparison.before), dating.own(comparison.after))
  wordings = Map.of(before, passage => (passage.text, passage.wording))
  after_wordings = after.map(passage => copy (wordings.get(passage.text) else passage.wording))
  steps = diff.items(before.map(passage => passage.wording), after_wordings)

  lost = steps.filter_map(step => if step is :removed(at) { before[at].wording[..] } else { none })
  gained = steps.filter_map(step => if step is :added(at) { after_wordings[at][..] } else { none })
  alters_numbers = numbers(lost) != numbers(gained)
  Change { path, title, date, excerpts: excerpts(before, after, steps), alters_numbers }
}

// The words that have a digit, in order.
fn numbers(wordings: [Str]) -> List<Str> {
  wordings.flat_map(wording => wording.words().filter(word => is_number(word)))
}

pub fn is_number(word: Str) -> Bool { word.chars.any(c => is_numeral(c)) }

// A dose may be written as ½.
fn is_numeral(c: Char) -> Bool {
  unicode.category(c) is :decimal_number | :letter_number | :other_number
}

fn excerpts(before: [Passage], after: [Passage], steps: [diff.ItemChange]) -> List<Excerpt> {
  var found = List<Excerpt>()
  for run in steps.chunks_by(step => step is :same(_, _)) {
    var removed = List<Text>(), added = List<Text>()
    for step in run {
      if step is :same(was, now) and before[was].has_changed_column(after[now]) {
        found.push(Excerpt { before: before[was].text, after: after[now].text })
      }

      if step is :removed(at) { removed.push(before[at].text) }
      if step is :added(at) { added.push(after[at].text) }
    }

    for at in 0..max(removed.size, added.size) {
      found.push(Excerpt { before: removed.get(at) else "", after: added.get(at) else "" })
    }
  }

  found
}

pub fn Change.removed(self) -> List<Text> {
  @excerpts.map(excerpt => excerpt.before).filter(text => not text.is_empty())
}

pub fn Change.added(self) -> List<Text> {
  @excerpts.map(excerpt => excerpt.after).filter(text => not text.is_empty())
}

// Which changes an editor means.
pub data Filter { texts: List<Text>, since: Moment? = none }

// It's recent enough, and has passages, each of which has one of the editor's texts.
pub spec fn Filter.names(self, change: Change) -> Bool {
  if @since is some(start) and change.date < start { return false }
  change.excerpts.size > 0 and every excerpt in change.excerpts {
    (excerpt.before == "" or any text in @texts { excerpt.before.contains(text) })
      and (excerpt.after == "" or any text in @texts { excerpt.after.contains(text) })
  }
}

pub fn Filter.matches(self, change: Change) -> Bool {
  claim result == @names(change)

  (if @since is some(start) { change.date >= start } else { true })
    and not change.excerpts.is_empty()
    and change.excerpts.all(excerpt => @covers(excerpt.before) and @covers(excerpt.after))
}

fn Filter.covers(self, passage: Str) -> Bool {
  passage.is_empty() or @texts.any(text => passage.contains(text))
}
