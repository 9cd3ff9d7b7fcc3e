// One change that advanced a page, with all the passages that it removed and added.
import diff
import ./dating { Comparison, Passage }

// One side is empty if the passage was added or removed.
pub data Excerpt { before: Text, after: Text }

// The path and the title are those that the page had then.
pub data Change { path: Text, title: Text, date: Moment, excerpts: List<Excerpt> }

pub fn Change.of(path: Str, title: Str, date: Moment, comparison: Comparison) -> Change {
  claim result.date == date

  all = excerpts(dating.own(comparison.before), dating.own(comparison.after))
  Change { path, title, date, excerpts: all }
}

fn excerpts(before: [Passage], after: [Passage]) -> List<Excerpt> {
  wordings = Map.of(before, passage => (passage.text, passage.wording))
  after_wordings = after.map(passage => copy (wordings.get(passage.text) else passage.wording))
  steps = diff.items(before.map(passage => passage.wording), after_wordings)

  var found = List<Excerpt>()
  for run in steps.split_where(step => step is :same(_, _)) {
    var removed = List<Text>(), added = List<Text>()
    for step in run {
      if step is :removed(at) { removed.push(before[at].text) }
      if step is :added(at) { added.push(after[at].text) }
    }

    for at in 0..max(removed.size, added.size) {
      found.push(Excerpt { before: removed.get(at) else "", after: added.get(at) else "" })
    }
  }

  found
}

pub fn Change.removed(self) -> List<Text> {
  @excerpts.map(excerpt => excerpt.before).filter(text => not text.is_empty())
}

pub fn Change.added(self) -> List<Text> {
  @excerpts.map(excerpt => excerpt.after).filter(text => not text.is_empty())
}
