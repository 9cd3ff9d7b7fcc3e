// Sets two versions of a page side by side, in the form that its date is decided from.
import ./blocks { Block, Key }
import ./dating { Comparison, Passage }

pub fn of(earlier: [Block], later: [Block], banner_keys: Set<Key>) -> Comparison {
  Comparison { before: passages(earlier, banner_keys), after: passages(later, banner_keys) }
}

fn passages(all: [Block], banner_keys: Set<Key>) -> List<Passage> {
  keys = blocks.keys(all)
  List.filled_by(all.size, at => {
    Passage {
      text: all[at].text,
      wording: all[at].wording(),
      is_own: not banner_keys.has(keys[at]),
    }
  })
}
