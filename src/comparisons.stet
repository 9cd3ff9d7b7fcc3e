// Sets two versions of a page side by side, in the form that its date is decided from.
import ./blocks { Block, Key }
import ./dating { Comparison, Passage }

pub fn of(earlier: [Block], later: [Block], banner_keys: Set<Key>) -> Comparison {
  claim stand_for(result.before, earlier, banner_keys)
  claim stand_for(result.after, later, banner_keys)

  Comparison { before: passages(earlier, banner_keys), after: passages(later, banner_keys) }
}

// No block is dropped, added, moved or reworded, and only those with a banner's key are set aside.
pub spec fn stand_for(listed: [Passage], all: [Block], banner_keys: Set<Key>) -> Bool {
  listed.size == all.size and every at, block in all {
    listed[at].text == block.text
      and listed[at].wording == (block.stampless else block.text)
      and listed[at].is_own == not banner_keys.has(blocks.key_of(all, at))
  }
}

fn passages(all: [Block], banner_keys: Set<Key>) -> List<Passage> {
  claim stand_for(result, all, banner_keys)

  keys = blocks.keys(all)
  List.filled_by(all.size, at => {
    Passage {
      text: all[at].text,
      wording: all[at].wording(),
      is_own: not banner_keys.has(keys[at]),
    }
  })
}
