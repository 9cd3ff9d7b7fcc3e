// Sets two versions of a page side by side, in the form that its date is decided from.
import ./blocks { Block, Key }
import ./dating { Comparison, Passage }

pub fn of(earlier: [Block], later: [Block], banner_keys: Set<Key>) -> Comparison {
  claim stand_for(result.before, earlier, banner_keys)
  claim stand_for(result.after, later, banner_keys)

  Comparison {
    before: passages(earlier, later, banner_keys),
    after: passages(later, earlier, banner_keys),
  }
}

// No block is dropped, added, moved or reworded, and only those with a banner's key are set aside.
pub spec fn stand_for(listed: [Passage], all: [Block], banner_keys: Set<Key>) -> Bool {
  listed.size == all.size and every at, block in all {
    listed[at].text == block.text
      and listed[at].wording == (block.stampless else block.text)
      and listed[at].place == block.place
      and listed[at].is_own == not banner_keys.has(blocks.key_of(all, at))
  }
}

fn passages(all: [Block], other: [Block], banner_keys: Set<Key>) -> List<Passage> {
  claim stand_for(result, all, banner_keys)

  keys = blocks.keys(all)
  pushes = count_pushes(all, keys, other, banner_keys)
  List.filled_by(all.size, at => {
    Passage {
      text: all[at].text,
      wording: all[at].wording(),
      is_own: not banner_keys.has(keys[at]),
      place: all[at].place,
      pushes: pushes[at],
    }
  })
}

// For each block, how many of the banners before it in its band aren't in the other version.
fn count_pushes(all: [Block], keys: [Key], other: [Block], banner_keys: Set<Key>) -> List<Int> {
  var pushes = List.filled(all.size, 0), in_band = Map<Int, Int>()
  if all.all(block => block.place is none) { return pushes }

  in_other = Set.of(blocks.keys(other))
  for at, block in all {
    band = (block.place else continue).band
    pushes[at] = in_band.get(band) else 0
    if banner_keys.has(keys[at]) and not in_other.has(keys[at]) { in_band.increment(band) }
  }

  pushes
}

// The keys of the banners that are in both versions, in different columns.
pub fn banners_in_new_columns(earlier: [Block], later: [Block], banner_keys: Set<Key>) -> Set<Key> {
  var moved = Set<Key>(), was_at = Map<Key, Size>()
  if later.all(block => block.place is none) { return moved }

  compared = of(earlier, later, banner_keys)
  for at, key in blocks.keys(earlier) {
    if banner_keys.has(key) { was_at[key] = at }
  }

  for at, key in blocks.keys(later) {
    if compared.before[was_at.get(key) else continue].has_changed_column(compared.after[at]) {
      moved.add(key)
    }
  }

  moved
}
