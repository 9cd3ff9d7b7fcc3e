// Spots a change that may only be a banner's, in a build that has too few sound pages to tell.
//
// A page shows what has become of its banners if the build has written it whole. One that's newly
// missing, broken or left as it was doesn't, and so a new banner may fall short of its count.
import ./banners
import ./blocks { Block, Key }
import ./census
import ./edits { PageEdits }
import ./pages { Found, Page }

// The sound pages that have lost one banner. Identical pages count as one.
data Losers {
  pages: Set<Key> = Set(),
  gained: Map<Key, Int> = Map(),  // how many of them gained each block
}

pub type Witnesses {
  kept: Set<Key> = Set(),    // the banners that are still in place on a page that was written
  left: Set<Key> = Set(),    // those of the pages that were left as they were
  absent: Set<Key> = Set(),  // and those of the pages that are missing or broken
  losers: Map<Key, Losers> = Map(),
}

pub spec fn Witnesses.are_all_there(self) -> Bool { @left.size == 0 and @absent.size == 0 }

pub fn Witnesses.new() -> Witnesses {
  claim result.are_all_there()

  Witnesses {}
}

pub fn Witnesses.add_missing(edit self, page: Page) {
  @absent.add_all(banners.keys_in(page.blocks))
}

pub fn Witnesses.add_found(
  edit self,
  earlier: Page,
  found: Found,
  page_edits: PageEdits,
  is_broken: Bool,
) {
  claim if (old self).are_all_there() and not is_broken and found.written != earlier.written {
    @are_all_there()
  }

  lost = Set.of(page_edits.lost())
  in_place = page_edits.kept.difference(lost)
  if found.written == earlier.written { @left.add_all(in_place) } else { @kept.add_all(in_place) }
  if is_broken {
    @absent.add_all(lost)
    return
  }

  if lost.is_empty() { return }
  text = blocks.fingerprint(found.document.blocks)
  gains = census.gained(earlier.blocks, found.document.blocks)
  for key in lost {
    edit losers = @losers.get_or_insert(key, Losers {})
    if losers.pages.add(text) {
      for gain in gains { losers.gained.increment(gain.key) }
    }
  }
}

// Whether the page has lost a banner that no page has kept, some of whose pages can't say what took
// its place, and has otherwise only gained what all the others that lost it have gained.
pub fn Witnesses.are_too_few(self, earlier: Page, found: Found, page_edits: PageEdits) -> Bool {
  claim if @are_all_there() or loses_own_block(earlier.blocks, found.document.blocks) { not result }
  claim if result {
    any key: Key { page_edits.has_lost(key) }
  }

  if has_lost_own_text(earlier.blocks, found.document.blocks) { return false }
  gains = census.gained(earlier.blocks, found.document.blocks)
    .filter(gain => not page_edits.banner_keys.has(gain.key))
  is_held = earlier.is_held()
  page_edits.lost().any(key => {
    losers = @losers.get(key) else return false

    // An earlier build has shown what took this banner's place.
    if page_edits.lost_late.has(key) and not is_held { return false }

    // One page that's written by itself was probably edited by hand. If its file's time hasn't
    // moved on, the others' times say nothing.
    is_part_of_build = found.written != earlier.written and (losers.pages.size > 1 or is_held)
    not @kept.has(key)
      and (@absent.has(key) or (@left.has(key) and is_part_of_build))
      and gains.all(gain => losers.gained.get(gain.key) == losers.pages.size)
  })
}

// A block that wasn't shared is gone or reworded, as it is when a number in it has changed.
pub spec fn loses_own_block(earlier: [Block], later: [Block]) -> Bool {
  any was in earlier {
    not was.is_shared and every block in later { block.wording() != was.wording() }
  }
}

pub fn has_lost_own_text(earlier: [Block], later: [Block]) -> Bool {
  claim result == loses_own_block(earlier, later)

  wordings = Set.of(later.map(block => "{block.wording()}"))
  earlier.any(block => not block.is_shared and not wordings.has(block.wording()))
}
