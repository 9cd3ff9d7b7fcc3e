// Learns which blocks are shared banners, from how many pages have them.
import ./blocks { Block, Key }
import ./census { Census, Entry }
import ./pages { Found }

// Sets `is_shared` on the blocks of a build, and returns the count that it went by.
pub fn mark(edit build: [Found]) -> Census {
  claim pages.read_alike(build, old build)
  claim every at, found in build {
    differ_only_in_sharing(found.document.blocks, (old build)[at].document.blocks)
  }

  entries = build.map(found => {
    all = found.document.blocks
    Entry { path: found.path, text: blocks.fingerprint(all), sightings: census.sightings(all) }
  })

  counted = Census.of(entries)
  for at, edit found in build { mark_page(edit found.document.blocks, entries[at], counted) }

  sharers = count_sharers(build, entries)
  for at, edit found in build {
    unmark_variant(edit found.document.blocks, entries[at], counted, sharers)
  }

  counted
}

fn mark_page(edit all: [Block], page: Entry, counted: Census) {
  claim differ_only_in_sharing(all, old all)

  for at, edit block in all {
    block.is_shared = counted.is_shared(page.path, page.sightings[at])
  }
}

// Nothing of its own is left but headings.
fn is_bare(all: [Block]) -> Bool { all.all(block => block.is_shared or block.is_heading) }

// How many of the pages that share a block are bare, and how many aren't.
type Sharers { bare: Int = 0, full: Int = 0 }

fn count_sharers(build: [Found], entries: [Entry]) -> Map<Key, Sharers> {
  var counts = Map<Key, Sharers>(), seen = Set<Key>()
  for at, page in entries {
    if not seen.add(page.text) { continue }
    all = build[at].document.blocks
    is_page_bare = is_bare(all)
    for block_at, block in all {
      if not block.is_shared { continue }
      edit count = counts.get_or_insert(page.sightings[block_at].key, Sharers {})
      if is_page_bare { count.bare += 1 } else { count.full += 1 }
    }
  }

  counts
}

// A section's bare pages may be variants of one text, as a page and its printable version are. But
// an index is bare too, and has the notice that the section's full pages have.
fn unmark_variant(edit all: [Block], page: Entry, counted: Census, sharers: Map<Key, Sharers>) {
  claim differ_only_in_sharing(all, old all)

  if not is_bare(all) { return }
  for at, edit block in all {
    count = sharers.get(page.sightings[at].key) else continue
    is_notice = count.full >= census.min_sharers or count.full > count.bare
    if not is_notice and not counted.is_site_wide(page.sightings[at]) { block.is_shared = false }
  }
}

pub spec fn differ_only_in_sharing(first: [Block], second: [Block]) -> Bool {
  first.size == second.size and every at in 0..first.size {
    identical(first[at], Block { ..second[at], is_shared: first[at].is_shared })
  }
}

// A banner stays one while it's on the page, even after the other pages have moved on to the next.
pub fn carry_over(earlier: [Block], edit later: [Block]) {
  claim differ_only_in_sharing(later, old later)

  banner_keys = keys_in(earlier)
  keys = blocks.keys(later)
  for at, edit block in later {
    if block.zone is not :pinned and banner_keys.has(keys[at]) { block.is_shared = true }
  }
}

// The banners of one version.
pub fn keys_in(version: [Block]) -> Set<Key> { shared_keys(version, []) }

// What's shared in one version is a banner in both, so that a page doesn't change just because
// other pages have taken up one of its blocks.
pub fn shared_keys(earlier: [Block], later: [Block]) -> Set<Key> {
  claim every key: Key { result.has(key) == is_banner(earlier, later, key) }

  var shared = Set<Key>(), pinned = Set<Key>()
  add_keys(earlier, edit shared, edit pinned)
  add_keys(later, edit shared, edit pinned)
  shared.difference(pinned)
}

// Only a block that's marked as shared makes a banner, and one that's pinned is never one.
pub spec fn is_banner(earlier: [Block], later: [Block], key: Key) -> Bool {
  (has_shared(earlier, key) or has_shared(later, key))
    and not (has_pinned(earlier, key) or has_pinned(later, key))
}

spec fn has_shared(all: [Block], key: Key) -> Bool {
  any at, block in all { blocks.key_of(all, at) == key and block.is_shared }
}

spec fn has_pinned(all: [Block], key: Key) -> Bool {
  any at, block in all { blocks.key_of(all, at) == key and block.zone is :pinned }
}

fn add_keys(all: [Block], edit shared: Set<Key>, edit pinned: Set<Key>) {
  claim every key: Key {
    shared.has(key) == ((old shared).has(key) or has_shared(all, key))
  }

  claim every key: Key {
    pinned.has(key) == ((old pinned).has(key) or has_pinned(all, key))
  }

  keys = blocks.keys(all)
  for at, block in all {
    invariant every key: Key {
      shared.has(key)
        == ((old shared).has(key) or any i in 0..at { keys[i] == key and all[i].is_shared })
    }

    invariant every key: Key {
      pinned.has(key)
        == ((old pinned).has(key) or any i in 0..at { keys[i] == key and all[i].zone is :pinned })
    }

    if block.is_shared { shared.add(keys[at]) }
    if block.zone is :pinned { pinned.add(keys[at]) }
  }
}
