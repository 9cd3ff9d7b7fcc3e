// Learns which blocks are shared banners, from how many pages have them.
import ./blocks { Block, Key }
import ./census { Census, Entry }
import ./pages { Found }

// Sets `is_shared` on the blocks of a build, and returns the count that it went by.
pub fn mark(edit build: [Found]) -> Census {
  claim pages.read_alike(build, old build)
  claim every at, found in build {
    differ_only_in_sharing(found.document.blocks, (old build)[at].document.blocks)
  }

  counted = Census.of(build.map(found => {
    all = found.document.blocks
    Entry { path: found.path, text: blocks.fingerprint(all), sightings: census.sightings(all) }
  }))

  for edit found in build { mark_page(edit found.document.blocks, found.path, counted) }

  counted
}

fn mark_page(edit all: [Block], path: Str, counted: Census) {
  claim differ_only_in_sharing(all, old all)

  seen = census.sightings(all)
  for at, edit block in all { block.is_shared = counted.is_shared(path, seen[at]) }

  // If that leaves only headings, the section's pages are variants of one text, as a page and its
  // printable version are.
  if all.all(block => block.is_shared or block.is_heading) {
    for at, edit block in all { block.is_shared = counted.is_site_wide(seen[at]) }
  }
}

pub spec fn differ_only_in_sharing(first: [Block], second: [Block]) -> Bool {
  first.size == second.size and every at in 0..first.size {
    identical(first[at], Block { ..second[at], is_shared: first[at].is_shared })
  }
}

// A banner stays one while it's on the page, even after the other pages have moved on to the next.
pub fn carry_over(earlier: [Block], edit later: [Block]) {
  claim differ_only_in_sharing(later, old later)

  banner_keys = shared_keys(earlier, [])
  keys = blocks.keys(later)
  for at, edit block in later {
    if block.zone is not :pinned and banner_keys.has(keys[at]) { block.is_shared = true }
  }
}

// What's shared in one version is a banner in both, so that a page doesn't change just because
// other pages have taken up one of its blocks.
pub fn shared_keys(earlier: [Block], later: [Block]) -> Set<Key> {
  claim every key: Key { result.has(key) == is_banner(earlier, later, key) }

  var shared = Set<Key>(), pinned = Set<Key>()
  add_keys(earlier, edit shared, edit pinned)
  add_keys(later, edit shared, edit pinned)
  shared.difference(pinned)
}

// Only a block that's marked as shared makes a banner, and one that's pinned is never one.
pub spec fn is_banner(earlier: [Block], later: [Block], key: Key) -> Bool {
  (has_shared(earlier, key) or has_shared(later, key))
    and not (has_pinned(earlier, key) or has_pinned(later, key))
}

spec fn has_shared(all: [Block], key: Key) -> Bool {
  any at, block in all { blocks.key_of(all, at) == key and block.is_shared }
}

spec fn has_pinned(all: [Block], key: Key) -> Bool {
  any at, block in all { blocks.key_of(all, at) == key and block.zone is :pinned }
}

fn add_keys(all: [Block], edit shared: Set<Key>, edit pinned: Set<Key>) {
  claim every key: Key {
    shared.has(key) == ((old shared).has(key) or has_shared(all, key))
  }

  claim every key: Key {
    pinned.has(key) == ((old pinned).has(key) or has_pinned(all, key))
  }

  keys = blocks.keys(all)
  for at, block in all {
    invariant every key: Key {
      shared.has(key)
        == ((old shared).has(key) or any i in 0..at { keys[i] == key and all[i].is_shared })
    }

    invariant every key: Key {
      pinned.has(key)
        == ((old pinned).has(key) or any i in 0..at { keys[i] == key and all[i].zone is :pinned })
    }

    if block.is_shared { shared.add(keys[at]) }
    if block.zone is :pinned { pinned.add(keys[at]) }
  }
}
