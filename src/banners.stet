// Learns which blocks are shared banners, from how many pages have them.
import ./blocks { Block, Key }
import ./census { Census, Entry }
import ./pages { Found }

// Sets `is_shared` on the blocks of a build, and returns the count that it went by.
pub fn mark(edit build: [Found]) -> Census {
  var entries = List<Entry>(), seen = Set<Key>()
  for found in build {
    // A page that's published at several paths counts once, or all its text would look shared.
    fingerprint = blocks.fingerprint(found.document.blocks)
    if seen.has(fingerprint) { continue }
    seen.add(fingerprint)
    entries.push(Entry { path: found.path, sightings: census.sightings(found.document.blocks) })
  }

  counted = Census.of(entries)
  for edit found in build { mark_page(edit found.document.blocks, found.path, counted) }
  counted
}

fn mark_page(edit all: [Block], path: Str, counted: Census) {
  seen = census.sightings(all)
  for at, edit block in all { block.is_shared = counted.is_shared(path, seen[at]) }

  // If that leaves only headings, the section's pages are variants of one text, as a page and its
  // printable version are.
  if all.all(block => block.is_shared or block.is_heading) {
    for at, edit block in all { block.is_shared = counted.is_site_wide(seen[at]) }
  }
}

// A banner stays one while it's on the page, even after the other pages have moved on to the next.
pub fn carry_over(earlier: [Block], edit later: [Block]) {
  banner_keys = shared_keys(earlier, [])
  keys = blocks.keys(later)
  for at, edit block in later {
    if block.zone is not :pinned and banner_keys.has(keys[at]) { block.is_shared = true }
  }
}

// What's shared in one version is a banner in both, so that a page doesn't change just because
// other pages have taken up one of its blocks.
pub fn shared_keys(earlier: [Block], later: [Block]) -> Set<Key> {
  var shared = Set<Key>(), pinned = Set<Key>()
  for version in [earlier, later] {
    for at, key in blocks.keys(version) {
      if version[at].is_shared { shared.add(key) }
      if version[at].zone is :pinned { pinned.add(key) }
    }
  }

  shared.difference(pinned)
}
