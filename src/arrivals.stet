// Spots new text that may only be a banner's arrival, in a build that didn't finish.
//
// The pages are counted again, as if each unfinished one had gained the text too.
import ./banners
import ./blocks { Block, Key }
import ./census { Census, Entry, Sighting }
import ./doubts
import ./edits { PageEdits }
import ./pages { Found, Page }
import ./witnesses

// What a build has done with a page.
pub type Standing = whole | left | broken | missing

// All of this is only about the blocks that some page has gained, or that a new page has.
pub type Arrivals {
  was_shared: Map<Key, Bool>,  // for those that the site already had, whether they were banners
  widespread: Set<Key>,        // those that two or more pages have gained
  without_left: Census,        // the pages that were left count as they are
  with_left: Census,           // they count as unfinished
  // those that are new to the site, and may be banners
  pub readonly newcomers: Set<Key> = Set(),
}

// `build_edits` and `standings` have an item for each page of the build.
pub fn Arrivals.of(
  known: [Page],
  build: [Found],
  build_edits: [PageEdits?],
  standings: [Standing],
  now: Moment,
) -> Arrivals {
  gains = List.filled_by(build.size, at => {
    page = build_edits[at] else return census.sightings(build[at].document.blocks)
    census.gained(known[page.source].blocks, build[at].document.blocks)
  })

  wanted = Set.of(gains.flat_map(page => page.map(gain => gain.key)))
  was_shared = already_had(known, wanted, now)

  var widespread = Set<Key>(), first_gainer = Map<Key, Key>()
  for at, found in build {
    // If its file's time hasn't moved on, the others' times say nothing.
    if standings[at] is :left { continue }
    is_held = known[(build_edits[at] else continue).source].is_held()
    text = blocks.fingerprint(found.document.blocks)
    for gain in gains[at] {
      // While this page was held, another that gained the block may have been let through.
      has_company =
        first_gainer.get_or_insert(gain.key, text) != text or (is_held and was_shared.has(gain.key))
      if has_company { widespread.add(gain.key) }
    }
  }

  listed = roll(known, build, build_edits, standings, wanted, now)
  var arrivals = Arrivals {
    was_shared,
    widespread,
    without_left: count(listed, [:broken, :missing]),
    with_left: count(listed, [:broken, :missing, :left]),
  }

  for at, found in build {
    if standings[at] is :broken { continue }
    for gain in gains[at] {
      if not arrivals.was_shared.has(gain.key) and arrivals.would_be_banner(found.path, gain) {
        arrivals.newcomers.add(gain.key)
      }
    }
  }

  arrivals
}

fn already_had(known: [Page], wanted: Set<Key>, now: Moment) -> Map<Key, Bool> {
  var was_shared = Map<Key, Bool>()
  for page in known {
    if not doubts.is_recent(page, now) { continue }
    for at, key in blocks.keys(page.blocks) {
      if not wanted.has(key) { continue }
      was_shared[key] = page.blocks[at].is_shared or was_shared.get(key) == true
    }
  }

  was_shared
}

// Every page that a whole build would have had.
fn roll(
  known: [Page],
  build: [Found],
  build_edits: [PageEdits?],
  standings: [Standing],
  wanted: Set<Key>,
  now: Moment,
) -> List<(Standing, Entry)> {
  var listed = List<(Standing, Entry)>(), sources = Set<Size>(), next_text = Map<Key, Key>()
  for at, found in build {
    var text = blocks.fingerprint(found.document.blocks)
    if build_edits[at] is some(page) {
      sources.add(page.source)
      earlier_text = blocks.fingerprint(known[page.source].blocks)
      if standings[at] is :whole { next_text[earlier_text] = text }

      // Pages that are all the same error would have been different pages.
      if standings[at] is :broken { text = earlier_text }
    }

    sightings = census.sightings(found.document.blocks).filter(block => wanted.has(block.key))
    listed.push((standings[at], Entry { path: found.path, text, sightings }))
  }

  for source, page in known {
    if sources.has(source) or not doubts.is_recent(page, now) { continue }
    listed.push(
      (:missing, Entry { path: page.path, text: blocks.fingerprint(page.blocks), sightings: [] })
    )
  }

  // A copy of a page that was written would have been a copy of it again.
  for edit each in listed {
    if each.0 is not :whole { each.1.text = next_text.get(each.1.text) else continue }
  }

  listed.sorted_by(each => each.0 is not :whole)
}

fn count(listed: [(Standing, Entry)], unfinished: [Standing]) -> Census {
  Census.of(listed.map(((standing, entry)) => {
    if unfinished.has(standing) {
      Entry { ..entry, sightings: [], is_unfinished: true }
    } else {
      copy entry
    }
  }))
}

// One page's edit by hand leaves all the others as they were.
fn Arrivals.would_be_banner(self, path: Str, gain: Sighting) -> Bool {
  if @widespread.has(gain.key) {
    @with_left.may_be_shared(path, gain)
  } else {
    @without_left.may_be_shared(path, gain)
  }
}

// Whether the page has lost no text of its own, and all that it has gained beside banners would be
// banners too.
pub fn Arrivals.may_explain(self, earlier: Page, found: Found, page_edits: PageEdits) -> Bool {
  claim if result {
    census.gains_block(earlier.blocks, found.document.blocks)
      and not witnesses.loses_own_block(earlier.blocks, found.document.blocks)
  }

  later = found.document.blocks
  if witnesses.has_lost_own_text(earlier.blocks, later) { return false }
  marked = banners.shared_keys(earlier.blocks, later)

  // It may have said a thing twice, and have changed one.
  if census.gained(later, earlier.blocks).any(lost => not marked.has(lost.key)) { return false }

  // If it has taken up a line that was common already, it has changed whatever the others do.
  unsettled = census.gained(earlier.blocks, later).filter(gain => {
    not page_edits.banner_keys.has(gain.key)
      and not (marked.has(gain.key) and @was_shared.get(gain.key) == true)
  })

  not unsettled.is_empty() and unsettled.all(gain => @would_be_banner(found.path, gain))
}
