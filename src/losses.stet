// What a page remembers of the shared blocks that it has lost. That shows which pages once had a
// banner (doubts.stet), and whether the last page to drop a block has changed.
import ./banners
import ./blocks { Key }
import ./doubts { Evidence }
import ./edits { PageEdits }
import ./pages { Page }
import ./upgrade

pub data Losses {
  banners: Set<Key> = Set(),          // those that it has lost, while other pages still have them
  own_drops: Set<Key>? = Set<Key>(),  // those that it advanced for losing, when it last lost them
}

pub fn Losses.with_banners(self, lost: [Key]) -> Losses {
  var losses = self
  losses.banners.extend(lost)
  losses
}

fn own_drops(page: Page) -> Set<Key> { page.losses.own_drops else upgrade.likely_drops(page) }

// A page's own drops, once its edits have been reviewed and accepted.
pub fn own_drops_after(earlier: Page, page_edits: PageEdits) -> Set<Key> {
  gone = Set.of(page_edits.lost()).difference(page_edits.kept)
  own_drops(earlier).difference(gone).union(gone.difference(page_edits.banner_keys))
}

// The blocks that the last page to have them has lost, after the others all advanced for that.
pub fn last_drops(known: [Page], build: [PageEdits?], now: Moment) -> Set<Key> {
  var lost = Set<Key>(), sources = Set<Size>()
  for each in build {
    page = each else continue
    lost.extend(page.lost())
    sources.add(page.source)
  }

  wanted = dropped_anywhere(known).intersection(lost)
  if wanted.is_empty() { return wanted }

  var holders = Map<Key, Set<Key>>(), advanced = Set<Key>()
  for source, page in known {
    shown = banners.keys_in(page.blocks).intersection(wanted)
    advanced.add_all(own_drops(page).difference(shown))
    if shown.is_empty() or not (sources.has(source) or doubts.is_recent(page, now)) { continue }

    text = blocks.fingerprint(page.blocks)
    for key in shown { holders.get_or_insert(key, Set()).add(text) }
  }

  advanced.difference(lost_quietly(known, wanted)).filter(key => holders.get(key)?.size == 1)
}

fn dropped_anywhere(known: [Page]) -> Set<Key> {
  Set.of(known.flat_map(page => own_drops(page).keys()))
}

// Those of the `wanted` blocks that some page is known to have lost without advancing for it.
fn lost_quietly(known: [Page], wanted: Set<Key>) -> Set<Key> {
  var found = Set<Key>()
  for page in known {
    lost = page.losses.banners.intersection(wanted).difference(own_drops(page))
    if not lost.is_empty() { found.add_all(lost.difference(banners.keys_in(page.blocks))) }
  }

  found
}

// Forgets the lost banners that no recent page has. If some page lost one of those quietly, the
// others' own drops of it go too, or it would seem that they had all advanced for it.
pub fn forget_stale(edit all: [Page], evidence: Evidence) {
  claim every at, page in all { page.differs_only_in_losses((old all)[at]) }

  stale = dropped_anywhere(all).filter(key => not evidence.is_worth_remembering(key))
  unsure = lost_quietly(all, stale)
  for edit page in all {
    page.losses.own_drops = own_drops(page).difference(unsure)
    page.losses.banners.retain(key => evidence.is_worth_remembering(key))
  }
}
