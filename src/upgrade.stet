// What each older ledger lacks, and what's done about it. Today's rules call this module where they
// may meet such a gap. Those calls do nothing to what today's release recorded, so a reader can
// pass over them.
//
// The releases have no version numbers, so they're counted from 1 here. Today's is release 9, and
// old_ledgers.tests has ledgers from most of the others.
//
//   Releases  What they lack                          What's done about it
//   1         the edges of a row's cells              They're taken from its next version.
//   1         the banners that a page has lost        Those count as forgotten (doubts.stet).
//   1 to 2    where a held page's text was read       It's taken to be the page's path.
//   1 to 2    which pages are placeholders            None is, until it's read again.
//   1 to 3    some banners that have a time of day    `may_have_lost_banner`
//   1 to 3    the shifts that pages made together     `excuse_edits`
//   1 to 3    where a page was first seen             `has_unknown_path`, or it's the page's path.
//   1 to 3    since when a page has had no </html>    It's taken to have none.
//   1 to 3    some text, as in XHTML                  Nothing, so such a page advances once.
//   1 to 5    histories                               A page's last change is its Origin, and
//                                                     `unpruned_entries` keeps their feed.
//   1 to 5    the site's address                      `published_url`
//   1 to 6    since when a page has been outgrown     It counts from the next build.
//   1 to 7    today's rules for stamps                `reread_stamps` and `excuse_edits`
//   1 to 7    the blocks' columns                     They aren't compared in the next version.
//   1 to 7    a page's own drops                      `likely_drops`
//   1 to 7    whether an outgrown page had vanished   `seems_to_have_vanished`
//   1 to 7    the pages that were displaced           Nothing, since those weren't kept.
//   1 to 8    today's layout of a Page                pages_v1.stet converts it as it's read.
part upgrade_stamps

import html
import io
import time { Date }
import ./banners
import ./blocks { Block, Key, Suspect }
import ./documents { Document }
import ./edits { Edit }
import ./feed { Entry }
import ./lines
import ./notation { Day }
import ./pages { Found, Page }
import ./pairing { Sources }
import ./stamps
import ./times

// The releases that may have recorded a page's text, for the gaps that the page doesn't show by
// itself. When stamps are next found differently, add a row, and give the others old stamps.
pub table Release | misses_timed_banners: Bool | lacks_shifts: Bool | has_old_stamps: Bool
    | lacks_vanishings: Bool {
  from_1_to_3 | true  | true  | true  | true
  from_4_to_7 | false | false | true  | true
  from_8_on   | false | false | false | false
}

pub const this_release = Release.from_8_on

// Whether the page has lost a dated block that may have been on every page, each time with a
// different time of day. Any page that was recorded along with it may then have had that banner.
pub fn may_have_lost_banner(earlier: Page, later: [Block]) -> Bool {
  if not earlier.recorded_by.misses_timed_banners { return false }
  wordings = Set.of(later.map(block => "{block.wording()}"))
  earlier.blocks.any(block => {
    not wordings.has(block.wording())
      and times.find(block.text).any(mention => mention.has_clock and not mention.days.is_empty())
  })
}

// Takes out the edits that the other pages may have made while this one was away, without its
// release noticing. `kept` are the banners that are in both versions.
pub fn excuse_edits(earlier: Page, later: [Block], kept: Set<Key>, edit made: List<Edit>) {
  if earlier.recorded_by.lacks_shifts { made.retain(change => not change.is_shift) }
  if earlier.recorded_by.has_old_stamps and not made.is_empty() {
    retimed = retimed_banners(earlier.blocks, later).difference(kept)
    made.retain(change => not retimed.has(change.block.key))
  }
}

// The keys of the blocks that differ from an earlier banner only in times that were masked then.
fn retimed_banners(earlier: [Block], later: [Block]) -> Set<Key> {
  masked = earlier.filter(block => block.is_shared and block.stampless is not none)
  outlines = Set.of(masked.map(block => outline(block.text)))
  var found = Set<Key>()
  for at, key in blocks.keys(later) {
    if later[at].is_shared and outlines.has(outline(later[at].text)) { found.add(key) }
  }

  found
}

// The text with all its times masked.
fn outline(text: Str) -> Text { stamps.masked(text, times.find(text)) }

// If it isn't known where a page was first seen, any other may be a version of it.
pub fn has_unknown_path(first_paths: Set<Text?>) -> Bool { first_paths.has(none) }

// The lost banners that the page's history shows it removing, and so advancing for. Any build then
// records every page's own drops.
pub fn likely_drops(page: Page) -> Set<Key> {
  removed = page.history.changes.flat_map(change => {
    blocks.keys(change.removed().map(text => Block { text }))
  })

  Set.of(removed).intersection(page.losses.banners)
}

// An outgrown page had vanished if the pages that it seemed to become were all written after it
// went.
pub fn seems_to_have_vanished(page: Page, successors: [read Page]) -> Bool {
  if not page.recorded_by.lacks_vanishings { return false }
  since = page.missing_since() else return false
  takeovers =
    successors.filter_map(each => each.history.changes.get(page.history.changes.size)?.date)
  takeovers.min() is some(first) and first > since
}

// The entries of the feed from before histories, less those of the pages that have been pruned.
pub fn unpruned_entries(old_entries: [Entry], all: [Page]) -> List<Entry> {
  old_entries.filter(entry => likeliest_maker(entry, all)?.is_pruned != true)
}

// Such an entry only has the path that its page had then. The page may have moved
// since, and another may have come to that path.
fn likeliest_maker(entry: Entry, all: [Page]) -> read Page? {
  var possible = List<read Page>()
  for page in all {
    origin = page.origin()
    if origin.is_change and origin.date >= entry.date and not page.is_outgrown() {
      possible.push(page)
    }
  }

  possible.max_by(page => {
    is_there = page.path == entry.path
    was_there = is_there or page.lineage.first_path == entry.path
    (was_there, page.origin().date == entry.date, page.title == entry.title, is_there)
  })
}

// The site's address, from the feed in the state's folder. A feed with no entries doesn't give it,
// but then there's nothing to take out. One whose links are spoiled counts as missing.
pub fn published_url(folder: Path) -> Text? {
  atom = io.read("{folder}/feed.atom") catch io.Error { reason: :missing, .. } { return "/" }
  if not atom.contains("<entry>") { return none }
  site_url_of(atom.utf8_lossy()) else "/"
}

// The `site_url` that a feed was rendered with, if it has a sound link to tell by. That's the start
// of the link, as far as gives the feed's id.
pub fn site_url_of(atom: Str) -> Text? {
  (head, rest) = atom.cut_text(`<link href="`)
  link = html.unescape((try rest).cut('"').0)
  for at, byte in link.bytes {
    if byte == '/' and head.contains("<id>{feed.id_for(link[..at])}</id>") {
      return "{link[..at]}/"
    }
  }

  none
}
