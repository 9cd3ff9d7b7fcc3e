// Every page that has been seen, and how a new build is taken in.
import bytes { Bytes }
import ./banners
import ./census { Census }
import ./comparisons
import ./dating
import ./doubts { Doubt, Evidence }
import ./edits { PageEdits, SharedEdits }
import ./feed
import ./moves { Sources }
import ./pages { Found, Page }
import ./stamps
import ./upgrade

pub data Ledger {
  pages: List<Page> = [],  // the latest build's, and then the missing ones, latest first
  shared_edits: SharedEdits = SharedEdits.new(),
  entries: List<feed.Entry> = [],
}

pub Ledger is Bytes { is_saved = true }

// What a build did to a page.
pub type Event =
  | added(path: Text)
  | changed(path: Text)
  | held(path: Text, doubt: Doubt)
  | moved(from: Text, to: Text)
  | vanished(path: Text)
  | returned(path: Text)

pub Event is Shown {
  fn text(self) -> LogLine {
    match self {
      :added(path) => "added {path}"
      :changed(path) => "changed {path}"
      :held(path, doubt) => "held {path}, since {doubt.reason}"
      :moved(from, to) => "moved {from} to {to}"
      :vanished(path) => "vanished {path}"
      :returned(path) => "returned {path}"
    }
  }
}

type News { events: List<Event> = [], entries: List<feed.Entry> = [] }

// What has become of a page in the ledger.
type Fate = unseen | outgrown | replaced

// How many pages a whole build is likely to have.
pub fn Ledger.recent_pages(self, now: Moment) -> Size {
  @pages.count(page => doubts.is_recent(page, now))
}

pub fn Ledger.record(edit self, take build: List<Found>, now: Moment) -> List<Event> {
  stamps.mark(edit build)
  counted = banners.mark(edit build)
  sources = moves.trace(@pages, build, now)
  upgrade.reread_stamps(edit @pages, build, sources)

  var edits = compare(@pages, edit build, sources, counted, @shared_edits)
  @shared_edits.review(edit edits, now)
  @take_in(build, edits, now)
}

// Passes on to each page what was learned of its earlier version, and lists its banners' edits.
fn compare(
  known: [Page],
  edit build: [Found],
  sources: Sources,
  counted: Census,
  past: SharedEdits,
) -> List<PageEdits?> {
  var edits = List<PageEdits?>()
  for at, edit found in build {
    if sources[at] is some(source) {
      earlier = known[source]
      stamps.carry_over(earlier.blocks, edit found.document.blocks, found.written)
      banners.carry_over(earlier.blocks, edit found.document.blocks)
      edits.push(PageEdits.of(source, earlier, found, counted, past))
    } else {
      edits.push(none)
    }
  }

  edits
}

// Dates the build's pages, now that they've been marked and paired, and keeps the missing ones.
fn Ledger.take_in(
  edit self,
  take build: List<Found>,
  edits: [PageEdits?],
  now: Moment,
) -> List<Event> {
  evidence = Evidence.of(@pages, build, edits, now)
  var news = News {}
  for at, found in build {
    if edits[at] is none { news.events.push(:added(found.path)) }
  }

  dated = date_all(@pages, build, edits, evidence, now, edit news)
  fates = fates_of(@pages, dated, edits, now)
  known = replace(edit @pages, dated)
  @pages.append(missing(known, fates, now, edit news))
  for edit page in @pages {
    page.former_banners.retain(key => evidence.is_worth_remembering(key))
  }

  feed.add(edit @entries, take news.entries)
  news.events
}

fn date_all(
  known: [Page],
  take build: List<Found>,
  edits: [PageEdits?],
  evidence: Evidence,
  now: Moment,
  edit news: News,
) -> List<Page> {
  var dated = List<Page>()
  for at, found in take build {
    if edits[at] is some(page_edits) {
      var page = revise(known[page_edits.source], found, page_edits, evidence, now, edit news)
      page.former_banners.extend(page_edits.lost())
      dated.push(page)
    } else {
      dated.push(Page.first_seen(found, now))
    }
  }

  dated
}

fn fates_of(known: [Page], dated: [Page], edits: [PageEdits?], now: Moment) -> List<Fate> {
  var fates = List.filled(known.size, Fate.unseen), source_at = Map<Text, Size>()
  for at, page in dated {
    source = (edits[at] else continue).source
    source_at[page.path] = source
    is_outgrown = page.path != known[source].path and page.date != known[source].date
    if fates[source] is not :replaced {
      fates[source] = if is_outgrown { :outgrown } else { :replaced }
    }
  }

  // A stand-in is forgotten, or the next error page would be taken for a copy of it.
  for at, page in known {
    source = source_at.get(page.path) else continue
    if moves.may_stand_in(page, known[source], now) { fates[at] = :replaced }
  }

  fates
}

fn missing(take known: List<Page>, fates: [Fate], now: Moment, edit news: News) -> List<Page> {
  var kept = List<Page>()
  for at, earlier in take known {
    if fates[at] is :replaced { continue }
    if fates[at] is :unseen and not earlier.is_missing() {
      news.events.push(:vanished(earlier.path))
    }

    var page = earlier
    if fates[at] is :outgrown { page.outgrow() } else { page.vanish(now) }
    kept.push(page)
  }

  kept
}

fn revise(
  earlier: Page,
  take found: Found,
  page_edits: PageEdits,
  evidence: Evidence,
  now: Moment,
  edit news: News,
) -> Page {
  spec compared =
    comparisons.of(earlier.blocks, (old found).document.blocks, page_edits.banner_keys)
  spec times = dating.Times { was_written: earlier.written, written: (old found).written, now }

  claim result.date >= earlier.date

  // The date follows the rule unless the page is held, and a held page keeps its text and date.
  claim if result.presence is :held(_) {
    result.date == earlier.date and result.blocks == earlier.blocks
  } else {
    result.date == dating.next_date(earlier.date, compared, times)
  }

  claim if earlier.presence is :held(since) and now - since >= 72h { result.presence is :present }

  if found.path != earlier.path {
    news.events.push(:moved(earlier.path, found.path))
  } else if earlier.is_missing() {
    news.events.push(:returned(found.path))
  }

  comparison = comparisons.of(earlier.blocks, found.document.blocks, page_edits.banner_keys)
  if not comparison.is_change() { return earlier.revised(found, comparison, now) }
  if evidence.doubt(earlier, found, page_edits, now) is some(doubt) {
    news.events.push(:held(found.path, doubt))
    return earlier.held(found.path, now)
  }

  page = earlier.revised(found, comparison, now)
  news.events.push(:changed(page.path))
  news.entries.push(feed.Entry.of(page.path, page.title, page.date, comparison))
  page
}
