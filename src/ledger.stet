// Every page that has been seen, and how a new build is taken in.
import bytes { Bytes }
import ./banners
import ./census { Census }
import ./comparisons
import ./dating
import ./doubts { Doubt, Evidence }
import ./edits { PageEdits, SharedEdits }
import ./feed
import ./moves
import ./pages { Found, Page }
import ./stamps
import ./upgrade

pub data Ledger {
  pages: List<Page> = [],  // those that are present, and then the missing ones, latest first
  shared_edits: SharedEdits = SharedEdits.new(),
  entries: List<feed.Entry> = [],
}

pub Ledger is Bytes { is_saved = true }

// What a build did to a page.
pub type Event =
  | added(path: Text)
  | changed(path: Text)
  | held(path: Text, doubt: Doubt)
  | moved(from: Text, to: Text)
  | vanished(path: Text)
  | returned(path: Text)

pub Event is Shown {
  fn text(self) -> LogLine {
    match self {
      :added(path) => "added {path}"
      :changed(path) => "changed {path}"
      :held(path, doubt) => "held {path}, since {doubt.reason}"
      :moved(from, to) => "moved {from} to {to}"
      :vanished(path) => "vanished {path}"
      :returned(path) => "returned {path}"
    }
  }
}

// The pages of a build that have an earlier version, and what's been worked out about them.
type Revisions { sources: List<Size> = [], found: List<Found> = [], edits: List<PageEdits> = [] }

type News { events: List<Event> = [], entries: List<feed.Entry> = [] }

// What has become of a page in the ledger.
type Fate = unseen | outgrown | replaced

// How many pages a whole build is likely to have.
pub fn Ledger.recent_pages(self, now: Moment) -> Size {
  @pages.count(page => doubts.is_recent(page, now))
}

pub fn Ledger.record(edit self, take build: List<Found>, now: Moment) -> List<Event> {
  stamps.mark(edit build)
  counted = banners.mark(edit build)
  sources = moves.trace(@pages, build, now)
  upgrade.reread_stamps(edit @pages, build, sources)

  var next_pages = List<Page>(), news = News {}, revisions = Revisions {}
  for at, found in take build {
    if sources[at] is some(source) {
      revisions.add(source, @pages[source], found, counted, @shared_edits)
    } else {
      news.events.push(:added(found.path))
      next_pages.push(Page.first_seen(found, now))
    }
  }

  @shared_edits.review(edit revisions.edits, now)
  evidence = revisions.evidence(@pages, now)

  var fates = revisions.stand_ins(@pages, now)
  for at, found in take revisions.found {
    source = revisions.sources[at]
    earlier = @pages[source]
    var page = revise(earlier, found, revisions.edits[at], evidence, now, edit news)
    page.former_banners.extend(revisions.edits[at].lost())
    is_outgrown = page.path != earlier.path and page.date != earlier.date
    if fates[source] is not :replaced {
      fates[source] = if is_outgrown { :outgrown } else { :replaced }
    }

    next_pages.push(page)
  }

  for at, earlier in take replace(edit @pages, next_pages) {
    if fates[at] is :replaced { continue }
    if fates[at] is :unseen and not earlier.is_missing() {
      news.events.push(:vanished(earlier.path))
    }

    var page = earlier
    if fates[at] is :outgrown { page.outgrow() } else { page.vanish(now) }
    @pages.push(page)
  }

  for edit page in @pages {
    page.former_banners.retain(key => evidence.is_worth_remembering(key))
  }

  feed.add(edit @entries, take news.entries)
  news.events
}

fn Revisions.add(
  edit self,
  source: Size,
  earlier: Page,
  take found: Found,
  counted: Census,
  past: SharedEdits,
) {
  stamps.carry_over(earlier.blocks, edit found.document.blocks, found.written)
  banners.carry_over(earlier.blocks, edit found.document.blocks)
  @sources.push(source)
  @edits.push(PageEdits.of(earlier, found, counted, past))
  @found.push(found)
}

// A stand-in is forgotten, or the next error page would be taken for a copy of it.
fn Revisions.stand_ins(self, known: [Page], now: Moment) -> List<Fate> {
  var source_at = Map<Text, Size>()
  for at, found in @found { source_at[found.path] = @sources[at] }
  known.map(page => {
    source = source_at.get(page.path) else return Fate.unseen
    if moves.may_stand_in(page, known[source], now) { :replaced } else { :unseen }
  })
}

fn Revisions.evidence(self, known: [Page], now: Moment) -> Evidence {
  var evidence = Evidence.new()
  for at, source in @sources { evidence.add_found(known[source], @found[at], @edits[at]) }

  traced = Set.of(@sources)
  for at, page in known {
    if not traced.has(at) { evidence.add_missing(page, now) }
  }

  evidence
}

fn revise(
  earlier: Page,
  take found: Found,
  page_edits: PageEdits,
  evidence: Evidence,
  now: Moment,
  edit news: News,
) -> Page {
  spec compared =
    comparisons.of(earlier.blocks, (old found).document.blocks, page_edits.banner_keys)
  spec times = dating.Times { was_written: earlier.written, written: (old found).written, now }

  claim result.date >= earlier.date

  // The date follows the rule unless the page is held, and a held page keeps its text and date.
  claim if result.presence is :held(_) {
    result.date == earlier.date and result.blocks == earlier.blocks
  } else {
    result.date == dating.next_date(earlier.date, compared, times)
  }

  claim if earlier.presence is :held(since) and now - since >= 72h { result.presence is :present }

  if found.path != earlier.path {
    news.events.push(:moved(earlier.path, found.path))
  } else if earlier.is_missing() {
    news.events.push(:returned(found.path))
  }

  comparison = comparisons.of(earlier.blocks, found.document.blocks, page_edits.banner_keys)
  if not comparison.is_change() { return earlier.revised(found, comparison, now) }
  if evidence.doubt(earlier, found, page_edits, now) is some(doubt) {
    news.events.push(:held(found.path, doubt))
    return earlier.held(found.path, now)
  }

  page = earlier.revised(found, comparison, now)
  news.events.push(:changed(page.path))
  news.entries.push(feed.Entry.of(page.path, page.title, page.date, comparison))
  page
}
