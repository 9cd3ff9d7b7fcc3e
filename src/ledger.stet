// Every page that has been seen, and how a new build is taken in.
import bytes { Bytes }
import ./banners
import ./blocks { Block, Key }
import ./census { Census }
import ./comparisons
import ./dating
import ./doubts { Doubt, Evidence }
import ./edits { PageEdits, SharedEdits }
import ./feed
import ./likeness
import ./losses
import ./moves
import ./pages { Findings, Found, Page }
import ./pairing { Sources }
import ./stamps
import ./stand_ins
import ./upgrade

pub data Ledger {
  pages: List<Page> = [],  // the latest build's, and then the missing ones, latest first
  shared_edits: SharedEdits = SharedEdits.new(),
  old_entries: List<feed.Entry> = [],  // the feed from before histories (upgrade.stet)
  site_url: Text? = none,              // for the feed's links
}

pub Ledger is Bytes {
  is_saved = true
  old_entries as "entries"
}

// What a build did to a page.
pub type Event =
  | added(path: Text)
  | changed(path: Text)
  | held(path: Text, doubt: Doubt)
  | moved(from: Text, to: Text)
  | vanished(path: Text)
  | returned(path: Text)

pub Event is Shown {
  fn text(self) -> LogLine {
    match self {
      :added(path) => "added {path}"
      :changed(path) => "changed {path}"
      :held(path, doubt) => "held {path}, since {doubt.reason}"
      :moved(from, to) => "moved {from} to {to}"
      :vanished(path) => "vanished {path}"
      :returned(path) => "returned {path}"
    }
  }
}

// What has become of a page in the ledger.
type Fate = unseen | outgrown | displaced | replaced

pub data Unlisted { path: Text }

pub Unlisted is Shown {
  fn text(self) -> LogLine { "no page has been seen at {@path}" }
}

// The position of the page that's listed at a path.
pub fn Ledger.listed_at(self, path: Str) -> Size {
  latest = @pages.find_where(page => page.path == path) else fail Unlisted { path }
  if @pages[latest].is_pruned { fail Unlisted { path } }
  latest
}

pub fn Ledger.entries(self) -> List<feed.Entry> {
  feed.latest(@pages, upgrade.unpruned_entries(@old_entries, @pages))
}

// How many pages a whole build is likely to have.
pub fn Ledger.recent_pages(self, now: Moment) -> Size {
  @pages.count(page => doubts.is_recent(page, now))
}

pub fn Ledger.record(edit self, take build: List<Found>, now: Moment) -> List<Event> {
  spec known = old @pages

  // The build's pages come first, in its order.
  claim every at, found in old build {
    @pages.get(at) is some(page) and page.path == found.path and not page.is_missing()
  }

  // Unless a page is held, the ledger has its text just as it was read.
  claim every at, found in old build {
    @pages[at].presence is :held(_, _)
      or blocks.differ_only_in_marks(@pages[at].blocks, found.document.blocks)
  }

  // A page that's word for word what was last at its path has that date, however long it was away.
  claim every at, found in old build {
    every source, earlier in known {
      if moves.is_unchanged(known, source, found) {
        @pages[at].date == earlier.date and @pages[at].presence is :present
      }
    }
  }

  // A page that has new text of its own advances, unless it's held.
  claim last moves.trace returned sources and every at, source in sources {
    if source is some(from) and not known[from].recorded_by.has_old_stamps {
      counts_new_text(@pages[at], known[from])
    }
  }

  // However a wording was learned or passed on, it's its own block's text with parts masked.
  claim if have_true_masks(known)
      and every found in old build { stamps.have_true_masks(found.document.blocks) } {
    have_true_masks(@pages)
  }

  // No page's date goes back, wherever it has moved to.
  claim last moves.trace returned sources and every at, source in sources {
    if source is some(earlier) { @pages[at].date >= known[earlier].date }
  }

  // Its history and its corrections follow it, and no build undoes them.
  claim last moves.trace returned sources and every at, source in sources {
    if source is some(earlier) { @pages[at].continues(known[earlier]) }
  }

  // A page that isn't in the build under any path is remembered. That's unless another page has
  // just taken its path, and it looks like a broken copy of that one.
  claim last moves.trace returned sources and every source, earlier in known {
    if not sources.has(source) and not may_be_forgotten(earlier, @pages[..(old build).size]) {
      any page in @pages { page.remembers(earlier) }
    }
  }

  // And if it was the latest at its path, it still is, so it will be known when it returns.
  claim last moves.trace returned sources and every source, earlier in known {
    if not sources.has(source)
        and not has_path(old build, earlier.path)
        and pairing.is_latest_at(known, source, earlier.path) {
      any at, page in @pages {
        page.remembers(earlier) and pairing.is_latest_at(@pages, at, earlier.path)
      }
    }
  }

  stamps.mark(edit build)
  counted = banners.mark(edit build)
  sources = moves.trace(@pages, build, now)
  upgrade.reread_stamps(edit @pages, build, sources)

  var build_edits = compare(@pages, edit build, sources, counted, @shared_edits)
  @shared_edits.review(@pages, edit build_edits, now)

  // Neither the marks nor the review change which page is which, or what its text is.
  prove every at, page in build_edits { page?.source == sources[at] }
  prove every at, found in old build {
    every source in 0..known.size {
      if moves.is_unchanged(known, source, found) {
        sources[at] == source
          and blocks.have_same_text(@pages[source].blocks, build[at].document.blocks)
      }
    }
  }

  @take_in(build, build_edits, now)
}

spec fn counts_new_text(page: Page, earlier: Page) -> Bool {
  has_new_text = any at, block in page.blocks {
    not banners.is_banner(earlier.blocks, page.blocks, blocks.key_of(page.blocks, at))
      and every was in earlier.blocks {
        was.text != block.text and was.wording() != block.wording()
      }
  }

  // Moments end in about the year 20,000.
  page.date > earlier.date
    or not (page.presence is :present and has_new_text and earlier.date < earlier.date + 1s)
}

// Whatever is left out of the comparison is marked as a banner, in one version or the other.
spec fn leaves_out_only_banners(page: PageEdits, earlier: [Block], later: [Block]) -> Bool {
  every key in page.banner_keys { banners.is_banner(earlier, later, key) }
}

spec fn are_edits_of(build_edits: [PageEdits?], known: [Page], build: [Found]) -> Bool {
  build_edits.size <= build.size and every at, each in build_edits {
    if each is some(page) {
      known.get(page.source) is some(earlier)
        and leaves_out_only_banners(page, earlier.blocks, build[at].document.blocks)
    }
  }
}

spec fn have_true_masks(all: [Page]) -> Bool {
  every page in all { stamps.have_true_masks(page.blocks) }
}

spec fn has_path(build: [Found], path: [u8]) -> Bool {
  any found in build { found.path == path }
}

spec fn may_be_forgotten(earlier: Page, dated: [Page]) -> Bool {
  not earlier.is_missing() and any page in dated {
    page.path == earlier.path and stand_ins.is_broken_copy(earlier, page)
  }
}

// Passes on to each page what was learned of its earlier version, and lists its banners' edits.
fn compare(
  known: [Page],
  edit build: [Found],
  sources: Sources,
  counted: Census,
  past: SharedEdits,
) -> List<PageEdits?> {
  claim pages.read_alike(build, old build)
  claim result.size == build.size and every at, each in result { each?.source == sources[at] }
  claim are_edits_of(result, known, build)
  claim if have_true_masks(known) {
    every at, found in build {
      stamps.have_true_masks(found.document.blocks)
        or not stamps.have_true_masks((old build)[at].document.blocks)
    }
  }

  var build_edits = List<PageEdits?>()
  for at, edit found in build {
    invariant build_edits.size == at and every i, each in build_edits { each?.source == sources[i] }

    if sources[at] is some(source) {
      earlier = known[source]
      stamps.carry_over(earlier.blocks, edit found.document.blocks, found.written)
      banners.carry_over(earlier.blocks, edit found.document.blocks)
      var made = PageEdits.of(source, earlier, found, counted, past)
      upgrade.excuse_edits(earlier, found.document.blocks, made.kept, edit made.edits)
      build_edits.push(made)
    } else {
      build_edits.push(none)
    }
  }

  build_edits
}

// Dates the build's pages, now that they've been marked and paired, and keeps the missing ones.
fn Ledger.take_in(
  edit self,
  take build: List<Found>,
  build_edits: [PageEdits?],
  now: Moment,
) -> List<Event> {
  spec known = old @pages

  proved require build_edits.size == build.size, are_edits_of(build_edits, @pages, build)

  claim @pages.size >= (old build).size
  claim every at, found in old build { follows(@pages[at], known, build_edits[at], found) }

  claim if have_true_masks(known)
      and every found in old build { stamps.have_true_masks(found.document.blocks) } {
    have_true_masks(@pages)
  }

  // A page that isn't held is dated by the rule.
  claim every at, found in old build {
    if build_edits[at] is some(page_edits) and @pages[at].presence is :present {
      earlier = known[page_edits.source]
      compared = comparisons.of(earlier.blocks, found.document.blocks, page_edits.banner_keys)
      times = dating.Times { was_written: earlier.written, written: found.written, now }
      @pages[at].date == dating.next_date(earlier.date, compared, times)
    }
  }

  // In a sound build no page is held, so a change counts that same night.
  claim every at, found in old build {
    if doubts.is_sound(known, old build, build_edits, at, now) { @pages[at].is_read_from(found) }
  }

  claim every source, earlier in known {
    if not edits.is_source(build_edits, source)
        and not may_be_forgotten(earlier, @pages[..(old build).size]) {
      any page in @pages { page.remembers(earlier) }
    }
  }

  claim every source, earlier in known {
    if not edits.is_source(build_edits, source)
        and not has_path(old build, earlier.path)
        and pairing.is_latest_at(known, source, earlier.path) {
      any at, page in @pages {
        page.remembers(earlier) and pairing.is_latest_at(@pages, at, earlier.path)
      }
    }
  }

  evidence = Evidence.of(@pages, build, build_edits, now)
  var events = List<Event>()
  for at, found in build {
    if build_edits[at] is none { events.push(:added(found.path)) }
  }

  dated = date_all(@pages, build, build_edits, evidence, now, edit events)
  fates = fates_of(@pages, dated, build_edits, now)
  earlier = replace(edit @pages, dated)
  @pages.append(missing(earlier, fates, now, edit events))
  losses.forget_stale(edit @pages, evidence)
  if evidence.arrivals is some(arrivals) { @shared_edits.expect_gains(arrivals.newcomers, now) }

  events
}

// What the ledger has for a page of the build.
spec fn follows(page: Page, known: [Page], build_edits: PageEdits?, found: Found) -> Bool {
  page_edits = build_edits else return page.is_read_from(found)
  earlier = known.get(page_edits.source) else return false
  page.path == found.path
    and page.date >= earlier.date
    and page.continues(earlier)
    and counts_new_text(page, earlier)
    and (page.is_read_from(found)
      or (page.presence is :held(_, _) and page.blocks == earlier.blocks))
    and if blocks.have_same_text(earlier.blocks, found.document.blocks) {
      page.date == earlier.date and page.presence is :present
    } else {
      true
    }
}

spec fn is_cleared(evidence: Evidence, known: [Page], edited: PageEdits?, found: Found) -> Bool {
  edited is some(page)
    and known.get(page.source) is some(earlier)
    and evidence.clears(earlier, found, page)
}

fn date_all(
  known: [Page],
  take build: List<Found>,
  build_edits: [PageEdits?],
  evidence: Evidence,
  now: Moment,
  edit events: List<Event>,
) -> List<Page> {
  proved require build_edits.size == build.size, are_edits_of(build_edits, known, build)

  claim result.size == (old build).size
  claim every at, page in result { follows(page, known, build_edits[at], (old build)[at]) }
  claim every at, page in result {
    if is_cleared(evidence, known, build_edits[at], (old build)[at]) { page.presence is :present }
  }

  claim every at, page in result {
    if build_edits[at] is some(page_edits) and page.presence is :present {
      earlier = known[page_edits.source]
      compared =
        comparisons.of(earlier.blocks, (old build)[at].document.blocks, page_edits.banner_keys)
      times = dating.Times { was_written: earlier.written, written: (old build)[at].written, now }
      page.date == dating.next_date(earlier.date, compared, times)
    }
  }

  heirs = heirs_of(known, build, build_edits)
  var dated = List<Page>()
  for at, found in take build {
    invariant dated.size == at
      and every i, page in dated { follows(page, known, build_edits[i], (old build)[i]) }

    is_placeholder = evidence.is_placeholder(found)
    page_edits = build_edits[at] else {
      dated.push(Page.first_seen(found, is_placeholder, now))
      continue
    }

    earlier = known[page_edits.source]
    findings = Findings {
      lost: page_edits.lost(),
      is_copy: heirs[page_edits.source] != at,
      own_drops: losses.own_drops_after(earlier, page_edits),
      is_placeholder,
    }

    dated.push(revise(earlier, found, page_edits, findings, evidence, now, edit events))
  }

  dated
}

// Of the pages that have one earlier version, the one at its path carries it on, or else the first.
// The rest are copies.
fn heirs_of(known: [Page], build: [Found], build_edits: [PageEdits?]) -> Map<Size, Size> {
  var heirs = Map<Size, Size>()
  for at, found in build {
    source = (build_edits[at] else continue).source
    if found.path == known[source].path or not heirs.has(source) { heirs[source] = at }
  }

  heirs
}

fn fates_of(known: [Page], dated: [Page], build_edits: [PageEdits?], now: Moment) -> List<Fate> {
  proved require build_edits.size == dated.size

  claim result.size == known.size
  claim every source, earlier in known {
    if not edits.is_source(build_edits, source) and not may_be_forgotten(earlier, dated) {
      result[source] is :unseen
    }
  }

  var fates = List.filled(known.size, Fate.unseen), at_path = Map<Text, (Size, Size)>()
  for at, page in dated {
    invariant every path, (taker, _) in at_path { dated.get(taker)?.path == path }

    source = (build_edits[at] else continue).source
    at_path[page.path] = (at, source)
    if fates[source] is not :replaced { fates[source] = fate_of(known[source], page) }
  }

  // A broken stand-in is forgotten, or the next error page or scrap would be taken for a copy of
  // it.
  for at, page in known {
    (taker, source) = at_path.get(page.path) else continue
    if stand_ins.may_stand_in(page, known[source], now)
        and stand_ins.is_broken_copy(page, dated[taker]) {
      fates[at] = :replaced
    }
  }

  fates
}

// A page that had vanished may still come back, if what was taken for it is quite different or was
// held elsewhere.
fn fate_of(earlier: Page, later: Page) -> Fate {
  if later.date == earlier.date { return :replaced }
  if later.path != earlier.path { return :outgrown }
  if not earlier.has_vanished() or earlier.is_placeholder { return :replaced }
  is_edit =
    later.path == earlier.recorded_path and likeness.is_same_page(earlier.blocks, later.blocks)
  if is_edit { :replaced } else { :displaced }
}

spec fn keeps_unseen(kept: [Page], known: [Page], fates: [Fate], end: Int) -> Bool {
  end <= known.size == fates.size and every source in 0..end {
    if fates[source] is :unseen {
      any at, page in kept {
        page.remembers(known[source])
          and (pairing.is_latest_at(kept, at, page.path)
            or not pairing.is_latest_at(known, source, page.path))
      }
    }
  }
}

fn missing(
  take known: List<Page>,
  fates: [Fate],
  now: Moment,
  edit events: List<Event>,
) -> List<Page> {
  proved require fates.size == known.size

  claim keeps_unseen(result, old known, fates, fates.size)
  claim if have_true_masks(old known) { have_true_masks(result) }

  var kept = List<Page>()
  for at, earlier in take known {
    invariant keeps_unseen(kept, old known, fates, at)
    invariant every page in kept {
      any i in 0..at { (old known)[i].path == page.path }
    }

    if fates[at] is :replaced { continue }
    if fates[at] is :unseen and not earlier.is_missing() { events.push(:vanished(earlier.path)) }

    var page = earlier
    match fates[at] {
      :outgrown => page.outgrow(now)
      :displaced => page.displace(now)
      else => page.vanish(now)
    }

    kept.push(page)
  }

  kept
}

fn revise(
  earlier: Page,
  take found: Found,
  page_edits: PageEdits,
  findings: Findings,
  evidence: Evidence,
  now: Moment,
  edit events: List<Event>,
) -> Page {
  spec compared =
    comparisons.of(earlier.blocks, (old found).document.blocks, page_edits.banner_keys)
  spec times = dating.Times { was_written: earlier.written, written: (old found).written, now }

  proved require leaves_out_only_banners(page_edits, earlier.blocks, found.document.blocks)

  claim result.date >= earlier.date
  claim result.continues(earlier)
  claim counts_new_text(result, earlier)
  claim result.path == (old found).path
    and (result.is_read_from(old found) or result.presence is :held(_, _))
  claim if blocks.have_same_text(earlier.blocks, (old found).document.blocks) {
    result.date == earlier.date and result.presence is :present
  }

  // The date follows the rule unless the page is held, and a held page keeps its text and date.
  claim if result.presence is :held(_, _) {
    result.date == earlier.date and result.blocks == earlier.blocks
  } else {
    result.date == dating.next_date(earlier.date, compared, times)
  }

  claim if earlier.presence is :held(since, _) and now - since >= 72h {
    result.presence is :present
  }

  claim if evidence.clears(earlier, old found, page_edits) { result.presence is :present }

  if found.path != earlier.last_path() {
    events.push(:moved(earlier.last_path(), found.path))
  } else if earlier.is_missing() {
    events.push(:returned(found.path))
  }

  comparison = comparisons.of(earlier.blocks, found.document.blocks, page_edits.banner_keys)
  is_change = comparison.is_change()

  // If a page were recorded with its banners cut off, it would seem to gain them when it's whole.
  is_at_stake = is_change or (doubts.is_cut_short(earlier, found) and not comparison.is_same_text())
  if is_at_stake and evidence.doubt(earlier, found, page_edits, now) is some(doubt) {
    events.push(:held(found.path, doubt))
    return earlier.held(found.path, findings, now)
  }

  page = earlier.revised(found, comparison, findings, now)
  if is_change { events.push(:changed(page.path)) }
  page
}
