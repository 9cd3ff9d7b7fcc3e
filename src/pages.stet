// What is remembered about one page, and the only code that sets its date.
part pages_v1

import bytes { Bytes }
import ./blocks { Block, Key }
import ./changes { Change }
import ./dating { Comparison }
import ./documents { Document }
import ./doubts
import ./history { Dated, History, Origin }
import ./losses { Losses }
import ./upgrade { Release }

// A page as it stands in the build that's being read. Its path is relative to the site's folder.
pub data Found { path: Text, written: Moment, document: Document }

// All that was read from the file is the same. Only its blocks' marks may differ.
pub spec fn Found.reads_as(self, other: Found) -> Bool {
  @path == other.path
    and @written == other.written
    and @document.is_closed == other.document.is_closed
    and blocks.differ_only_in_marks(@document.blocks, other.document.blocks)
}

pub spec fn read_alike(first: [Found], second: [Found]) -> Bool {
  first.size == second.size and every at in 0..first.size { first[at].reads_as(second[at]) }
}

// Where a page stands. One that has vanished or is outgrown is missing, and is listed as such.
pub type Presence =
  | present
  // Its change looks like a broken build's, so it keeps its earlier text (doubts.stet).
  | held(since: Moment, had_vanished: Bool)
  | vanished(since: Moment)
  // A page that differs from it was taken for its next version. It's kept in case that was wrong,
  // and it returns.
  | outgrown(since: Moment?, how: Succession)

// What seemed to become of an outgrown page.
pub type Succession =
  | moved               // it moved and changed, and was never reported as vanished
  | returned_elsewhere  // it had vanished, and came back changed at another path
  | displaced           // it had vanished, and quite another page was written at its path

// Whether a page has its </html>. One that has only just lost it is still expected to have one.
type Ending = closed | just_lost(since: Moment) | open

// What ties together the versions and copies of one page.
pub data Lineage {
  first_path: Text?,  // where it was first seen
  origin: Origin,
  came_back: Moment? = none,  // when it last returned the same, after it had been outgrown
}

// A page from an older ledger may lack some of this, as upgrade.stet describes. That's the only
// reason for none in `first_path`, in `own_drops` or as an outgrown page's `since`.
pub type Page {
  pub readonly path: Text,
  pub readonly presence: Presence = :present,
  pub readonly is_pruned: Bool = false,  // it's off the list until it returns

  // These are about the text that was last accepted, and stay as they are while the page is held or
  // missing.
  pub readonly title: Text,
  pub readonly blocks: List<Block>,
  ending: Ending,
  pub readonly is_placeholder: Bool = false,  // it's what a broken build put on other pages too
  pub readonly written: Moment,
  pub readonly first_read: Moment,   // when this writing of the file was first taken in
  pub readonly recorded_path: Text,  // where it was read, and so the section whose banners it has
  pub readonly recorded_by: Release,

  // Builds go by this date, which no correction alters. The page is listed with `dated`.
  pub readonly date: Moment,
  pub history: History = History.new(),
  pub readonly lineage: Lineage,
  pub losses: Losses = Losses {},
}
  // A page that's present or held is never pruned.
  claim not @is_pruned or @presence is :vanished(_) | :outgrown(_, _)

pub spec fn Page.is_read_from(self, found: Found) -> Bool {
  @presence is :present and @path == found.path and identical(@blocks, found.document.blocks)
}

// It's missing now, and has all that's needed to know it again.
pub spec fn Page.remembers(self, was: Page) -> Bool {
  @is_missing()
    and @path == was.path
    and @date == was.date
    and @has_changed() == was.has_changed()
    and @is_pruned == was.is_pruned
    and (was.missing_since() is none or @missing_since() == was.missing_since())
    and identical(@history, was.history)
    and @origin() == was.origin()
    and blocks.differ_only_in_marks(@blocks, was.blocks)
}

// It has an earlier version's history and corrections. If it has advanced, it has one more change,
// which counts.
pub spec fn Page.continues(self, was: Page) -> Bool {
  (kept, had) = (@history.changes, was.history.changes)
  @origin() == was.origin()
    and @history.given == was.history.given
    and if @date == was.date {
      kept == had
    } else {
      kept.last() is some(latest)
        and kept == had + [latest]
        and latest.date == @date
        and not latest.is_dismissed
    }
}

pub spec fn Page.is_correction_of(self, was: Page) -> Bool {
  identical(self, Page { ..was, history: @history }) and @history.is_correction_of(was.history)
}

pub spec fn Page.differs_only_in_pruning(self, was: Page) -> Bool {
  identical(self, Page { ..was, is_pruned: @is_pruned }) and (@is_pruned or not was.is_pruned)
}

pub spec fn Page.differs_only_in_losses(self, other: Page) -> Bool {
  identical(self, Page { ..other, losses: @losses })
}

// What a build has found out about a page that has an earlier version, apart from its text.
pub data Findings {
  lost: List<Key>,      // the shared blocks that it has lost
  is_copy: Bool,        // another page of the build carries on the earlier version
  own_drops: Set<Key>,  // as in Losses. These last two only count if its text is accepted.
  is_placeholder: Bool,
}

pub fn Page.first_seen(take found: Found, is_placeholder: Bool, now: Moment) -> Page {
  claim result.is_read_from(old found) and result.date <= now and not result.has_changed()

  Found { path, written, document } = take found
  Document { title, blocks: text, is_closed } = take document
  date = if Moment.epoch() + 24h < written <= now { written } else { now }  // Some builds zero it.
  Page {
    path,
    title,
    blocks: text,
    ending: if is_closed { :closed } else { :open },
    is_placeholder,
    written,
    first_read: now,
    recorded_path: path,
    recorded_by: upgrade.this_release,
    date,
    lineage: Lineage { first_path: path, origin: Origin { date, is_change: false } },
  }
}

// `comparison` is between this page's blocks and those that were found.
pub fn Page.revised(
  self,
  take found: Found,
  comparison: Comparison,
  findings: Findings,
  now: Moment,
) -> Page {
  spec times = dating.Times { was_written: @written, written: (old found).written, now }
  claim result.date == dating.next_date(@date, comparison, times)
  claim result.is_read_from(old found)
  claim result.continues(self)

  Found { path, written, document } = take found
  Document { title, blocks: text, is_closed } = take document
  date = dating.next_date(@date, comparison, dating.Times { was_written: @written, written, now })
  var kept = @history_to_pass_on(findings)
  if date != @date { kept.add(Change.of(path, title, date, comparison)) }

  is_rewritten = written != @written or blocks.fingerprint(text) != blocks.fingerprint(@blocks)
  came_back = if @is_outgrown() and date == @date { some(now) } else { @lineage.came_back }
  Page {
    path,
    title,
    blocks: text,
    ending: @next_ending(is_closed, has_advanced: date != @date, now: now),
    is_placeholder: findings.is_placeholder,
    written,
    first_read: if is_rewritten { now } else { @first_read },
    recorded_path: path,
    recorded_by: upgrade.this_release,
    date,
    history: kept,
    lineage: Lineage { first_path: @birthplace(), origin: @origin(), came_back },
    losses: Losses { ..@losses.with_banners(findings.lost), own_drops: findings.own_drops },
  }
}

fn Page.history_to_pass_on(self, findings: Findings) -> History {
  if findings.is_copy { @history.for_copy() } else { @history }
}

// A page that's cut off after its text hasn't changed, but the next cut may come sooner.
fn Page.next_ending(self, is_closed: Bool, has_advanced: Bool, now: Moment) -> Ending {
  if is_closed { return :closed }
  if has_advanced or not @is_closed() { return :open }

  since = match (@presence, @ending) {
    (:held(held_since, _), _) => held_since
    (_, :just_lost(lost_since)) => lost_since
    else => now
  }

  if now - since < doubts.max_hold { :just_lost(since) } else { :open }
}

pub fn Page.is_closed(self) -> Bool { @ending is not :open }

pub fn Page.dated(self) -> Dated { @history.dated(@origin()) }

pub fn Page.origin(self) -> Origin { @lineage.origin }

// If it hasn't, `date` is only when it was first seen.
pub fn Page.has_changed(self) -> Bool { @origin().is_change or not @history.changes.is_empty() }

pub fn Page.held(self, path: Str, findings: Findings, now: Moment) -> Page {
  claim result.date == @date and result.blocks == @blocks

  // The wait isn't started again.
  claim if @presence is :held(_, _) { result.presence == @presence }

  presence = if @is_held() { @presence } else { :held(now, had_vanished: @has_vanished()) }
  Page {
    ..self,
    path,
    presence,
    is_pruned: false,
    history: @history_to_pass_on(findings),
    losses: @losses.with_banners(findings.lost),
  }
}

// `text` is the page's own blocks, with their stamps and banners picked out anew.
pub fn Page.reread(edit self, take text: List<Block>) {
  proved require blocks.differ_only_in_marks(text, @blocks)

  claim @is_rereading_of(old self) and identical(@blocks, old text)

  @blocks = text
}

// Only the marks on its blocks may differ.
pub spec fn Page.is_rereading_of(self, other: Page) -> Bool {
  identical(self, Page { ..other, blocks: @blocks })
    and blocks.differ_only_in_marks(@blocks, other.blocks)
}

pub fn Page.vanish(edit self, now: Moment) {
  // All that's needed to know the page again is kept, however long it's away.
  claim identical(self, Page { ..old self, presence: @presence })
  claim @missing_since() == ((old self).missing_since() else now)

  if @is_outgrown() { @outgrow(now) } else if not @is_missing() { @presence = :vanished(now) }
}

pub fn Page.outgrow(edit self, now: Moment) {
  claim identical(self, Page { ..old self, presence: @presence }) and @is_outgrown()
  claim @missing_since() == ((old self).missing_since() else now)

  how: Succession = match @presence {
    :outgrown(_, earlier) => earlier
    else => if @has_vanished() { :returned_elsewhere } else { :moved }
  }

  @presence = :outgrown(@missing_since() else now, how)
}

pub fn Page.displace(edit self, now: Moment) {
  @presence = :outgrown(@missing_since() else now, :displaced)
}

// Whether it has been reported as vanished since its text was last read.
pub fn Page.has_vanished(self) -> Bool {
  match @presence {
    :present => false
    :held(_, had_vanished) => had_vanished
    :vanished(_) => true
    :outgrown(_, how) => how is not :moved
  }
}

// The path that it was last reported at, which for a displaced page isn't where another was held.
pub fn Page.last_path(self) -> Str {
  if @is_displaced() { @recorded_path } else { @path }
}

// Where it was first seen, or the page that it's a version or a copy of.
pub fn Page.birthplace(self) -> Str {
  if @lineage.first_path is some(path) { path } else { @path }
}

pub fn Page.is_kin_of(self, other: Page) -> Bool {
  @birthplace() == other.birthplace() and @origin() == other.origin()
}

// Only a missing page can be pruned.
pub fn Page.prune(edit self) { @is_pruned = @is_missing() }

// When the build that found it missing was taken in, if it's missing and that was recorded.
pub fn Page.missing_since(self) -> Moment? {
  match @presence {
    :present | :held(_, _) => none
    :vanished(since) => since
    :outgrown(since, _) => since
  }
}

pub fn Page.is_held(self) -> Bool { @presence is :held(_, _) }
pub fn Page.is_missing(self) -> Bool { @presence is :vanished(_) | :outgrown(_, _) }
pub fn Page.is_outgrown(self) -> Bool { @presence is :outgrown(_, _) }
pub fn Page.is_displaced(self) -> Bool { @presence is :outgrown(_, :displaced) }

pub fn Page.status(self) -> Str {
  match @presence {
    :present => "present"
    :held(_, _) => "held"
    :vanished(_) | :outgrown(_, _) => "missing"
  }
}
