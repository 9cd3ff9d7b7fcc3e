// What is remembered about one page, and the only code that sets its date.
import bytes { Bytes }
import ./blocks { Block, Key }
import ./changes { Change }
import ./dating { Comparison }
import ./documents { Document }
import ./doubts
import ./history { Dated, History, Origin }

// A page as it stands in the build that's being read. Its path is relative to the site's folder.
pub data Found { path: Text, written: Moment, document: Document }

// All that was read from the file is the same. Only its blocks' marks may differ.
pub spec fn Found.reads_as(self, other: Found) -> Bool {
  @path == other.path
    and @written == other.written
    and @document.is_closed == other.document.is_closed
    and blocks.differ_only_in_marks(@document.blocks, other.document.blocks)
}

pub spec fn read_alike(first: [Found], second: [Found]) -> Bool {
  first.size == second.size and every at in 0..first.size { first[at].reads_as(second[at]) }
}

pub type Presence =
  | present
  | held(since: Moment)
  | missing(since: Moment)
  // It seemed to move and change, or to return as quite another page. It's kept in case that was
  // another page, and it returns.
  | outgrown

pub type Page {
  pub readonly path: Text,
  pub readonly title: Text,
  pub readonly blocks: List<Block>,
  pub readonly is_closed: Bool,  // it has its </html>, or has only just lost it
  pub readonly written: Moment,
  pub readonly first_read: Moment,  // when this writing of the file was first taken in
  // What builds go by, which no correction alters. The page is listed with `dated`.
  pub readonly date: Moment,
  pub readonly has_changed: Bool = false,  // if not, `date` is only when it was first seen
  pub readonly presence: Presence = :present,
  // those that it has lost, while other pages still have them
  pub former_banners: Set<Key> = Set(),
  // its release recorded no shifts (edits.stet), and may have missed a banner with a time of day
  pub readonly has_old_marks: Bool = true,
  pub readonly held_from: Text? = none,  // where its text was read, if it has been held since
  // when last read, it had what a broken build put on other pages
  pub is_placeholder: Bool = false,
  // the same in each version of one page, or none if an earlier release recorded it
  pub readonly first_path: Text? = none,
  unclosed_since: Moment? = none,           // if it has only just lost its </html>
  pub readonly has_old_times: Bool = true,  // an earlier release found its stamps (upgrade.stet)
  pub history: History = History.new(),
  first_origin: Origin? = none,             // none until the page is first revised
  outgrown_since: Moment? = none,           // an earlier release didn't record it
  pub readonly is_pruned: Bool = false,     // it's off the list until it returns
  pub own_drops: Set<Key>? = none,          // see `dropped`. An earlier release didn't record them.
  had_vanished: Bool = false,               // before it was held or outgrown
  pub readonly is_displaced: Bool = false,  // it was outgrown at this very path
  pub readonly came_back: Moment? = none,   // when it last returned the same after it was outgrown
}
  // A page that's present or held is never pruned.
  claim not @is_pruned or @presence is :missing(_) | :outgrown

// When stamps are found differently, has_old_times gets a new name, so that it's true for all.
pub Page is Bytes { removed = ["has_old_stamps", "has_old_masks"] }

pub spec fn Page.is_read_from(self, found: Found) -> Bool {
  @presence is :present and @path == found.path and identical(@blocks, found.document.blocks)
}

// It's missing now, and has all that's needed to know it again.
pub spec fn Page.remembers(self, was: Page) -> Bool {
  @is_missing()
    and @path == was.path
    and @date == was.date
    and @has_changed == was.has_changed
    and @is_pruned == was.is_pruned
    and (was.missing_since() is none or @missing_since() == was.missing_since())
    and identical(@history, was.history)
    and @origin() == was.origin()
    and blocks.differ_only_in_marks(@blocks, was.blocks)
}

// It has an earlier version's history and corrections. If it has advanced, it has one more change,
// which counts.
pub spec fn Page.continues(self, was: Page) -> Bool {
  (kept, had) = (@history.changes, was.history.changes)
  @origin() == was.origin()
    and @history.given == was.history.given
    and if @date == was.date {
      kept == had
    } else {
      kept.last() is some(latest)
        and kept == had + [latest]
        and latest.date == @date
        and not latest.is_dismissed
    }
}

pub spec fn Page.is_correction_of(self, was: Page) -> Bool {
  identical(self, Page { ..was, history: @history }) and @history.is_correction_of(was.history)
}

pub spec fn Page.differs_only_in_pruning(self, was: Page) -> Bool {
  identical(self, Page { ..was, is_pruned: @is_pruned }) and (@is_pruned or not was.is_pruned)
}

pub spec fn Page.differs_only_in_former_banners(self, other: Page) -> Bool {
  identical(self, Page { ..other, former_banners: @former_banners, own_drops: @own_drops })
}

pub fn Page.first_seen(take found: Found, now: Moment) -> Page {
  claim result.is_read_from(old found) and result.date <= now and not result.has_changed

  Found { path, written, document } = take found
  Document { title, blocks: text, is_closed } = take document
  date = if Moment.epoch() + 24h < written <= now { written } else { now }  // Some builds zero it.
  Page {
    first_path: path,
    path,
    title,
    blocks: text,
    is_closed,
    written,
    first_read: now,
    date,
    has_old_marks: false,
    has_old_times: false,
    own_drops: Set<Key>(),
  }
}

// `comparison` is between this page's blocks and those that were found.
pub fn Page.revised(self, take found: Found, comparison: Comparison, now: Moment) -> Page {
  spec times = dating.Times { was_written: @written, written: (old found).written, now }
  claim result.date == dating.next_date(@date, comparison, times)
  claim result.is_read_from(old found)
  claim result.continues(self)

  Found { path, written, document } = take found
  Document { title, blocks: text, is_closed } = take document
  date = dating.next_date(@date, comparison, dating.Times { was_written: @written, written, now })
  has_changed = @has_changed or date != @date
  var kept = copy @history
  if date != @date { kept.add(Change.of(path, title, date, comparison)) }

  is_rewritten = written != @written or blocks.fingerprint(text) != blocks.fingerprint(@blocks)
  first_read = if is_rewritten { now } else { @first_read }

  // A page that's cut off after its text hasn't changed, but the next cut may come sooner.
  since = if @presence is :held(held) { held } else { @unclosed_since else now }
  is_cut_off = @is_closed and not is_closed and date == @date and now - since < doubts.max_hold
  Page {
    path,
    title,
    blocks: text,
    is_closed: is_closed or is_cut_off,
    unclosed_since: if is_cut_off { since } else { none },
    written,
    first_read,
    date,
    has_changed,
    former_banners: @former_banners,
    has_old_marks: false,
    has_old_times: false,
    first_path: @birthplace(),
    held_from: none,
    is_placeholder: false,
    history: kept,
    first_origin: @origin(),
    outgrown_since: none,
    is_pruned: false,
    own_drops: @dropped(),
    had_vanished: false,
    is_displaced: false,
    came_back: if @is_outgrown() and date == @date { now } else { @came_back },
  }
}

// The shared blocks that it advanced for losing, when it last lost them.
pub fn Page.dropped(self) -> Set<Key> {
  if @own_drops is some(keys) { return keys }
  removed = @history.changes.flat_map(change => {
    blocks.keys(change.removed().map(text => Block { text }))
  })

  Set.of(removed).intersection(@former_banners)
}

pub fn Page.dated(self) -> Dated { @history.dated(@origin()) }

pub fn Page.origin(self) -> Origin {
  @first_origin else Origin { date: @date, is_change: @has_changed }
}

pub fn Page.held(self, path: Str, now: Moment) -> Page {
  claim result.date == @date and result.blocks == @blocks

  // The wait isn't started again.
  claim if @presence is :held(_) { result.presence == @presence }

  presence = if @presence is :held(_) { @presence } else { :held(now) }
  Page {
    ..self,
    path,
    presence,
    held_from: @recorded_path(),
    is_pruned: false,
    had_vanished: @has_vanished(),
    is_displaced: false,
  }
}

// The path that its blocks were read at, and so the section whose banners they have.
pub fn Page.recorded_path(self) -> Str {
  if @held_from is some(path) { path } else { @path }
}

// `text` is the page's own blocks, with their stamps and banners picked out anew.
pub fn Page.reread(edit self, take text: List<Block>) {
  proved require blocks.differ_only_in_marks(text, @blocks)

  claim @is_rereading_of(old self) and identical(@blocks, old text)

  @blocks = text
}

// Only the marks on its blocks may differ.
pub spec fn Page.is_rereading_of(self, other: Page) -> Bool {
  identical(self, Page { ..other, blocks: @blocks })
    and blocks.differ_only_in_marks(@blocks, other.blocks)
}

pub fn Page.vanish(edit self, now: Moment) {
  // All that's needed to know the page again is kept, however long it's away.
  claim identical(self, Page {
    ..old self,
    presence: @presence,
    outgrown_since: @outgrown_since,
    had_vanished: @had_vanished,
  })

  claim @missing_since() == ((old self).missing_since() else now)

  if @is_outgrown() { @outgrow(now) } else if not @is_missing() { @presence = :missing(now) }
}

pub fn Page.outgrow(edit self, now: Moment) {
  claim identical(self, Page {
    ..old self,
    presence: :outgrown,
    outgrown_since: @outgrown_since,
    had_vanished: @had_vanished,
  })

  claim @missing_since() == ((old self).missing_since() else now)

  @outgrown_since = @missing_since() else now
  @had_vanished = @has_vanished()
  @presence = :outgrown
}

pub fn Page.displace(edit self, now: Moment) {
  @outgrow(now)
  @is_displaced = true
}

// Whether it has been reported as vanished since its text was last read.
pub fn Page.has_vanished(self) -> Bool { @presence is :missing(_) or @had_vanished }

// The path that it was last reported at, which for a displaced page isn't where another was held.
pub fn Page.last_path(self) -> Str {
  if @is_displaced { @recorded_path() } else { @path }
}

// Where it was first seen, or the page that it's a version or a copy of.
pub fn Page.birthplace(self) -> Str {
  if @first_path is some(path) { path } else { @path }
}

pub fn Page.is_kin_of(self, other: Page) -> Bool {
  @birthplace() == other.birthplace() and @origin() == other.origin()
}

// Only a missing page can be pruned.
pub fn Page.prune(edit self) { @is_pruned = @is_missing() }

// When the build that found it missing was taken in, if it's missing and that was recorded.
pub fn Page.missing_since(self) -> Moment? {
  match @presence {
    :present | :held(_) => none
    :missing(since) => since
    :outgrown => @outgrown_since
  }
}

pub fn Page.is_missing(self) -> Bool { @presence is :missing(_) | :outgrown }
pub fn Page.is_outgrown(self) -> Bool { @presence is :outgrown }

pub fn Page.status(self) -> Str {
  match @presence {
    :present => "present"
    :held(_) => "held"
    :missing(_) | :outgrown => "missing"
  }
}
