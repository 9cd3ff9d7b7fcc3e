// Tells a change to a banner from one page's own departure from it.
//
// Most clinics may be "Open 9 to 5" and most leaflets may say "Not for children under 12", so those
// look like banners. When one page drops such a block, takes it up or reorders it, and the others
// stay as they are, it's that page which has changed. So has the last page to drop it, if they all
// dropped it in that way.
import bytes { Bytes }
import diff
import ./banners
import ./blocks { Block, Key }
import ./census { Census, Entry, Sighting }
import ./comparisons
import ./losses
import ./pages { Found, Page }

// One page's loss or gain of a shared block. A block that moves among the others is lost and
// gained.
pub data Edit {
  block: Sighting,
  is_gain: Bool,
  comes_with_move: Bool = false,
  // it has only moved past some of the page's own text, or to another column
  is_shift: Bool = false,
}

// Edits are counted and remembered by key, and a block's loss has the block's own. Its gain is
// another edit, so that has the bits flipped. Ledgers hold these keys, so this mustn't change.
fn gain_key(block: Key) -> Key { ~block }

// A template's shift only shows on the pages that have text there, so it takes as few as a frame.
fn Edit.sighting(self) -> Sighting {
  Sighting {
    key: if @is_gain { gain_key(@block.key) } else { @block.key },
    zone: if @is_shift { :frame } else { @block.zone },
  }
}

// What became of one page's shared blocks.
pub data PageEdits {
  path: Text,
  old_path: Text,
  text: Key,           // the same for pages that are identical, and were before
  source: Size,        // where its earlier version is in the ledger
  first_read: Moment,  // that version's
  has_returned: Bool,
  banner_keys: Set<Key>,
  edits: List<Edit>,
  kept: Set<Key>,
  lost_late: List<Key> = [],  // what it has lost that the others lost in an earlier build
}

pub fn PageEdits.of(
  source: Size,
  earlier: Page,
  found: Found,
  counted: Census,
  past: SharedEdits,
) -> PageEdits {
  claim result.source == source
  claim every key: Key {
    result.banner_keys.has(key) == banners.is_banner(earlier.blocks, found.document.blocks, key)
  }

  later = found.document.blocks
  versions = Versions {
    before: census.sightings(earlier.blocks),
    after: census.sightings(later),
    banner_keys: banners.shared_keys(earlier.blocks, later),
  }

  kept = versions.kept()
  restored = keys_of(kept.filter(block => is_restored(block, earlier, found, counted, past)))
  var edits = versions.edits(except: restored)
  if found.path == earlier.recorded_path {
    in_new_columns = comparisons.banners_in_new_columns(earlier.blocks, later, versions.banner_keys)
    settled = restored.union(Set.of(edits.map(change => change.block.key)))
    edits.append(versions.shifts(in_new_columns, except: settled))
  } else {
    mark_move(edit edits, earlier.recorded_path, found.path, counted)
  }

  PageEdits {
    path: found.path,
    old_path: earlier.recorded_path,
    text: key_of_pair(earlier.blocks, later),
    source,
    first_read: earlier.first_read,
    has_returned: earlier.is_missing(),
    banner_keys: versions.banner_keys,
    edits,
    kept: keys_of(kept),
  }
}

fn keys_of(all: [Sighting]) -> Set<Key> { Set.of(all.map(block => block.key)) }

// One text is multiplied so that a change from A to B isn't taken for one from B to A. An odd
// factor loses none of its bits.
fn key_of_pair(earlier: [Block], later: [Block]) -> Key {
  blocks.fingerprint(earlier) *% 3 +% blocks.fingerprint(later)
}

// Whether the others have dropped this block since the page was last read, and now have it again.
// They may have it somewhere else without ever having moved it, so its position says nothing.
fn is_restored(
  block: Sighting,
  earlier: Page,
  found: Found,
  counted: Census,
  past: SharedEdits,
) -> Bool {
  past.was_lost_after(block.key, earlier.first_read) and counted.is_shared(found.path, block)
}

// A page that has moved leaves its old section's banners behind, and gets its new section's.
fn mark_move(edit edits: [Edit], from: Str, to: Str, counted: Census) {
  for edit change in edits {
    other_path = if change.is_gain { from } else { to }
    change.comes_with_move = not counted.is_usual_near(other_path, change.block)
  }
}

// The blocks of a page's two versions, and which of them are banners.
data Versions { before: List<Sighting>, after: List<Sighting>, banner_keys: Set<Key> }

// The banners that are in both, as the later one has them.
fn Versions.kept(self) -> List<Sighting> {
  had = keys_of(@before.filter(block => @banner_keys.has(block.key)))
  @after.filter(block => had.has(block.key))
}

// The banners that are lost, gained or in another order.
fn Versions.edits(self, except: Set<Key>) -> List<Edit> {
  (before, after) = (@banners_in(@before, except), @banners_in(@after, except))
  steps = diff.items(before.map(block => block.key), after.map(block => block.key))
  steps.filter_map(step => match step {
    :same(_, _) => none
    :removed(at) => Edit { block: before[at], is_gain: false }
    :added(at) => Edit { block: after[at], is_gain: true }
  })
}

fn Versions.banners_in(self, version: [Sighting], except: Set<Key>) -> List<Sighting> {
  version.filter(block => @banner_keys.has(block.key) and not except.has(block.key))
}

// A loss and a gain for each banner outside the frame that has another number of the page's own
// blocks before it, or is in another column.
fn Versions.shifts(self, in_new_columns: Set<Key>, except: Set<Key>) -> List<Edit> {
  (was, now) = (@own_blocks_before(@before, @after), @own_blocks_before(@after, @before))
  var edits = List<Edit>()
  for block in @after {
    from = was.get(block.key) else continue
    to = now.get(block.key) else continue
    if except.has(block.key) or (from == to and not in_new_columns.has(block.key)) { continue }
    for is_gain in [false, true] { edits.push(Edit { block, is_gain, is_shift: true }) }
  }

  edits
}

// For each banner outside the frame, how many of the page's own blocks come before it in `version`.
// Only those that are in the `other` too count.
fn Versions.own_blocks_before(self, version: [Sighting], other: [Sighting]) -> Map<Key, Int> {
  in_other = keys_of(other)
  var counts = Map<Key, Int>(), passed = 0
  for block in version {
    if not @banner_keys.has(block.key) {
      if in_other.has(block.key) { passed += 1 }
    } else if block.zone is not :frame {
      counts[block.key] = passed
    }
  }

  counts
}

pub spec fn PageEdits.has_lost(self, key: Key) -> Bool {
  any change in @edits { not change.is_gain and change.block.key == key }
}

pub fn PageEdits.lost(self) -> List<Key> {
  claim every key: Key { result.has(key) == @has_lost(key) }

  @edits.filter_map(change => if change.is_gain { none } else { change.block.key })
}

pub spec fn is_source(build: [PageEdits?], source: Int) -> Bool {
  any each in build { each is some(page) and page.source == source }
}

// The edits that many pages have made together, and when, for the pages that missed them.
pub type SharedEdits { last_made: Map<Key, Moment> = Map(), last_reordered: Moment? = none }

pub SharedEdits is Bytes

pub fn SharedEdits.new() -> SharedEdits { SharedEdits {} }

fn SharedEdits.was_lost_after(self, key: Key, moment: Moment) -> Bool {
  @last_made.get(key) is some(time) and time > moment
}

// The pages that a build didn't finish may catch up with these blocks, if they turn out to be
// banners.
pub fn SharedEdits.expect_gains(edit self, keys: Set<Key>, now: Moment) {
  for key in keys { @last_made[gain_key(key)] = now }
}

// Takes out of each page's `banner_keys` the blocks that it has edited by itself. A new page has
// no edits.
pub fn SharedEdits.review(edit self, known: [Page], edit build: [PageEdits?], now: Moment) {
  claim every at, page in build { is_review_of(page, (old build)[at]) }

  counts = count_edits(build)
  var kept_somewhere = Set<Key>(), made_together = Set<Key>()
  for each in build { kept_somewhere.add_all((each else continue).kept) }
  for each in build {
    page = each else continue
    for change in page.edits {
      // A broken build may have too few pages to count an edit by, and yet show a new banner.
      is_new_banner = change.is_gain and not kept_somewhere.has(change.block.key)
      if is_new_banner or change.is_made_together(page.path, counts) {
        made_together.add(change.sighting().key)
        if page.kept.has(change.block.key) { @last_reordered = now }
      }
    }
  }

  not_withdrawn = kept_somewhere.union(losses.last_drops(known, build, now))
  for edit each in build {
    if edit each is some(page) { @review_page(edit page, not_withdrawn, counts) }
  }

  for key in made_together { @last_made[key] = now }
}

// A review never makes a block a banner, and leaves a page's banners alone unless it has edited one
// outside its frame.
pub spec fn is_review_of(reviewed: PageEdits?, original: PageEdits?) -> Bool {
  was = original else return reviewed is none
  page = reviewed else return false
  page.source == was.source
    and (every key in page.banner_keys { was.banner_keys.has(key) })
    and (page.banner_keys == was.banner_keys
      or any change in was.edits { change.block.zone is not :frame })
}

fn SharedEdits.review_page(self, edit page: PageEdits, not_withdrawn: Set<Key>, counts: [Census]) {
  claim is_review_of(page, old page)

  page.lost_late = page.edits.filter_map(change => {
    if not change.is_gain and @was_missed(page, change) { change.block.key } else { none }
  })

  own = page.edits.filter(change => {
    change.block.zone is not :frame
      and not_withdrawn.has(change.block.key)
      and not change.comes_with_move
      and not change.is_made_together(page.path, counts)
      and not change.is_made_together(page.old_path, counts)
      and not @was_missed(page, change)
  })

  if own.is_empty() { return }

  // The blocks that stayed are compared too, since a move only shows against them.
  own_keys = Set.of(own.map(change => change.block.key))
  page.banner_keys = page.banner_keys.difference(own_keys).difference(page.kept)
}

// A page that moves into a section may already have its new notice, so the pages that stay are
// also counted by themselves, if they're most.
fn count_edits(build: [PageEdits?]) -> List<Census> {
  var all = List<read PageEdits>(), stayers = List<read PageEdits>()
  for each in build {
    page = each else continue
    all.push(page)
    if census.folders(page.path) == census.folders(page.old_path) { stayers.push(page) }
  }

  if all.size / 2 < stayers.size < all.size {
    count_groups(all) + count_groups(stayers)
  } else {
    count_groups(all)
  }
}

// Pages that return have other edits to make, so the rest are also counted without them. After a
// wipe or a broken build, the rest are those whose earlier versions were read along with most.
fn count_groups(all: [read PageEdits]) -> List<Census> {
  var counts: List<Census> = [count(all, _ => true), count(all, page => not page.has_returned)]
  var read_together = Map<Moment, Int>()
  for page in all { read_together.increment(page.first_read) }
  for moment, pages in read_together {
    if all.size / 2 < pages < all.size {
      counts.push(count(all, page => page.first_read == moment))
    }
  }

  counts
}

fn count(all: [read PageEdits], is_counted: fn(PageEdits) -> Bool) -> Census {
  Census.of(all.filter_map(page => {
    if not is_counted(page) { return none }
    Entry {
      path: page.path,
      text: page.text,
      sightings: page.edits.map(change => change.sighting()),
    }
  }))
}

fn Edit.is_made_together(self, path: Str, counts: [Census]) -> Bool {
  counts.any(counted => counted.is_shared(path, @sighting()))
}

// Whether the others made this edit while the page was away, or was left as it was. Several
// reorderings may add up to a different one, so any of those will do.
fn SharedEdits.was_missed(self, page: PageEdits, change: Edit) -> Bool {
  is_move = page.kept.has(change.block.key)
  made = if is_move { @last_reordered } else { copy @last_made.get(change.sighting().key) }
  made is some(time) and time > page.first_read
}
