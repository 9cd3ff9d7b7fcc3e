// Spots the changes that are more likely the work of a broken build. Such a page is held: it keeps
// its earlier text and date until a sound build comes, or the doubt has lasted too long.
import ./arrivals { Arrivals, Standing }
import ./banners
import ./blocks { Block, Key }
import ./census
import ./edits { PageEdits }
import ./own_paths
import ./pages { Found, Page }
import ./upgrade
import ./witnesses { Witnesses }

// Long enough for a build that breaks on Friday night to be mended on Monday.
pub const max_hold = 72h

const min_placeholders = 3

pub table Doubt | reason: LogLine {
  cut_short     | "it stops before its </html>"
  placeholder   | "it and other pages have all become the same text"
  few_pages     | "its banner has changed, and most pages that had it are missing"
  unfinished    | "its banner has changed, and the build didn't finish other pages that had it"
  new_banner    | "its new text may be a banner, and the build didn't finish"
  shrunk        | "most of its text is gone"
}

// How many of some pages are in this build, and how many are newly missing.
type Turnout { present: Int = 0, missing: Int = 0 }

pub type Evidence {
  // for each page's text, with and without its own path, the different texts that it replaced
  replaced: Map<Key, Set<Key>> = Map(),
  kept: Set<Key> = Set(),
  // for each banner, the pages that have lost it, now or earlier, and the missing ones that have it
  turnouts: Map<Key, Turnout> = Map(),
  site: Turnout = Turnout {},
  last_shown: Set<Key> = Set(),  // the banners of those pages' latest versions
  remembered: Set<Key> = Set(),  // and their former banners
  lost_late: Set<Key> = Set(),
  witnesses: Witnesses = Witnesses.new(),
  pub readonly arrivals: Arrivals? = none,  // if some page is unfinished
}

// The build is sound, as far as the page at `at` goes:
// - It isn't cut off, hasn't lost most of its words, and fewer than three pages have its text,
//   their own paths aside.
// - The pages that have newly gone missing are no more than those that are back, or than those
//   that have lost any one of the banners that it has. So it's enough that none is missing.
// - It has lost or reworded a block of its own, or has lost no banner and gained no block. Or else
//   no page is missing, and the build has written them all whole.
pub spec fn is_sound(
  known: [Page],
  build: [Found],
  build_edits: [PageEdits?],
  at: Int,
  now: Moment,
) -> Bool {
  found = build.get(at) else return false
  some(some(page)) = build_edits.get(at) else return false
  earlier = known.get(page.source) else return false
  gone = newly_missing(known, build_edits, known.size, now)
  (found.document.is_closed or not earlier.is_closed())
    and not has_shrunk(earlier.blocks, found.document.blocks)
    and has_rare_text(build, found)
    and gone <= build_edits.count(each => each is not none)
    and (every key: Key {
      if page.has_lost(key) { gone <= losers(build_edits, key) }
    })
    and (needs_no_witness(earlier, found, page)
      or (gone == 0 and are_written_whole(known, build, build_edits)))
}

spec fn needs_no_witness(earlier: Page, found: Found, page_edits: PageEdits) -> Bool {
  witnesses.loses_own_block(earlier.blocks, found.document.blocks)
    or (not census.gains_block(earlier.blocks, found.document.blocks)
      and every key: Key { not page_edits.has_lost(key) })
}

// Each known page in the build has been written anew, and isn't cut off, shrunk or an error.
spec fn are_written_whole(known: [Page], build: [Found], build_edits: [PageEdits?]) -> Bool {
  build_edits.size == build.size and every at, found in build {
    if build_edits[at] is some(page) and known.get(page.source) is some(earlier) {
      found.written != earlier.written
        and (found.document.is_closed or not earlier.is_closed())
        and not has_shrunk(earlier.blocks, found.document.blocks)
        and has_rare_text(build, found)
    }
  }
}

// Of the first `end` pages, those that the build lacks and that were there within three days.
spec fn newly_missing(known: [Page], build_edits: [PageEdits?], end: Int, now: Moment) -> Int {
  claim result >= 0

  if end <= 0 or end > known.size { return 0 }
  is_new = match known[end - 1].presence {
    :present | :held(_, _) => true
    :vanished(since) => now - since < 72h
    :outgrown(_, _) => false
  }

  newly_missing(known, build_edits, end - 1, now)
    + Int(is_new and not edits.is_source(build_edits, end - 1))
}

spec fn has_rare_text(build: [Found], found: Found) -> Bool {
  every text in own_paths.texts(found) { pages_with_text(build, text) < 3 }
}

spec fn pages_with_text(build: [Found], text: Key) -> Int {
  build.count(found => own_paths.texts(found).has(text))
}

spec fn losers(build_edits: [PageEdits?], key: Key) -> Int {
  build_edits.count(each => each is some(page) and page.has_lost(key))
}

// No count makes these pages look worse than they are.
spec fn Evidence.counts_found(self, build: [Found], build_edits: [PageEdits?]) -> Bool {
  @site.present == build_edits.count(each => each is not none)
    and (every text: Key { count_in(@replaced, text) <= pages_with_text(build, text) })
    and every key: Key {
      @turnout(key).present >= losers(build_edits, key) and @turnout(key).missing <= @site.missing
    }
}

spec fn Evidence.turnout(self, key: Key) -> Turnout { @turnouts.get(key) else Turnout {} }

// `build_edits` has an item for each page of the build, which is none for a new one.
pub fn Evidence.of(
  known: [Page],
  build: [Found],
  build_edits: [PageEdits?],
  now: Moment,
) -> Evidence {
  proved require build_edits.size == build.size

  claim every at, found in build {
    if build_edits[at] is some(page) and is_sound(known, build, build_edits, at, now) {
      result.clears(known[page.source], found, page)
    }
  }

  var evidence = Evidence {}, is_traced = List.filled(known.size, false)
  for at, found in build {
    invariant evidence.site.missing == 0 and evidence.counts_found(build[..at], build_edits[..at])
    invariant evidence.witnesses.are_all_there()
    invariant is_traced.size == known.size
      and every i in 0..known.size { is_traced[i] == edits.is_source(build_edits[..at], i) }

    page_edits = build_edits[at] else continue
    evidence.add_found(known[page_edits.source], found, page_edits)
    is_traced[page_edits.source] = true
  }

  for at, page in known {
    invariant evidence.site.missing == newly_missing(known, build_edits, at, now)
      and evidence.counts_found(build, build_edits)
    invariant evidence.site.missing > 0 or evidence.witnesses.are_all_there()

    if not is_traced[at] { evidence.add_missing(page, now) }
  }

  evidence.hear_found(known, build, build_edits, now)
  evidence
}

// Which pages are errors is only known once they've all been added.
fn Evidence.hear_found(
  edit self,
  known: [Page],
  build: [Found],
  build_edits: [PageEdits?],
  now: Moment,
) {
  proved require build_edits.size == build.size, @counts_found(build, build_edits)

  claim identical(self, Evidence { ..old self, witnesses: @witnesses, arrivals: @arrivals })
  claim if (old self).is_finished()
      and @site.missing == 0
      and are_written_whole(known, build, build_edits) {
    @is_finished()
  }

  var standings = List.filled(build.size, Standing.whole)
  for at, found in build {
    invariant if (old self).is_finished() and are_written_whole(known, build, build_edits) {
      @is_finished() and every standing in standings { standing is :whole }
    }

    page_edits = build_edits[at] else continue
    earlier = known[page_edits.source]
    is_broken = is_cut_short(earlier, found)
      or @is_placeholder(found)
      or has_shrunk(earlier.blocks, found.document.blocks)
    @witnesses.add_found(earlier, found, page_edits, is_broken)
    if found.written == earlier.written { standings[at] = :left }
    if is_broken { standings[at] = :broken }
  }

  if @site.missing > 0 or standings.any(standing => standing is not :whole) {
    @arrivals = Arrivals.of(known, build, build_edits, standings, now)
  }
}

spec fn Evidence.is_finished(self) -> Bool { @witnesses.are_all_there() and @arrivals is none }

pub fn is_cut_short(earlier: Page, found: Found) -> Bool {
  earlier.is_closed() and not found.document.is_closed
}

// Whether `later` has under a quarter as many words of its own as `earlier`.
pub fn has_shrunk(earlier: [Block], later: [Block]) -> Bool {
  if blocks.own_fingerprint(earlier) == blocks.own_fingerprint(later) { return false }
  banner_keys = banners.shared_keys(earlier, later)
  4 * own_words(later, banner_keys) < own_words(earlier, banner_keys)
}

fn own_words(all: [Block], banner_keys: Set<Key>) -> Int {
  var words = 0
  for at, key in blocks.keys(all) {
    if not banner_keys.has(key) { words += all[at].word_count() }
  }

  words
}

fn Evidence.add_found(edit self, earlier: Page, found: Found, page_edits: PageEdits) {
  add_texts(edit @replaced, earlier, found)
  @kept.add_all(page_edits.kept)
  @lost_late.extend(page_edits.lost_late)
  @count(earlier, Set.of(page_edits.lost()), is_present: true)
}

fn add_texts(edit replaced: Map<Key, Set<Key>>, earlier: Page, found: Found) {
  claim every text: Key {
    count_in(replaced, text) <= count_in(old replaced, text) + Int(own_paths.texts(found).has(text))
  }

  whole = blocks.fingerprint(found.document.blocks)
  texts = own_paths.texts(found)
  for text in texts {
    invariant every key: Key {
      count_in(replaced, key)
        <= count_in(old replaced, key) + Int(texts.has(key) and not _rest.has(key))
    }

    was = if text == whole {
      blocks.fingerprint(earlier.blocks)
    } else {
      own_paths.fingerprint(earlier.blocks, earlier.recorded_path)
    }

    replaced.get_or_insert(text, Set()).add(was)
  }
}

fn count_in(replaced: Map<Key, Set<Key>>, text: Key) -> Int { replaced.get(text)?.size else 0 }

// A page that has been missing for longer was probably removed on purpose.
pub fn is_recent(page: Page, now: Moment) -> Bool {
  if page.presence is :vanished(since) { now - since < max_hold } else { not page.is_outgrown() }
}

fn Evidence.add_missing(edit self, page: Page, now: Moment) {
  if is_recent(page, now) {
    @count(page, banners.keys_in(page.blocks), is_present: false)
    @witnesses.add_missing(page)
  }
}

fn Evidence.count(edit self, page: Page, take shown: Set<Key>, is_present: Bool) {
  claim identical(@replaced, old @replaced)
  claim @site.present == old @site.present + Int(is_present),
    @site.missing == old @site.missing + Int(not is_present)
  claim every key: Key {
    had = (old shown).has(key) or page.losses.banners.has(key)
    @turnout(key).present == (old self).turnout(key).present + Int(had and is_present)
      and @turnout(key).missing == (old self).turnout(key).missing + Int(had and not is_present)
  }

  @site.add(is_present)
  @last_shown.add_all(shown)
  @remembered.add_all(page.losses.banners)
  for key in shown.union(page.losses.banners) {
    @turnouts.get_or_insert(key, Turnout {}).add(is_present)
  }
}

fn Turnout.add(edit self, is_present: Bool) {
  if is_present { @present += 1 } else { @missing += 1 }
}

fn Turnout.is_mostly_missing(self) -> Bool { @missing > @present }

pub fn Evidence.is_placeholder(self, found: Found) -> Bool {
  own_paths.texts(found).any(text => count_in(@replaced, text) >= min_placeholders)
}

// Whether other pages lost this banner so long ago that none remembers having had it.
fn Evidence.is_forgotten(self, key: Key) -> Bool {
  @lost_late.has(key) and not @remembered.has(key)
}

// A banner is only worth remembering while a recent page has it, and may yet lose it. Once it's
// forgotten it stays so, or the few pages that lose it late would pass for all that had it.
pub fn Evidence.is_worth_remembering(self, key: Key) -> Bool {
  (@kept.has(key) or @last_shown.has(key)) and not @is_forgotten(key)
}

// Too few of the pages that had this banner are left to show that the text in its place is shared.
// Any page may have had a forgotten one.
fn Evidence.is_unwitnessed(self, key: Key) -> Bool {
  turnout = if @is_forgotten(key) { @site } else { @turnouts[key] }
  not @kept.has(key) and turnout.is_mostly_missing()
}

pub spec fn Evidence.clears(self, earlier: Page, found: Found, page_edits: PageEdits) -> Bool {
  (found.document.is_closed or not earlier.is_closed())
    and not has_shrunk(earlier.blocks, found.document.blocks)
    and (every text in own_paths.texts(found) { count_in(@replaced, text) < 3 })
    and @site.missing <= @site.present
    and (every key: Key {
      if page_edits.has_lost(key) { @turnout(key).missing <= @turnout(key).present }
    })
    and (needs_no_witness(earlier, found, page_edits) or @is_finished())
}

pub fn Evidence.doubt(
  self,
  earlier: Page,
  found: Found,
  page_edits: PageEdits,
  now: Moment,
) -> Doubt? {
  // No change is held for more than three days.
  claim if earlier.presence is :held(since, _) and now - since >= 72h { result is none }
  claim if @clears(earlier, found, page_edits) { result is none }

  if earlier.presence is :held(since, _) and now - since >= max_hold { return none }
  if is_cut_short(earlier, found) { return :cut_short }
  if @is_placeholder(found) { return :placeholder }

  is_unwitnessed = page_edits.lost().any(key => @is_unwitnessed(key))
    or (@site.is_mostly_missing() and upgrade.may_have_lost_banner(earlier, found.document.blocks))
  if is_unwitnessed { return :few_pages }
  if @witnesses.are_too_few(earlier, found, page_edits) { return :unfinished }
  if @arrivals?.may_explain(earlier, found, page_edits) == true { return :new_banner }
  if has_shrunk(earlier.blocks, found.document.blocks) { :shrunk } else { none }
}
