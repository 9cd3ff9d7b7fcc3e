// Finds each page's earlier version, which may have been at another path.
import ./blocks { Key, own_fingerprint }
import ./comebacks
import ./likeness
import ./pages { Found, Page }
import ./stand_ins

// A phrase that this many vanished pages have doesn't help to tell them apart.
const common_phrase_pages = 50

// The position in the ledger of each found page's earlier version, or none if it's new.
pub type Sources = List<Size?>

// The page at `source` is the latest that was seen at this path, and hasn't moved away.
pub spec fn is_latest_at(known: [Page], source: Int, path: [u8]) -> Bool {
  0 <= source < known.size
    and known[source].path == path
    and known[source].presence is not :outgrown(_, _)
    and every at in 0..source { known[at].path != path }
}

pub spec fn is_unchanged(known: [Page], source: Int, found: Found) -> Bool {
  is_latest_at(known, source, found.path)
    and blocks.have_same_text(known[source].blocks, found.document.blocks)
}

pub fn trace(known: [Page], build: [Found], now: Moment) -> Sources {
  claim result.size == build.size

  // A page that's word for word what was last at its path is that page, however long it was away.
  claim every at, found in build {
    every source in 0..known.size {
      if is_unchanged(known, source, found) { result[at] == source }
    }
  }

  at_path = versions_by_path(known)
  var tracing = Tracing {
    sources: List.filled(build.size, none),
    is_taken: List.filled(known.size, false),
    now,
  }

  // A version that a page has outgrown is the last resort. Otherwise the page could move back to
  // its old path, or go back to its old dose, and be given that version's date.
  tracing.is_eligible = known.map(page => not page.is_outgrown())
  tracing.link_eligible(known, build, at_path)
  tracing.link_comebacks(known, build, at_path)
  tracing.is_eligible = known.map(page => not page.is_displaced())
  tracing.link_eligible(known, build, at_path)
  tracing.link_rewritten(known, build, at_path)
  tracing.sources
}

// A path may also have had other pages, which are missing now. The latest is first.
fn versions_by_path(known: [Page]) -> Map<Text, List<Size>> {
  claim lists_latest_first(result, known)

  var at_path = Map<Text, List<Size>>()
  for at, page in known {
    invariant every path, _ in at_path {
      any i in 0..at { known[i].path == path }
    }

    invariant every source in 0..at {
      if is_latest_at(known, source, known[source].path) {
        at_path.get(known[source].path)?.first() == source
      }
    }

    at_path.get_or_insert(page.path, []).push(at)
  }

  at_path
}

spec fn lists_latest_first(at_path: Map<Text, List<Size>>, known: [Page]) -> Bool {
  every source, page in known {
    if is_latest_at(known, source, page.path) { at_path.get(page.path)?.first() == source }
  }
}

type Tracing { sources: Sources, is_taken: List<Bool>, is_eligible: List<Bool> = [], now: Moment }

// A link that has been made is never changed.
spec fn keeps_links(sources: [Size?], were: [Size?]) -> Bool {
  sources.size == were.size and every at, was in were { was is none or sources[at] == was }
}

spec fn links_unchanged(tracing: Tracing, was: Tracing, known: [Page], build: [Found]) -> Bool {
  tracing.sources.size == was.sources.size == build.size
    and was.is_eligible.size == known.size
    and every at, found in build {
      every source in 0..known.size {
        if was.sources[at] is none
            and was.is_eligible[source]
            and is_unchanged(known, source, found) {
          tracing.sources[at] == source
        }
      }
    }
}

fn Tracing.link(edit self, at: Int, source: Size) {
  @sources[at] = source
  @is_taken[source] = true
}

fn Tracing.link_eligible(edit self, known: [Page], build: [Found], at_path: Map<Text, List<Size>>) {
  proved require lists_latest_first(at_path, known)
  proved require @sources.size == build.size, @is_eligible.size == known.size

  claim keeps_links(@sources, old @sources), @is_eligible == old @is_eligible
  claim links_unchanged(self, old self, known, build)

  @link_stayers(known, build, at_path)
  if @sources.all(source => source is not none) { return }
  @link_copies(known, build, at_path)
  @link_similar(known, build, at_path)
}

fn Tracing.link_stayers(edit self, known: [Page], build: [Found], at_path: Map<Text, List<Size>>) {
  proved require lists_latest_first(at_path, known),
    @sources.size == build.size,
    @is_eligible.size == known.size

  claim keeps_links(@sources, old @sources)
  claim links_unchanged(self, old self, known, build)

  for at, found in build {
    invariant every i in 0..at {
      every source in 0..known.size {
        if (old @sources)[i] is none
            and @is_eligible[source]
            and is_unchanged(known, source, build[i]) {
          @sources[i] == source
        }
      }
    }

    if @sources[at] is not none { continue }
    versions = at_path.get(found.path) else continue
    stayed = versions.first_where(source => {
      @is_eligible[source]
        and (source == versions[0] or not stand_ins.takes_turns(known[versions[0]], known[source]))
        and likeness.is_same_page(known[source].blocks, found.document.blocks)
    })

    if stayed is some(source) { @link(at, source) }
  }
}

// Readers of a path that's in use see its text change, unless a page has just moved there. If a
// copy or a page from long ago could take its place, a change could set its date back.
fn Tracing.may_link(self, known: [Page], source: Size, holders: [Size]) -> Bool {
  holder = holders.first_where(holder => not known[holder].is_missing()) else return true
  if @is_taken[source] { return false }
  not known[source].is_missing() or stand_ins.may_stand_in(known[holder], known[source], @now)
}

// A page's own text may be at a new path word for word, even while it's still at the old one.
fn Tracing.link_copies(edit self, known: [Page], build: [Found], at_path: Map<Text, List<Size>>) {
  claim keeps_links(@sources, old @sources)

  var by_text = Map<Key, List<Size>>()
  for source, page in known {
    if not @is_eligible[source] { continue }
    by_text.get_or_insert(own_fingerprint(page.blocks) else continue, []).push(source)
  }

  for at, found in build {
    if @sources[at] is not none { continue }
    twins = by_text.get(own_fingerprint(found.document.blocks) else continue) else continue
    source = twins.first_where(twin => not @is_taken[twin]) else twins[0]
    holders = at_path.get(found.path) else []
    if @may_link(known, source, holders) or @may_return(known, source, holders) {
      @link(at, source)
    }
  }
}

// A missing page may come back to a path whose last page has just moved on.
fn Tracing.may_return(self, known: [Page], source: Size, holders: [Size]) -> Bool {
  known[source].presence is :vanished(_)
    and not @is_taken[source]
    and holders.all(holder => known[holder].is_missing() or @is_taken[holder])
}

// The closest pairs are linked first, so that a page isn't taken by one that only has its template.
fn Tracing.link_similar(edit self, known: [Page], build: [Found], at_path: Map<Text, List<Size>>) {
  claim keeps_links(@sources, old @sources)

  var holders = Map<Key, List<Size>>(), sizes = List.filled(known.size, 0)
  for source, page in known {
    if @is_taken[source] or not @is_eligible[source] { continue }
    own = likeness.phrases(page.blocks, with_numbers: true)
    sizes[source] = own.size
    for phrase in own { holders.get_or_insert(phrase, []).push(source) }
  }

  origins = outgrown_origins(known)
  var pairs = List<(F64, Size, Size)>()
  for at, found in build {
    if @sources[at] is not none { continue }
    own = likeness.phrases(found.document.blocks, with_numbers: true)
    var in_common = Map<Size, Int>()
    for phrase in own {
      sources = holders.get(phrase) else continue
      if sources.size < common_phrase_pages {
        for source in sources { in_common.increment(source) }
      }
    }

    // A page with an outgrown version's text is that version, or its successor changing back.
    if own_fingerprint(found.document.blocks) is some(text) and origins.get(text) is some(paths) {
      in_common.retain(
        (source, _) => paths.has(none) or paths.has(known[source].lineage.first_path)
      )
    }

    for source, count in in_common {
      score = likeness.score(count, own.size, sizes[source])
      if score >= 0.5 { pairs.push((score, at, source)) }
    }
  }

  pairs.sort_by(pair => -pair.0)
  for (_, at, source) in pairs {
    if @sources[at] is not none or @is_taken[source] { continue }
    if @may_link(known, source, at_path.get(build[at].path) else []) { @link(at, source) }
  }
}

// For the own text of each outgrown version, where its page was first seen.
fn outgrown_origins(known: [Page]) -> Map<Key, Set<Text?>> {
  var origins = Map<Key, Set<Text?>>()
  for page in known {
    if not page.is_outgrown() { continue }
    origins.get_or_insert(own_fingerprint(page.blocks) else continue, Set())
      .add(page.lineage.first_path)
  }

  origins
}

// A page that was reported as vanished and is back word for word is that page, and not a change of
// one that has come and gone meanwhile. So this may undo a link to a missing page.
fn Tracing.link_comebacks(
  edit self,
  known: [Page],
  build: [Found],
  at_path: Map<Text, List<Size>>,
) {
  proved require @sources.size == build.size

  claim @sources.size == build.size and every at, was in old @sources {
    if is_linked_alike(known, was, build[at]) { @sources[at] == was }
  }

  proposals = @propose_comebacks(known, build, at_path)
  if proposals.is_empty() { return }

  var families = Map<Str, List<Size>>()
  for source, page in known { families.get_or_insert(page.birthplace(), []).push(source) }
  for (at, source) in proposals {
    page = known[source]
    is_path_free = (at_path.get(build[at].path) else []).all(holder => {
      known[holder].is_missing()
        or @is_taken[holder]
        or stand_ins.gives_way(known[holder], page, @now)
    })

    if is_path_free and @may_come_back(known, page, families[page.birthplace()], @sources[at]) {
      @sources[at] = source
    }
  }

  @is_taken.fill(false)
  for source in @sources { @is_taken[source else continue] = true }
}

spec fn is_linked_alike(known: [Page], linked: Size?, found: Found) -> Bool {
  linked is some(source)
    and known.get(source) is some(earlier)
    and blocks.have_same_text(earlier.blocks, found.document.blocks)
}

// `family` are the pages with its birthplace, and `linked` is what its text has been taken for.
fn Tracing.may_come_back(self, known: [Page], page: Page, family: [Size], linked: Size?) -> Bool {
  if linked is some(rival) and comebacks.is_change_back(page, known[rival]) { return false }
  if not page.is_outgrown() { return true }

  successors = family.filter(each => known[each].is_kin_of(page) and known[each].date > page.date)
  comebacks.was_reported(page, successors.map(each => known[each])) and successors.all(each => {
    @is_taken[each] or known[each].is_outgrown() or not comebacks.is_change_back(page, known[each])
  })
}

// It's a page of the last build, or a missing one that's back as it was.
fn is_settled(known: [Page], linked: Size?, found: Found) -> Bool {
  claim if is_linked_alike(known, linked, found) { result }

  earlier = known[linked else return false]
  not earlier.is_missing() or likeness.is_word_for_word(earlier, found)
}

// The position of each page that isn't settled, with a missing page that it is word for word.
fn Tracing.propose_comebacks(
  self,
  known: [Page],
  build: [Found],
  at_path: Map<Text, List<Size>>,
) -> List<(Size, Size)> {
  proved require @sources.size == build.size

  claim every (at, _) in result {
    at < build.size and not is_linked_alike(known, @sources[at], build[at])
  }

  var trial = copy self, unsettled = List<Size>()
  trial.is_eligible = List.filled_by(known.size, source => {
    known[source].is_missing() and not known[source].is_placeholder and not @is_taken[source]
  })

  if not trial.is_eligible.has(true) { return [] }
  for at, found in build {
    invariant every i in unsettled {
      i < build.size and not is_linked_alike(known, @sources[i], build[i])
    }

    if is_settled(known, @sources[at], found) { continue }
    unsettled.push(at)
    trial.sources[at] = none
    stayed = (at_path.get(found.path) else continue).first_where(source => {
      trial.is_eligible[source] and likeness.is_word_for_word(known[source], found)
    })

    if stayed is some(source) { trial.link(at, source) }
  }

  if unsettled.is_empty() { return [] }

  // Whether its path is free is left to the caller.
  trial.link_copies(known, build, Map())
  trial.link_similar(known, build, Map())
  unsettled.filter_map(at => {
    source = try trial.sources[at]
    if likeness.is_word_for_word(known[source], build[at]) { (at, source) } else { none }
  })
}

// What's left at a known path has been rewritten.
fn Tracing.link_rewritten(
  edit self,
  known: [Page],
  build: [Found],
  at_path: Map<Text, List<Size>>,
) {
  claim keeps_links(@sources, old @sources)

  for at, found in build {
    source = at_path.get(found.path)?.first() else continue

    if known[source].is_displaced() { continue }

    // An error page mustn't revive an outgrown version, for the real page to be compared with.
    if known[source].is_outgrown()
        and not likeness.has_most_of(known[source].blocks, found.document.blocks) {
      continue
    }

    if @sources[at] is none and not @is_taken[source] { @link(at, source) }
  }
}
