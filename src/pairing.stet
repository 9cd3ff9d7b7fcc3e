// What each way of pairing a build's pages with the ledger's has in common: the pages, the links
// that have been made so far, and the rule for when a page may take a path.
//
// Throughout, `at` is a position in the build, and `source` is one in the ledger.
import ./pages { Found, Page }
import ./stand_ins

// The page at `source` is the latest that was seen at this path, and hasn't moved away.
pub spec fn is_latest_at(known: [Page], source: Int, path: [u8]) -> Bool {
  0 <= source < known.size
    and known[source].path == path
    and known[source].presence is not :outgrown(_, _)
    and every at in 0..source { known[at].path != path }
}

// The ledger's pages and the build's. `at_path` is what `versions_by_path` makes of the ledger's.
pub data Sides { known: [Page], build: [Found], at_path: Map<Text, List<Size>>, now: Moment }

// A path may also have had other pages, which are missing now. The latest is first.
pub fn versions_by_path(known: [Page]) -> Map<Text, List<Size>> {
  claim lists_latest_first(result, known)

  var at_path = Map<Text, List<Size>>()
  for at, page in known {
    invariant every path, _ in at_path {
      any i in 0..at { known[i].path == path }
    }

    invariant every source in 0..at {
      if is_latest_at(known, source, known[source].path) {
        at_path.get(known[source].path)?.first() == source
      }
    }

    at_path.get_or_insert(page.path, []).push(at)
  }

  at_path
}

pub spec fn lists_latest_first(at_path: Map<Text, List<Size>>, known: [Page]) -> Bool {
  every source, page in known {
    if is_latest_at(known, source, page.path) { at_path.get(page.path)?.first() == source }
  }
}

// The source of each found page's earlier version, or none if it's new.
pub type Sources = List<Size?>

pub type Links { pub readonly sources: Sources, taken: List<Bool> }

pub fn Links.new(sides: Sides) -> Links {
  Links {
    sources: List.filled(sides.build.size, none),
    taken: List.filled(sides.known.size, false),
  }
}

pub fn Links.add(edit self, at: Int, source: Size) {
  @sources[at] = source
  @taken[source] = true
}

// Links these pages to these sources, in place of whatever they were linked to.
pub fn Links.overrule(edit self, pairs: [(Size, Size)]) {
  claim @sources.size == (old @sources).size and every at, was in old @sources {
    @sources[at] == was or any pair in pairs { pair.0 == at }
  }

  for (at, source) in pairs { @sources[at] = source }
  @taken.fill(false)
  for source in @sources { @taken[source else continue] = true }
}

pub fn Links.is_linked(self, at: Int) -> Bool { @sources[at] is not none }
pub fn Links.is_taken(self, source: Size) -> Bool { @taken[source] }

// Neither the page nor the source has a link yet.
pub fn Links.is_open(self, at: Int, source: Size) -> Bool {
  not @is_linked(at) and not @is_taken(source)
}

// Those of these pages that have no link yet.
pub fn Links.unlinked(self, among: [Size]) -> List<Size> { among.filter(at => not @is_linked(at)) }

// Those of these sources that no page is linked to yet.
pub fn Links.untaken(self, among: [Size]) -> List<Size> {
  among.filter(source => not @is_taken(source))
}

// Why a found page would be taken for a known one. The surer that is, the more paths it may take.
pub type Grounds =
  | similar    // it has at least half of its phrases
  | same_text  // it has the same text of its own
  | comeback   // it's a missing page that's back word for word (comebacks.stet)

// Whether the page at `source` may have the path of the one at `at`. Readers of a path that's in
// use see its text change, unless a page has just moved there. If a copy or a page from long ago
// could take its place, a change could set its date back.
pub fn Sides.is_path_free(self, links: Links, at: Size, source: Size, grounds: Grounds) -> Bool {
  versions = @at_path.get(@build[at].path) else return true
  held_by = versions.first_where(version => not @known[version].is_missing()) else return true
  if links.is_taken(source) { return false }

  (holder, page) = (@known[held_by], @known[source])
  if not page.is_missing() { return true }

  has_moved_on = links.is_taken(held_by)
  match grounds {
    :similar => stand_ins.may_stand_in(holder, page, @now)
    :same_text =>
      stand_ins.may_stand_in(holder, page, @now) or (has_moved_on and not page.is_outgrown())
    :comeback => stand_ins.gives_way(holder, page, @now) or has_moved_on
  }
}

pub fn positions<T>(items: [T], is_wanted: fn(T) -> Bool) -> List<Size> {
  var found = List<Size>()
  for at, item in items {
    if is_wanted(item) { found.push(at) }
  }

  found
}
