// Counts the pages that have a block, in the whole site and in each section of it, and says how
// many it takes for the block to be shared. A section is a folder, with all that's below it.
import ./blocks { Block, Key, Zone }

pub const min_sharers = 3
const min_section_majority = 5

pub data Sighting { key: Key, zone: Zone }

pub fn sightings(all: [Block]) -> List<Sighting> {
  keys = blocks.keys(all)
  List.filled_by(all.size, at => Sighting { key: keys[at], zone: all[at].zone })
}

pub spec fn gains_block(earlier: [Block], later: [Block]) -> Bool {
  any at in 0..later.size {
    every was in 0..earlier.size { blocks.key_of(earlier, was) != blocks.key_of(later, at) }
  }
}

// The blocks of `later` that `earlier` lacks.
pub fn gained(earlier: [Block], later: [Block]) -> List<Sighting> {
  claim if result.size > 0 { gains_block(earlier, later) }

  had = Set.of(blocks.keys(earlier))
  sightings(later).filter(block => not had.has(block.key))
}

// What one page has. No key may appear twice. Entries with the same `text` are one page that's
// published at several paths, which counts once in the site and once in each section that it's in.
pub data Entry {
  path: Text,
  text: Key,
  sightings: List<Sighting>,
  is_unfinished: Bool = false,  // it lists no blocks, and is counted as having any
}

type Count { anywhere: Int = 0, outside_frame: Int = 0 }
type Scope { page_count: Int = 0, unfinished: Int = 0, counts: Map<Key, Count> = Map() }

pub type Census {
  site: Scope,
  sections: Map<Text, Scope>,
  text_at: Map<Text, Key>,
  homes: Map<Key, Set<Text>>,  // the sections that each page is in, at any of its paths
}

pub fn Census.of(entries: [Entry]) -> Census {
  var site = Scope {}, sections = Map<Text, Scope>(), homes = Map<Key, Set<Text>>()
  var distinct = List<read Entry>()
  for entry in entries {
    if not homes.has(entry.text) { distinct.push(entry) }
    edit home = homes.get_or_insert(entry.text, Set())
    for folder in folders(entry.path) {
      if home.add(folder) { sections.get_or_insert(folder, Scope {}).add_page(entry) }
    }
  }

  for entry in distinct {
    site.add_page(entry)
    for sighting in entry.sightings { site.add(sighting) }
  }

  // Most blocks and folders are too rare or too small to matter, and are left out to save memory.
  sections.retain((_, section) => section.page_count >= min_sharers)
  for entry in distinct {
    repeated = entry.sightings.filter(
      sighting => site.counts[sighting.key].anywhere + site.unfinished >= min_sharers
    )
    edit home = homes[entry.text]
    home.retain(folder => sections.has(folder))
    for folder in home {
      for sighting in repeated { sections[folder].add(sighting) }
    }
  }

  Census { site, sections, homes, text_at: Map.of(entries, entry => (entry.path, entry.text)) }
}

fn Scope.add_page(edit self, entry: Entry) {
  @page_count += 1
  if entry.is_unfinished { @unfinished += 1 }
}

fn Scope.add(edit self, sighting: Sighting) {
  edit count = @counts.get_or_insert(sighting.key, Count {})
  count.anywhere += 1
  if sighting.zone is not :frame { count.outside_frame += 1 }
}

// A page's content doesn't become shared by being quoted in other pages' sidebars.
fn Scope.sharers(self, sighting: Sighting) -> Int {
  count = @counts.get(sighting.key) else return @unfinished
  @unfinished + if sighting.zone is :content { count.outside_frame } else { count.anywhere }
}

// Innermost first. The pages at the top of the site are a section too, since they often have a
// template of their own.
pub fn folders(path: Str) -> List<Str> {
  if not path.contains("/") { return [""] }

  var found = List<Str>(), rest = path
  while rest.cut_last('/') is (folder, some(_)) {
    found.push(folder)
    rest = folder
  }

  found
}

pub fn Census.is_site_wide(self, sighting: Sighting) -> Bool {
  fills_site(sighting.zone, @site.sharers(sighting), @site.page_count)
}

// Whether the page at `path` would share this with the site, or with a section that it's in.
pub fn Census.is_shared(self, path: Str, sighting: Sighting) -> Bool {
  if @is_site_wide(sighting) { return true }
  if @site.sharers(sighting) < min_sharers { return false }
  if @text_at.get(path) is some(text) {
    @homes[text].any(folder => @is_shared_in(folder, sighting))
  } else {
    folders(path).any(folder => @is_shared_in(folder, sighting))
  }
}

// Whether one of the counted pages would share this with some that are unfinished.
pub fn Census.may_be_shared(self, path: Str, sighting: Sighting) -> Bool {
  (@site.unfinished > 0 and @is_site_wide(sighting)) or @homes[@text_at[path]].any(folder => {
    @sections[folder].unfinished > 0 and @is_shared_in(folder, sighting)
  })
}

fn Census.is_shared_in(self, folder: Str, sighting: Sighting) -> Bool {
  section = @sections.get(folder) else return false
  fills_section(sighting.zone, section.sharers(sighting), section.page_count, @site.page_count)
}

// Whether most of the pages in the innermost section around `path` have this.
pub fn Census.is_usual_near(self, path: Str, sighting: Sighting) -> Bool {
  innermost = folders(path).first_where(folder => @sections.has(folder))
  scope = if innermost is some(folder) { @sections[folder] } else { @site }
  scope.sharers(sighting) > scope.page_count / 2
}

// The more that a block looks like content, the more pages have to have it.
fn fills_site(zone: Zone, sharers: Int, pages: Int) -> Bool {
  claim if sharers <= 1 { not result }
  claim if zone is not :pinned and 2 <= sharers == pages { result }

  is_everywhere = sharers == pages and pages >= 2
  match zone {
    :frame => is_everywhere or sharers >= min_sharers
    :loose => is_everywhere or (sharers >= min_sharers and sharers > pages / 2)
    :content => is_everywhere or (sharers >= min_sharers and pages - sharers < pages.ceil_div(3))
    :pinned => false
  }
}

// Content is only shared within a large part of the site, such as a language's half. Twenty
// regional pages may give the same advice, and it's still the substance of each.
fn fills_section(zone: Zone, sharers: Int, pages: Int, site_pages: Int) -> Bool {
  claim if sharers <= 2 { not result }

  match zone {
    :frame | :loose => (sharers == pages and pages >= min_sharers)
      or (sharers >= min_section_majority and sharers > pages / 2)
    :content => sharers >= min_section_majority
      and pages >= site_pages.ceil_div(3)
      and fills_site(zone, sharers, pages)
    :pinned => false
  }
}
