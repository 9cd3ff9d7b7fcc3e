// Finds each page's earlier version, which may have been at another path.
import ./blocks
import ./comebacks
import ./likeness
import ./lookalikes { Twins }
import ./pages { Found, Page }
import ./pairing { Links, Sides, Sources, is_latest_at, lists_latest_first }
import ./stand_ins

pub spec fn is_unchanged(known: [Page], source: Int, found: Found) -> Bool {
  is_latest_at(known, source, found.path)
    and blocks.have_same_text(known[source].blocks, found.document.blocks)
}

// The known pages that a pass may link to. A version that a page has outgrown is the last resort.
// Otherwise the page could move back to its old path, or go back to its old dose, and be given that
// version's date. One that was displaced can only be linked to as a comeback.
type Pool = current | with_outgrown

fn Pool.has(self, page: Page) -> Bool {
  match self {
    :current => not page.is_outgrown()
    :with_outgrown => not page.is_displaced()
  }
}

pub fn trace(known: [Page], build: [Found], now: Moment) -> Sources {
  claim result.size == build.size

  // A page that's word for word what was last at its path is that page, however long it was away.
  claim every at, found in build {
    every source in 0..known.size {
      if is_unchanged(known, source, found) { result[at] == source }
    }
  }

  sides = Sides { known, build, at_path: pairing.versions_by_path(known), now }
  var links = Links.new(sides)
  link_within(:current, sides, edit links)
  links.overrule(comebacks.find(sides, links))
  link_within(:with_outgrown, sides, edit links)
  link_rewritten(sides, edit links)
  links.sources
}

// The passes in this file only add links. It takes a comeback to overrule one.
spec fn keeps_links(sources: [Size?], were: [Size?]) -> Bool {
  sources.size == were.size and every at, was in were { was is none or sources[at] == was }
}

// Each page that had no link and is unchanged is now linked to what it was.
spec fn links_unchanged(sources: [Size?], were: [Size?], pool: Pool, sides: Sides) -> Bool {
  sources.size == were.size == sides.build.size and every at, found in sides.build {
    every source, page in sides.known {
      if were[at] is none and pool.has(page) and is_unchanged(sides.known, source, found) {
        sources[at] == source
      }
    }
  }
}

fn link_within(pool: Pool, sides: Sides, edit links: Links) {
  proved require lists_latest_first(sides.at_path, sides.known),
    links.sources.size == sides.build.size

  claim keeps_links(links.sources, old links.sources)
  claim links_unchanged(links.sources, old links.sources, pool, sides)

  link_stayers(pool, sides, edit links)
  if links.sources.all(source => source is not none) { return }

  candidates = pairing.positions(sides.known, page => pool.has(page))
  link_copies(candidates, sides, edit links)
  link_similar(candidates, sides, edit links)
}

fn link_stayers(pool: Pool, sides: Sides, edit links: Links) {
  proved require lists_latest_first(sides.at_path, sides.known),
    links.sources.size == sides.build.size

  claim keeps_links(links.sources, old links.sources)
  claim links_unchanged(links.sources, old links.sources, pool, sides)

  known = sides.known
  for at, found in sides.build {
    if links.is_linked(at) { continue }
    versions = sides.at_path.get(found.path) else continue
    stayed = versions.first_where(source => {
      pool.has(known[source])
        and (source == versions[0] or not stand_ins.takes_turns(known[versions[0]], known[source]))
        and likeness.is_same_page(known[source].blocks, found.document.blocks)
    })

    if stayed is some(source) { links.add(at, source) }
  }
}

// A page's own text may be at a new path word for word, even while it's still at the old one.
fn link_copies(candidates: [Size], sides: Sides, edit links: Links) {
  claim keeps_links(links.sources, old links.sources)

  twins = Twins.of(sides.known, candidates)
  for at, found in sides.build {
    if links.is_linked(at) { continue }
    source = twins.find(found, links) else continue
    if sides.is_path_free(links, at, source, :same_text) { links.add(at, source) }
  }
}

fn link_similar(candidates: [Size], sides: Sides, edit links: Links) {
  claim keeps_links(links.sources, old links.sources)

  wanted = pairing.positions(links.sources, source => source is none)
  for (at, source) in lookalikes.similar_pairs(sides, wanted, links.untaken(candidates)) {
    if links.is_open(at, source) and sides.is_path_free(links, at, source, :similar) {
      links.add(at, source)
    }
  }
}

// What's left at a known path has been rewritten.
fn link_rewritten(sides: Sides, edit links: Links) {
  claim keeps_links(links.sources, old links.sources)

  for at, found in sides.build {
    source = sides.at_path.get(found.path)?.first() else continue
    earlier = sides.known[source]
    if not links.is_open(at, source) or earlier.is_displaced() { continue }

    // An error page mustn't revive an outgrown version, for the real page to be compared with.
    if not earlier.is_outgrown() or likeness.has_most_of(earlier.blocks, found.document.blocks) {
      links.add(at, source)
    }
  }
}
