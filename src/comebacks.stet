// Tells a vanished page that has come back from a change to whatever was taken for it meanwhile.
//
// A page that was reported as vanished and is back word for word is that page, and not a change of
// one that has come and gone since. So a comeback overrules a link to another missing page.
import ./blocks
import ./likeness
import ./lookalikes { Twins }
import ./pages { Found, Page }
import ./pairing { Links, Sides }
import ./upgrade

// Each page of the build that's a comeback, with its source. `links` are to pages that aren't
// outgrown.
pub fn find(sides: Sides, links: Links) -> List<(Size, Size)> {
  proved require links.sources.size == sides.build.size

  claim every (at, _) in result { is_in_doubt(sides, links, at) }

  matches = word_for_word(sides, links)
  if matches.is_empty() { return [] }

  var families = Map<Str, List<Size>>()
  for source, page in sides.known { families.get_or_insert(page.birthplace(), []).push(source) }
  matches.filter(((at, source)) => {
    page = sides.known[source]
    sides.is_path_free(links, at, source, :comeback)
      and not (links.sources[at] is some(rival) and is_change_back(page, sides.known[rival]))
      and (not page.is_outgrown()
        or may_revive(page, families[page.birthplace()], sides.known, links))
  })
}

// It isn't linked to a page that has the very same text.
spec fn is_in_doubt(sides: Sides, links: Links, at: Int) -> Bool {
  sides.build.get(at) is some(found)
    and links.sources.get(at) is some(linked)
    and not is_linked_alike(sides.known, linked, found)
}

spec fn is_linked_alike(known: [Page], linked: Size?, found: Found) -> Bool {
  linked is some(source)
    and known.get(source) is some(earlier)
    and blocks.have_same_text(earlier.blocks, found.document.blocks)
}

// It's a page of the last build, or a missing one that's back as it was.
fn is_settled(known: [Page], linked: Size?, found: Found) -> Bool {
  claim if is_linked_alike(known, linked, found) { result }

  earlier = known[linked else return false]
  not earlier.is_missing() or likeness.is_word_for_word(earlier, found)
}

// Each page that isn't settled, with a missing page that it is word for word.
fn word_for_word(sides: Sides, links: Links) -> List<(Size, Size)> {
  proved require links.sources.size == sides.build.size

  claim every (at, _) in result { is_in_doubt(sides, links, at) }

  away = links.untaken(
    pairing.positions(sides.known, page => page.is_missing() and not page.is_placeholder)
  )
  if away.is_empty() { return [] }

  var unsettled = List<Size>()
  for at, found in sides.build {
    invariant every i in unsettled { is_in_doubt(sides, links, i) }

    if not is_settled(sides.known, links.sources[at], found) { unsettled.push(at) }
  }

  if unsettled.is_empty() { return [] }
  closest = match_up(sides, unsettled, away)
  unsettled.filter_map(at => {
    source = try closest.sources[at]
    if likeness.is_word_for_word(sides.known[source], sides.build[at]) {
      (at, source)
    } else {
      none
    }
  })
}

// Links each `unsettled` page to the one in `away` that it's most like, whoever has its path. One
// that was at that path is best, then one with the same text of its own, and then a similar one.
fn match_up(sides: Sides, unsettled: [Size], away: [Size]) -> Links {
  var closest = Links.new(sides)
  is_away = Set.of(away)
  for at in unsettled {
    found = sides.build[at]
    stayed = (sides.at_path.get(found.path) else continue).first_where(source => {
      is_away.has(source) and likeness.is_word_for_word(sides.known[source], found)
    })

    if stayed is some(source) { closest.add(at, source) }
  }

  twins = Twins.of(sides.known, away)
  for at in closest.unlinked(unsettled) {
    if twins.find(sides.build[at], closest) is some(source) { closest.add(at, source) }
  }

  for (at, source) in lookalikes.similar_pairs(
    sides,
    closest.unlinked(unsettled),
    closest.untaken(away),
  ) {
    if closest.is_open(at, source) { closest.add(at, source) }
  }

  closest
}

// Whether an outgrown page may come back, without hiding a change back in a page that it seemed to
// become. `family` are the pages with its birthplace.
fn may_revive(page: Page, family: [Size], known: [Page], links: Links) -> Bool {
  successors = family.filter(each => known[each].is_kin_of(page) and known[each].date > page.date)
  had_vanished =
    page.has_vanished() or upgrade.seems_to_have_vanished(page, successors.map(each => known[each]))
  had_vanished and successors.all(each => {
    links.is_taken(each) or known[each].is_outgrown() or not is_change_back(page, known[each])
  })
}

// Whether the return of `page`'s text has to count as a change of `rival`, which the build lacks.
fn is_change_back(page: Page, rival: Page) -> Bool {
  if likeness.differ_only_in_numbers(page.blocks, rival.blocks) { return true }

  // A similar page at its own path was the page itself, edited.
  is_itself = rival.is_kin_of(page) and rival.path == page.recorded_path
  (is_itself or not rival.is_missing()) and likeness.is_same_page(page.blocks, rival.blocks)
}
