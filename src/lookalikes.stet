// Searches the ledger for the pages that a found one looks like, at any path. It makes no links.
import ./blocks { Key, own_fingerprint }
import ./likeness
import ./pages { Found, Page }
import ./pairing { Links, Sides }
import ./upgrade

// A phrase that this many vanished pages have doesn't help to tell them apart.
const common_phrase_pages = 50

// Some of the ledger's pages, by their own text.
pub type Twins { by_text: Map<Key, List<Size>> }

pub fn Twins.of(known: [Page], candidates: [Size]) -> Twins {
  var by_text = Map<Key, List<Size>>()
  for source in candidates {
    by_text.get_or_insert(own_fingerprint(known[source].blocks) else continue, []).push(source)
  }

  Twins { by_text }
}

// A page with the same own text as `found`, and one that isn't taken if there is one.
pub fn Twins.find(self, found: Found, links: Links) -> Size? {
  twins = try @by_text.get(try own_fingerprint(found.document.blocks))
  twins.first_where(twin => not links.is_taken(twin)) else twins[0]
}

// Each `wanted` page with each of the `candidates` that's similar to it. The closest pairs are
// first, so that a page isn't taken by one that only has its template.
pub fn similar_pairs(sides: Sides, wanted: [Size], candidates: [Size]) -> List<(Size, Size)> {
  known = sides.known
  var holders = Map<Key, List<Size>>(), sizes = List.filled(known.size, 0)
  for source in candidates {
    own = likeness.phrases(known[source].blocks, with_numbers: true)
    sizes[source] = own.size
    for phrase in own { holders.get_or_insert(phrase, []).push(source) }
  }

  origins = outgrown_origins(known)
  var pairs = List<(F64, Size, Size)>()
  for at in wanted {
    later = sides.build[at].document.blocks
    own = likeness.phrases(later, with_numbers: true)
    var in_common = Map<Size, Int>()
    for phrase in own {
      sources = holders.get(phrase) else continue
      if sources.size < common_phrase_pages {
        for source in sources { in_common.increment(source) }
      }
    }

    // A page with an outgrown version's text is that version, or its successor changing back.
    if own_fingerprint(later) is some(text)
        and origins.get(text) is some(paths)
        and not upgrade.has_unknown_path(paths) {
      in_common.retain((source, _) => paths.has(known[source].lineage.first_path))
    }

    for source, count in in_common {
      score = likeness.score(count, own.size, sizes[source])
      if score >= 0.5 { pairs.push((score, at, source)) }
    }
  }

  pairs.sort_by(pair => -pair.0)
  pairs.map(((_, at, source)) => (at, source))
}

// For the own text of each outgrown version, where its page was first seen.
fn outgrown_origins(known: [Page]) -> Map<Key, Set<Text?>> {
  var origins = Map<Key, Set<Text?>>()
  for page in known {
    if not page.is_outgrown() { continue }
    origins.get_or_insert(own_fingerprint(page.blocks) else continue, Set())
      .add(page.lineage.first_path)
  }

  origins
}
