// Takes long-gone pages off the list. They stay in the ledger, so that one which returns has its
// date, and builds take no notice.
import ./corrections { Outcome }
import ./date_list
import ./ledger { Ledger }
import ./pages { Page }

pub type Days = Int where it >= 0, "can't be negative"

// The outcomes are in path order.
pub fn prune(edit book: Ledger, days: Days, now: Moment) -> List<Outcome> {
  spec known = (old book).pages

  // No date, history or text is changed, and nothing is forgotten.
  claim identical(book, Ledger { ..old book, pages: book.pages })
    and book.pages.size == known.size
    and every at, page in book.pages { page.differs_only_in_pruning(known[at]) }

  // A listed page is pruned just if it has been missing for long enough.
  claim every at, page in known {
    if date_list.is_listed(known, at) { book.pages[at].is_pruned == is_long_gone(page, days, now) }
  }

  // Any other only goes along with the one that was listed at its path.
  claim every at, page in known {
    if book.pages[at].is_pruned and not page.is_pruned {
      any i, listed in known {
        date_list.is_listed(known, i)
          and listed.path == page.path
          and is_long_gone(listed, days, now)
      }
    }
  }

  // No earlier page is left to take its line.
  claim every at, page in known {
    if date_list.is_listed(known, at) and is_long_gone(page, days, now) {
      every other in book.pages {
        other.path != page.path or other.is_pruned or not other.is_missing()
      }
    }
  }

  paths = due_paths(book.pages, days, now)
  prune_paths(edit book.pages, Set.of(paths))
  paths.map(path => Outcome { path, verdict: :pruned })
}

fn due_paths(all: [Page], days: Days, now: Moment) -> List<Text> {
  claim every at, page in all {
    if date_list.is_listed(all, at) { result.has(page.path) == is_long_gone(page, days, now) }
  }

  claim every path in result {
    any at, page in all { date_list.is_listed(all, at) and page.path == path }
  }

  date_list.by_path(all).filter(page => is_due(page, days, now)).map(page => page.path)
}

// The earlier pages at a path go too, or one would be listed if the latest came back elsewhere.
fn prune_paths(edit all: [Page], paths: Set<Text>) {
  claim every at, was in old all {
    all[at].differs_only_in_pruning(was)
      and all[at].is_pruned == (was.is_pruned or (paths.has(was.path) and was.is_missing()))
  }

  for edit page in all {
    if paths.has(page.path) { page.prune() }
  }
}

spec fn is_long_gone(page: Page, days: Int, now: Moment) -> Bool {
  start = match page.presence {
    :present | :held(_, _) => return false
    :vanished(since) => some(since)
    :outgrown(since, _) => since
  }

  days == 0 or (start is some(since) and now.micros() - since.micros() >= days * 86_400_000_000)
}

fn is_due(page: Page, days: Days, now: Moment) -> Bool {
  claim result == is_long_gone(page, days, now)

  if days == 0 { return page.is_missing() }
  page.missing_since() is some(since) and (now - since) / 24h >= days
}
