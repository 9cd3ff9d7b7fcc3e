// Takes long-gone pages off the list. They stay in the ledger, so that one which returns has its
// date, and builds take no notice.
import ./corrections { Outcome }
import ./date_list
import ./ledger { Ledger }
import ./pages { Page }

pub type Days = Int where it >= 0, "can't be negative"

// The outcomes are in path order.
pub fn prune(edit book: Ledger, days: Days, now: Moment) -> List<Outcome> {
  due = date_list.by_path(book.pages).filter(page => is_due(page, days, now))
  outcomes = due.map(page => Outcome { path: page.path, verdict: :pruned })

  // The earlier pages at a path go too, or one would be listed if the latest came back elsewhere.
  paths = Set.of(outcomes.map(each => each.path))
  for edit page in book.pages {
    if paths.has(page.path) { page.prune() }
  }

  outcomes
}

fn is_due(page: Page, days: Days, now: Moment) -> Bool {
  if days == 0 { return page.is_missing() }
  page.missing_since() is some(since) and (now - since) / 24h >= days
}
