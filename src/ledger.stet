// Every page that has been seen, and how a new build is taken in.
import bytes { Bytes }
import ./blocks { Block }
import ./dating { Comparison, Passage }
import ./pages { Found, Page }

pub data Ledger { pages: List<Page> = [] }

pub Ledger is Bytes { is_saved = true }

// What a build did to a page.
pub type Event =
  | added(path: Text)
  | changed(path: Text)
  | vanished(path: Text)
  | returned(path: Text)

pub Event is Shown {
  fn text(self) -> LogLine {
    match self {
      :added(path) => "added {path}"
      :changed(path) => "changed {path}"
      :vanished(path) => "vanished {path}"
      :returned(path) => "returned {path}"
    }
  }
}

pub fn Ledger.record(edit self, take build: List<Found>, now: Moment) -> List<Event> {
  var positions = Map<Text, Int>()
  for at, page in @pages { positions[page.path] = at }

  var next_pages = List<Page>(), events = List<Event>()
  var is_replaced = List.filled(@pages.size, false)
  for found in take build {
    at = positions.get(found.path) else {
      events.push(:added(found.path))
      next_pages.push(Page.first_seen(found, now))
      continue
    }

    earlier = @pages[at]
    comparison = Comparison {
      before: passages(earlier.blocks),
      after: passages(found.document.blocks),
    }

    page = earlier.revised(found, comparison, now)
    if earlier.is_missing() { events.push(:returned(page.path)) }
    if page.date != earlier.date { events.push(:changed(page.path)) }
    is_replaced[at] = true
    next_pages.push(page)
  }

  for at, earlier in take replace(edit @pages, next_pages) {
    if is_replaced[at] { continue }
    if not earlier.is_missing() { events.push(:vanished(earlier.path)) }
    var page = earlier
    page.vanish(now)
    @pages.push(page)
  }

  events
}

fn passages(all: [Block]) -> List<Passage> {
  all.map(block => Passage { text: block.text, wording: block.text, is_own: true })
}
