// Every page that has been seen, and how a new build is taken in.
import bytes { Bytes }
import ./banners
import ./comparisons
import ./edits { PageEdits, SharedEdits }
import ./moves
import ./pages { Found, Page }
import ./stamps

// The pages that are present come first, and then the missing ones, latest first.
pub data Ledger { pages: List<Page> = [], shared_edits: SharedEdits = SharedEdits.new() }

pub Ledger is Bytes { is_saved = true }

// What a build did to a page.
pub type Event =
  | added(path: Text)
  | changed(path: Text)
  | moved(from: Text, to: Text)
  | vanished(path: Text)
  | returned(path: Text)

pub Event is Shown {
  fn text(self) -> LogLine {
    match self {
      :added(path) => "added {path}"
      :changed(path) => "changed {path}"
      :moved(from, to) => "moved {from} to {to}"
      :vanished(path) => "vanished {path}"
      :returned(path) => "returned {path}"
    }
  }
}

pub fn Ledger.record(edit self, take build: List<Found>, now: Moment) -> List<Event> {
  stamps.mark(edit build)
  counted = banners.mark(edit build)
  sources = moves.trace(@pages, build)
  var next_pages = List<Page>(), events = List<Event>()
  var known = List<(Size, Found)>(), page_edits = List<PageEdits>()
  for at, each in take build {
    var found = each
    source = sources[at] else {
      events.push(:added(found.path))
      next_pages.push(Page.first_seen(found, now))
      continue
    }

    stamps.carry_over(@pages[source].blocks, edit found.document.blocks, found.written)
    banners.carry_over(@pages[source].blocks, edit found.document.blocks)
    page_edits.push(PageEdits.of(@pages[source], found, counted))
    known.push((source, found))
  }

  @shared_edits.review(edit page_edits, now)

  var is_traced = List.filled(@pages.size, false), is_replaced = List.filled(@pages.size, false)
  for at, (source, found) in take known {
    earlier = @pages[source]
    comparison = comparisons.of(earlier.blocks, found.document.blocks, page_edits[at].banner_keys)
    page = earlier.revised(found, comparison, now)
    if page.path != earlier.path {
      events.push(:moved(earlier.path, page.path))
    } else if earlier.is_missing() {
      events.push(:returned(page.path))
    }

    if page.date != earlier.date { events.push(:changed(page.path)) }

    // A page that both moved and changed may really be a different one, so the earlier one is kept
    // in case it returns.
    is_traced[source] = true
    if page.path == earlier.path or page.date == earlier.date { is_replaced[source] = true }
    next_pages.push(page)
  }

  for at, earlier in take replace(edit @pages, next_pages) {
    if is_replaced[at] { continue }
    if not earlier.is_missing() and not is_traced[at] { events.push(:vanished(earlier.path)) }
    var page = earlier
    page.vanish(now)
    @pages.push(page)
  }

  events
}
