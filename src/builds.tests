// Helpers for the tests that give a ledger one build after another.
import time
import zone { Zone }
import ./display
import ./documents
import ./ledger { Event, Ledger }
import ./pages { Found }

// Night 1 is January 1, 2027, at 02:00 UTC.
pub fn night(number: Int) -> Moment {
  time.Date { year: 2026, month: 12, day: 31 }.start_of_day() + 24h * number + 2h
}

// Each page's path and HTML.
pub type Site = List<(Text, Text)>

pub fn build(edit book: Ledger, number: Int, site: Site) -> List<Event> {
  build_at(edit book, night(number), site)
}

pub fn build_at(edit book: Ledger, written: Moment, site: Site) -> List<Event> {
  book.record(files(site, written), written + 5m)
}

// A build that writes over night 1's, and doesn't get as far as the pages in `left`.
pub fn build_over(edit book: Ledger, number: Int, site: Site, left: Site) -> List<Event> {
  book.record(files(site, night(number)) + files(left, night(1)), night(number) + 5m)
}

fn files(site: Site, written: Moment) -> List<Found> {
  site.map(((path, source)) => Found { path, written, document: documents.parse(source) })
}

// The night that each page which is present is dated by, as in "a=1 b=3".
pub fn dates(book: Ledger) -> Text {
  present = book.pages.filter(page => not page.is_missing()).sorted_by(page => page.path[..])
  present.map(page => "{page.path}={(page.date - night(0)).seconds() / 86_400}").join(" ")
}

// Builds these sites on nights 1, 2 and so on.
pub fn ledger_after(sites: List<Site>) -> Ledger {
  var book = Ledger {}
  for at, site in sites { _ = build(edit book, at + 1, site) }
  book
}

pub fn dates_after(sites: List<Site>) -> Text { dates(ledger_after(sites)) }

// What the history command prints for the page that's listed at `path`.
pub fn timeline(book: Ledger, path: Str) -> Text {
  display.timeline(book.pages[book.listed_at(path)], Zone.new_utc())
}

// Pages with these paths, each with a sentence of its own and then `more`.
pub fn with_text(paths: Str, more: Str) -> Site {
  paths.words().map(path => ("{path}", "<h1>{path}</h1><p>All about {path}.</p>{more}"))
}

// The same, with `more` inside the page's <main>.
pub fn with_content(paths: Str, more: Str) -> Site {
  paths.words().map(path => ("{path}", "<main><p>All about {path}.</p>{more}</main>"))
}

// What a scan prints for these.
pub fn printed(events: [Event]) -> Text { events.map(event => "{event}").join("\n") }

// Text that says `word` this many times.
pub fn prose(word: Str, times: Int) -> Text { List.filled(times, word).join(" ") }
