import system
import ./builds { Site, build, night, with_text }
import ./ledger { Ledger }
import ./old_ledgers { opened }
import ./upgrade

test "the feed has the page's own passages that changed, and no banner or stamp" {
  var book = Ledger {}
  _ = build(
    edit book,
    1,
    with_text("a", "Updated Jan 1<p>5 mg<p>Old<p>Rest<p>Call 811") + with_text("b", "Call 811"),
  )
  _ = build(
    edit book,
    2,
    with_text("a", "Updated Jan 2<p>6 mg<p>Rest<p>New<p>Call 812") + with_text("b", "Call 812"),
  )
  expect book.entries().size == 1
    and book.entries()[0].path == "a"
    and book.entries()[0].date == night(2)
  expect book.entries()[0].excerpts == [
    Excerpt { before: "5 mg", after: "6 mg" },
    Excerpt { before: "Old", after: "" },
    Excerpt { before: "", after: "New" },
  ]
}

test "the feed stays short, and keeps the newest" {
  var book = Ledger {}
  for number in 1..=60 {
    _ = build(edit book, number, [("a", "<p>Dose {number}".repeat(12))])
  }

  expect book.entries().map(entry => entry.date) == List.filled_by(50, at => night(60 - at))
  expect book.entries().all(entry => entry.excerpts.size == 10 and entry.left_out == 2)
}

test "a change is in the feed once, wherever its page is copied or moved to" {
  var book = Ledger {}
  advice = "<p>Rest in a cool room, and drink water.<p>Take"
  for number in 1..=2 {
    _ = build(edit book, number, [("b", "{advice} {number} mg")])
  }

  before = book.entries()

  (same, edited) = ("{advice} 2 mg", "{advice} 3 mg")
  site: Site = each([("a", same), ("b", same)], [("a", same), ("c", same)], [("c", edited)])
  _ = build(edit book, 3, site)
  expect book.entries().filter(entry => entry.date < night(3)) == before
  _ = build(edit book, 4, [("b", same), ("c", edited)])
  expect book.entries().filter(entry => entry.date < night(3)) == before
}

test "release 5's feed is kept, below the changes since" {
  var book = opened(old_ledgers.flu)
  expect render(book.entries(), "https://health.example") == old_ledgers.flu_feed
  _ = build(edit book, 20, [("flu.html", "<title>Flu</title><p>Take 400 mg.<p>Related: Colds")])
  expect book.entries().map(entry => entry.date) == [night(20), night(3), night(2)]
}

test "a feed gives back its address, so that it can be written again with the same ids" (
  site_url: Text,
  path: Text,
) {
  entries = [Entry { path, title: site_url, date: night(2), excerpts: [], left_out: 0 }]
  atom = render(entries, site_url)
  again = upgrade.site_url_of(atom).map(found => render(entries, found))

  // XML can't hold most control characters, so an address with one is lost from the links.
  is_spoiled = escaped(site_url).count("\u{fffd}") > site_url.count("\u{fffd}")
  expect if is_spoiled { again is none } else { again == atom }
  expect upgrade.site_url_of(render([], site_url)) is none
}

test "an entry is written as Atom, with the page's text escaped" {
  excerpts = [
    Excerpt { before: "Under <5 kg", after: "Under <6 kg" },
    Excerpt { before: "", after: "\u{1}" },
  ]
  entry = Entry {
    path: "a b/é.html",
    title: "Coughs & colds",
    date: night(2),
    excerpts,
    left_out: 1,
  }

  atom = render([entry], "https://health.example/")
  expect atom.contains("<title>Coughs &amp; colds</title>")
  expect atom.contains(`<link href="https://health.example/a%20b/%C3%A9.html"/>`)
  expect atom.contains("<updated>2027-01-02T02:00:00.000Z</updated>")
  expect atom.contains("<p>Was: Under &lt;<del>5</del> kg</p><p>Now: Under &lt;<ins>6</ins> kg</p>")
  expect atom.contains("<p>Added: <ins>\u{fffd}</ins></p>\n    <p>And 1 more passage.</p>")
  expect atom.ends_with("</entry>\n</feed>\n")
}

test "a long passage is shown only around its change" {
  filler = "Rest 12345 days. ".repeat(500)
  shown = excerpt_html(Excerpt { before: "{filler}Take 5 mg.", after: "{filler}Take 6 mg." }).xml()
  expect shown.size < 700 and shown.contains(" … ") and shown.ends_with("Take <ins>6</ins> mg.</p>")
  expect shown.count("1") == shown.count("12345") and shown.count("45") == shown.count("12345")
}

test "a link has the bytes of a name that isn't UTF-8" {
  path = system.decode_file_name(['a', 0xe9])
  entry = Entry { path, title: "", date: night(2), excerpts: [], left_out: 0 }
  expect render([entry], "/").contains(`href="/a%E9"`)
}
