import zone { Zone }
import ./builds { Site, build, dates, ledger_after, night, timeline, with_text }
import ./changes { Filter }
import ./ledger { Unlisted }
import ./old_ledgers { opened }

// Prunes at the time of day when builds are taken in.
fn pruned(edit book: Ledger, days: Days, number: Int) -> Text {
  prune(edit book, days, night(number) + 5m).map(each => each.path).join(" ")
}

fn listed(book: Ledger) -> Text {
  date_list.by_path(book.pages).map(page => page.path).join(" ")
}

fn flu(path: Str, dose: Int = 5) -> Site {
  [("{path}", "<p>Rest in a cool room, and drink water.<p>Take {dose} mg.</html>")]
}

test "a page is pruned once it has been missing for that many times 24 hours" {
  var book = ledger_after([with_text("c b a", ""), with_text("c", ""), []])
  expect prune(edit book, 90, night(92) + 5m - 1us).is_empty()
  expect pruned(edit book, 90, 92) == "a b" and listed(book) == "c"
  expect pruned(edit book, 90, 92) == "" and pruned(edit book, Int.max_value(), 900_000) == ""
  expect build(edit book, 93, []) == [] and listed(book) == "c"
}

test "the days are counted again if a page comes back and goes" {
  var book = ledger_after([flu("a"), [], flu("a"), []])
  expect pruned(edit book, 3, 6) == "" and pruned(edit book, 3, 7) == "a"
}

test "0 days takes every missing page, whatever the clock says, and no other" {
  var book =
    ledger_after([with_text("a b c", "</html>"), with_text("a", "</html>") + [("b", "<h1>b")]])
  expect book.pages[book.listed_at("b")].status() == "held"
  expect pruned(edit book, 1, -900) == ""
  expect pruned(edit book, 0, each(-900, 2, 900)) == "c" and listed(book) == "a b"
}

test "a pruned page that returns has its date and history, at any path and even if it's held" {
  var book = ledger_after([flu("a", 4), flu("a"), []])
  _ = corrections.backdate(edit book, "2019-03-04 a", Zone.new_utc())
  had = timeline(book, "a")
  expect pruned(edit book, 0, 3) == "a"

  site = each(flu("a"), flu("b"), [("a", "<p>Rest in a cool room, and drink water.<p>Take")])
  _ = build(edit book, 400, site)
  expect listed(book) == site[0].0 and dates(book) == "{site[0].0}=2"
  expect timeline(book, site[0].0) == had
}

test "a pruned page's path stays off the list if it comes back changed at another" {
  var book = ledger_after([flu("a"), []])
  expect pruned(edit book, 0, 2) == "a"
  expect build(edit book, 3, flu("b", 6)) == [:moved("a", "b"), :changed("b")]
  expect listed(book) == "b"
}

test "no earlier page takes a pruned page's line, even once that has come back elsewhere" {
  var book = ledger_after([with_text("a", "") + flu("b"), flu("b"), flu("a"), []])
  expect book.pages.map(page => page.path) == ["a", "a"]
  expect pruned(edit book, 0, 4) == "a" and listed(book) == ""
  _ = build(edit book, 5, flu("c"))
  expect listed(book) == "c"
  _ = build(edit book, 6, flu("c") + with_text("a", ""))
  expect listed(book) == "a c" and dates(book) == "a=1 c=1"
}

test "a page that's long gone isn't pruned while another has its path" {
  var book = ledger_after([with_text("a", "") + flu("b"), flu("b"), flu("a")])
  expect pruned(edit book, 0, 400) == "" and listed(book) == "a"
}

test "the corrections treat a pruned page's path as unlisted" {
  var book = ledger_after([flu("a", 4), flu("a", 5), flu("a", 6), []])
  (first, any_dose) = (Filter { texts: ["4", "5"] }, Filter { texts: ["mg"] })
  expect corrections.dismiss(edit book, none, first, true).size == 1
  expect pruned(edit book, 0, 4) == "a"

  expect corrections.dismiss(edit book, none, any_dose, true).is_empty()
  expect corrections.restore(edit book, none, any_dose).is_empty()
  expect corrections.dismiss(edit book, "a", any_dose, true) fails Unlisted { .. }
  expect corrections.restore(edit book, "a", any_dose) fails Unlisted { .. }
  expect corrections.backdate(
    edit book,
    "2019-03-04 a",
    Zone.new_utc(),
  ) fails corrections.BadLines { faults: [(1, :unlisted)] }
}

// Each entry's path and night, as in "a=3 b=2".
fn in_feed(book: Ledger) -> Text {
  book.entries().map(entry => "{entry.path}={(entry.date - night(0)) / 24h}").join(" ")
}

test "older changes fill the room that a pruned page's leave, until it returns" {
  var book = ledger_after([with_text("a", "<p>1 day"), with_text("a", "<p>2 days")])
  (steady, before) = (with_text("a", "<p>2 days"), book.entries())
  for number in 3..=53 { _ = build(edit book, number, steady + flu("b", number)) }
  _ = build(edit book, 54, steady)
  flooded = book.entries()
  expect flooded.all(entry => entry.path == "b")

  expect pruned(edit book, 0, 54) == "b" and book.entries() == before
  _ = build(edit book, 55, steady + flu("b", 53))
  expect book.entries() == flooded
}

test "a pruned page's changes leave the feed, whatever path it had then" {
  var book = ledger_after([flu("a", 4), flu("a"), flu("b"), []])
  expect in_feed(book) == "a=2" and pruned(edit book, 0, 4) == "b" and in_feed(book) == ""
}

test "pruning a copy, or what a page was before it moved and changed, leaves the feed alone" {
  (third, fourth) = each((flu("a") + flu("b"), flu("a")), (flu("b", 6), flu("b", 6)))
  var book = ledger_after([flu("a", 4), flu("a"), third, fourth])
  before = book.entries()
  expect pruned(edit book, 0, 4) != "" and book.entries() == before
}

test "the changes of an earlier page at a pruned path leave the feed too" {
  (first, second) = (with_text("a", "<p>1 day") + flu("b"), with_text("a", "<p>2 days") + flu("b"))
  var book = ledger_after([first, second, flu("b"), flu("a"), []])
  expect in_feed(book) == "a=2" and pruned(edit book, 0, 5) == "a" and in_feed(book) == ""
}

test "a pruned page's change isn't kept in the feed by a page that it had seemed to become" {
  var book = ledger_after([flu("a", 4), flu("a"), flu("b", 6), flu("a") + flu("b", 6), flu("b", 6)])
  expect in_feed(book) == "b=3 a=2" and pruned(edit book, 0, 5) == "a" and in_feed(book) == "b=3"
}

test "a page that went at an unrecorded time is only taken by 0 days, until the next build" {
  var book = opened(old_ledgers.gone)
  expect pruned(edit book, 1, 400) == "flu.html gout.html nits.html"
  expect pruned(edit book, 0, 400) == "ticks.html"
}

test "release 5's entries leave the feed with their page, and not with their path" {
  var book = opened(old_ledgers.gone)
  before = book.entries()
  expect in_feed(book)
    == "gout.html=5 bites.html=3 flu.html=3 flu.html=2 gout.html=2 lice.html=2 ticks.html=2"
  expect pruned(edit book, 0, 20) == "flu.html gout.html nits.html ticks.html"
  expect book.entries() == [before[1], before[4], before[6]]

  _ = build(edit book, 21, [])
  expect pruned(edit book, 0, 21) == "bites.html joints.html" and in_feed(book) == ""
}
