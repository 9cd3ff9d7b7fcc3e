import bytes
import ./builds { build, night }
import ./old_ledgers { opened }

test "each page stands where it did in the layout that release 8 saved" {
  (second, third) = (night(2) + 5m, night(3) + 5m)
  book = opened(old_ledgers.standings)
  away = book.pages.filter(page => page.presence is not :present)
  expect away.map(page => (page.path, page.recorded_path, page.presence)) == [
    ("croup.html", "croup.html", :held(third, had_vanished: false)),
    ("joints.html", "gout.html", :held(third, had_vanished: true)),
    ("lice.html", "lice.html", :vanished(second)),
    ("north.html", "north.html", :outgrown(second, :returned_elsewhere)),
    ("season.html", "season.html", :outgrown(second, :displaced)),
    ("ticks.html", "ticks.html", :outgrown(second, :moved)),
  ]
}

test "a page that had just lost its </html> under release 8 is still held if it's cut off" {
  var book = opened(old_ledgers.standings)
  expect build(edit book, 4, [
    ("burns.html", "<h1>burns</h1><p>Cool the skin under running water"),
  ])[0] == :held("burns.html", :cut_short)
}

// A correction saves the ledger before any build has filled in what its pages lack.
test "an older ledger's pages are the same once they're saved in today's layout" {
  book =
    opened(each(old_ledgers.stamps, old_ledgers.gone, old_ledgers.announced, old_ledgers.standings))
  expect opened(bytes.encode(book)).pages == book.pages
}
