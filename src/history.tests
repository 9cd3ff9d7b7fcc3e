import zone { Zone }
import ./builds { build, with_text }
import ./display
import ./ledger { Ledger }

fn timeline(book: Ledger, path: Str) -> Text {
  display.timeline(book.pages[book.listed_at(path)], Zone.new_utc())
}

test "every change is kept with all its passages, however many the feed has room for" {
  var book = Ledger {}
  for number in 1..=60 {
    _ = build(edit book, number, [("a", "<p>Dose {number}".repeat(12))])
  }

  shown = timeline(book, "a")
  expect shown.count("changed") == 59 and shown.count("  - ") == 59 * 12
  expect shown.ends_with("  + Dose 2\n".repeat(12) + "2027-01-01  first seen\n")
}

test "a history lasts through a hold, an absence and a copy, and none of those adds to it" {
  var book = Ledger {}
  for number in 1..=2 {
    _ = build(edit book, number, with_text("a", "<p>{number} mg</html>"))
  }

  expected = "2027-01-02  changed\n  - 1 mg\n  + 2 mg\n2027-01-01  first seen\n"
  expect build(edit book, 3, with_text("a", "<p>3")) == [:held("a", :cut_short)]
  expect timeline(book, "a") == expected
  _ = build(edit book, 4, [])
  expect timeline(book, "a") == expected

  source = with_text("a", "<p>2 mg</html>")[0].1
  _ = build(edit book, 5, [("a", source), ("b", source)])
  expect timeline(book, "a") == expected and timeline(book, "b") == expected
}
