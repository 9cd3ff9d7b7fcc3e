import ./builds { build }
import ./ledger { Ledger }

fn change_between(before: Str, after: Str) -> Change {
  var book = Ledger {}
  _ = build(edit book, 1, [("a", "<h1>Flu</h1><p>{before}")])
  _ = build(edit book, 2, [("a", "<h1>Flu</h1><p>{after}")])
  copy book.pages[0].history.changes[0]
}

fn alters_numbers(before: Str, after: Str) -> Bool { change_between(before, after).alters_numbers }

test "the numbers are the words with a digit, in order, less any stamps" {
  expect not alters_numbers("Top 10: Flu", "Top 10: Gout")
  expect not alters_numbers("Flu, 5 mg<p>Gout, 6 mg", "Colds, 5 mg or 6 mg")
  expect not alters_numbers("Flu. Updated January 1, 2027", "Gout. Updated January 2, 2027")
  expect alters_numbers("Flu", "COVID-19") and alters_numbers("Top 10", "Top")
  expect alters_numbers("5 or 6", "6 or 5") and alters_numbers("Take 5mg", "Take 5g")
  expect alters_numbers("Take ½ tablet", "Take ¼ tablet")
  expect alters_numbers("Open until January 1, 2027", "Open until January 2, 2027")
}

test "a filter has to match every passage, even those that the feed leaves out" {
  filter = Filter { texts: ["Related:"] }
  (before, after) = ("Related: A<p>".repeat(12), "Related: B<p>".repeat(12))
  expect filter.matches(change_between(before + "Rest", after + "Rest"))
  for (was, now) in [("Rest", "Walk"), ("Rest", ""), ("", "Walk"), ("Related: A", "Walk")] {
    expect not filter.matches(change_between(before + was, after + now))
  }
}
