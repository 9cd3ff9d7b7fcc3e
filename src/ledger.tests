import ./builds { build, dates, dates_after }

test "a rebuild or a new layout keeps the date, and a changed number advances it" {
  expect dates_after([
    [("a", "<p>Take 5 mg"), ("b", "<p>Rest 2 days")],
    [("a", "<div class=x>\n Take <b>5</b> mg</div>"), ("b", "<p>Rest 3 days")],
    [("a", "<p>Take 5 mg"), ("b", "<p>Rest 3 days"), ("c", "<p>Wash")],
  ]) == "a=1 b=2 c=3"
}

test "a number that's changed back is a change again" {
  expect dates_after([[("a", "5 mg")], [("a", "6 mg")], [("a", "5 mg")]]) == "a=3"
}

test "a page that vanishes keeps its date if it returns the same" {
  var book = Ledger {}
  _ = build(edit book, 1, [("a", "Take 5 mg"), ("b", "Rest 2 days")])
  expect build(edit book, 2, []) == [:vanished("a"), :vanished("b")]
  expect build(edit book, 3, []) == []
  expect build(edit book, 400, [("a", "Take 5 mg"), ("b", "Rest 3 days")])
    == [:returned("a"), :returned("b"), :changed("b")]
  expect dates(book) == "a=1 b=400"
}
