import ./builds { Site, build, dates, dates_after, with_text }
import ./ledger { Ledger }

test "a build that dies after one page doesn't pass off its new banner as that page's change" {
  var book = Ledger {}
  _ = build(edit book, 1, with_text("a b c d", "<p>Build 1"))
  expect build(edit book, 2, with_text("a", "<p>Build 2")).has(:held("a", :few_pages))
  _ = build(edit book, 3, with_text("a", "<p>Build 3"))
  _ = build(edit book, 4, with_text("a b c d", "<p>Build 4"))
  expect dates(book) == "a=1 b=1 c=1 d=1"
}

test "a real change in such a build is dated when the site is back" {
  expect dates_after([
    with_text("a", "<p>5 mg<p>Build 1") + with_text("b c", "<p>Build 1"),
    with_text("a", "<p>6 mg<p>Build 2"),
    with_text("a", "<p>6 mg<p>Build 3") + with_text("b c", "<p>Build 3"),
  ]) == "a=3 b=1 c=1"
}

test "a change isn't held just because other pages are missing" {
  expect dates_after([
    with_text("a", "<p>5 mg<p>Call 811") + with_text("b c", "<p>Call 811"),
    with_text("a", "<p>6 mg<p>Call 811"),
  ]) == "a=2"
}

test "a maintenance page, or an error in place of every page, changes no date" {
  site = with_text("a b c", "<p>Call 811")
  errors: Site = site.map(((path, _)) => (path, "Can't reach the database"))
  expect dates_after([site, [("a", "Down for maintenance")], site]) == "a=1 b=1 c=1"
  expect dates_after([site, errors, errors, site]) == "a=1 b=1 c=1"
}

test "a page that was cut off keeps its date if it returns whole" {
  whole = "<html><p>Take 500 mg a day</p></html>"
  expect dates_after([[("a", whole)], [("a", whole[..each(10..30)])], [("a", whole)]]) == "a=1"
}

test "a change that's still there after three days counts" {
  var book = Ledger {}
  _ = build(edit book, 1, [("a", "<html>5 mg</html>")])
  for number in 2..=4 {
    expect build(edit book, number, [("a", "6 mg")]) == [:held("a", :cut_short)]
  }

  expect build(edit book, 5, [("a", "6 mg")]) == [:changed("a")]
}
