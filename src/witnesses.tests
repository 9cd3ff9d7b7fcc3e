import ./builds { Site, build, build_over, dates, dates_after, with_text }
import ./ledger { Ledger }

test "a build that dies as it writes over the last one doesn't advance the pages that it reached" {
  var book = Ledger {}
  _ = build(edit book, 1, with_text("a b c d e f g h", "<p>Alert 1"))
  _ = build_over(
    edit book,
    2,
    with_text("a b c", "<p>Alert 2"),
    with_text("d e f g h", "<p>Alert 1"),
  )
  _ = build(edit book, 3, with_text("a b c d e f g h", "<p>Alert 2"))
  expect dates(book).count("=1") == 8
}

test "nor does one that loses its database after two pages" {
  errors: Site = with_text("c d e f", "").map(((path, _)) => (path, "Can't reach the database"))
  expect dates_after([
    with_text("a b c d e f", "<p>Alert 1"),
    with_text("a b", "<p>Alert 2") + errors,
    with_text("a b c d e f", "<p>Alert 2"),
  ]).count("=1") == 6
}

test "a small section's new notice changes no date, though some of its pages are cut off or lost" {
  others = with_text("y/a y/b y/c y/d y/e y/f", "")
  broken = each(
    with_text("x/a x/b x/c", "<p>Level 2</html>") + with_text("x/d", ""),
    with_text("x/a x/b", "<p>Level 2</html>"),
  )

  expect dates_after([
    others + with_text("x/a x/b x/c x/d", "<p>Level 1</html>"),
    others + broken,
    others + with_text("x/a x/b x/c x/d", "<p>Level 2</html>"),
  ]).count("=1") == 10
}
