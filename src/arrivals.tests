import ./builds { Site, build, build_over, dates, with_content }
import ./ledger { Ledger }

const alert = "<p>Heat warning: stay indoors."

fn hundred_pages(more: Str) -> Site {
  with_content(List.filled_by(100, at => "p{at}").join(" "), more)
}

test "a new alert advances no page, though its build dies" {
  (written, is_wiped) = each((40, false), (60, false), (1, true))
  var book = Ledger {}
  _ = build(edit book, 1, hundred_pages(""))
  left: Site = if is_wiped { [] } else { hundred_pages("")[written..] }
  _ = build_over(edit book, 2, hundred_pages(alert)[..written], left)
  _ = build(edit book, 3, hundred_pages(alert))
  expect dates(book).count("=1") == 100
}
