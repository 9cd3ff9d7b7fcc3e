import ./builds { Site, build, dates, dates_after, night, with_content, with_text }
import ./documents
import ./ledger { Ledger }
import ./pages { Found }

test "a page that drops a common warning, or takes it up, has changed" {
  warning = "<p>Not for children under 12"
  all = with_text("a b c d", warning)
  most = with_text("a b c", warning) + with_text("d", "")
  expect dates_after([all, most]) == "a=1 b=1 c=1 d=2"
  expect dates_after([most, all]) == "a=1 b=1 c=1 d=2"
}

test "a page that goes from one common number to another has changed, even if it tips the majority" {
  expect dates_after([
    with_text("a b c", "<p>Open to 5") + with_text("d e", "<p>Open to 6"),
    with_text("a b", "<p>Open to 5") + with_text("c d e", "<p>Open to 6"),
  ]) == "a=1 b=1 c=2 d=1 e=1"
}

test "two common doses that change places on one page are a change" {
  right = "<h2>Adults</h2><p>2 tablets<h2>Children</h2><p>1 tablet"
  swapped = "<h2>Adults</h2><p>1 tablet<h2>Children</h2><p>2 tablets"
  expect dates_after([
    with_text("a b c d", right),
    with_text("a b c", right) + with_text("d", swapped),
  ]) == "a=1 b=1 c=1 d=2"
}

test "a common sentence that moves under another heading on one page is a change" {
  right = "<h2>Adults</h2><p>2 tablets<h2>Children</h2><p>Ask a nurse"
  moved = "<h2>Adults</h2><h2>Children</h2><p>Ask a nurse<p>2 tablets"
  expect dates_after([
    with_text("a b c d", right),
    with_text("a b c", right) + with_text("d", moved),
  ]) == "a=1 b=1 c=1 d=2"
}

test "banners may change places on every page" {
  layouts = ["<p>Call 811<p>Masks on<p>About NAME", "<p>About NAME<p>Masks on<p>Call 811"]
  expect dates_after(layouts.map(layout => {
    ["a", "b", "c"].map(path => ("{path}", layout.replace("NAME", path)))
  })) == "a=1 b=1 c=1"
}

test "a header may rotate among its messages" {
  (wash, rest) = ("<header>Wash for 20 seconds", "<header>Sleep 8 hours")
  expect dates_after([
    with_text("a b c d", wash) + with_text("e f g", rest),
    with_text("a b c", wash) + with_text("d e f g", rest),
  ]) == "a=1 b=1 c=1 d=1 e=1 f=1 g=1"
}

test "pages that a build left as they were may get the new banner later, one at a time" {
  var book = Ledger {}
  paths = ["a", "b", "c", "d", "e"]
  for rebuilt in [0, 3, 4, 5] {
    _ = book.record(
      List.filled_by(paths.size, at => {
        (path, source) = with_text(paths[at], if at < rebuilt { "Call 812" } else { "Call 811" })[0]
        Found {
          path,
          written: night(if at < rebuilt { rebuilt } else { 0 }),
          document: documents.parse(source),
        }
      }),
      night(rebuilt) + 5m,
    )
  }

  expect dates(book) == "a=0 b=0 c=0 d=0 e=0"
}

test "a page that has been rebuilt since the others' edit makes it by itself" {
  expect dates_after([
    with_text("a b c d e", "<p>Level 1"),
    with_text("a b c", "<p>Level 2") + with_text("d e", "<p>Level 1"),
    with_text("a b c d", "<p>Level 2") + with_text("e", "<p>Level 1"),
  ]) == "a=1 b=1 c=1 d=3 e=1"
}

test "a banner may change while the site doubles, or while half of it comes back" {
  expect dates_after([
    with_text("a", "Call 811") + with_text("z", "Call 811"),
    with_text("a b c d e", "Call 812"),
  ]) == "a=1 b=2 c=2 d=2 e=2"
  expect dates_after([
    with_text("a b c d e f", "Call 811"),
    with_text("a b c", "Call 812"),
    with_text("a b c d e f", "Call 813"),
  ]) == "a=1 b=1 c=1 d=1 e=1 f=1"
}

test "pages that move still count among those that make an edit together" {
  (before, after) = ("<p>Call 811<p>Masks on", "<p>Masks on<p>Call 811")
  moved = with_content("e f", after).map(((path, source)) => ("x/{path}", source))
  dated = dates_after([with_content("a b c d e f", before), with_content("a b c d", after) + moved])
  expect dated == "a=1 b=1 c=1 d=1 x/e=1 x/f=1"
}

test "banners may change places while some pages are away, or as they return" {
  orders = ["<p>A<p>B<p>C", "<p>B<p>C<p>A", "<p>C<p>A<p>B", "<p>C<p>B<p>A"]
  (away, back) = (each(orders), each(orders))
  expect dates_after([
    with_text("a b c d e f", orders[0]),
    with_text("a b c", away),
    with_text("a b c", back),
    with_text("a b c d e f", each(orders)),
  ]) == "a=1 b=1 c=1 d=1 e=1 f=1"
}

test "a banner may go and come back somewhere else while a page is away" {
  expect dates_after([
    with_text("a b c d", "<p>Ask a nurse<p>Masks on"),
    with_text("a b c", "<p>Ask a nurse"),
    with_text(each("a b c", "a b c d"), "<p>Masks on<p>Ask a nurse"),
    with_text("a b c d", "<p>Masks on<p>Ask a nurse"),
  ]) == "a=1 b=1 c=1 d=1"
}

test "a page that swaps two common doses meanwhile has still changed" {
  right = "<h2>Adults</h2><p>2 tablets<h2>Children</h2><p>1 tablet"
  swapped = "<h2>Adults</h2><p>1 tablet<h2>Children</h2><p>2 tablets"
  expect dates_after([
    with_text("a b c d", "{right}<p>Masks on"),
    with_text("a b c", right),
    with_text("a b c", "<p>Masks on{right}") + with_text("d", "<p>Masks on{swapped}"),
  ]) == "a=1 b=1 c=1 d=3"
}

test "so has one that moves a sentence which the others have dropped for good" {
  (adults, children) = ("<h2>Adults</h2>", "<h2>Children</h2><p>Ask a nurse")
  expect dates_after([
    with_text("a b c d", "{adults}<p>2 tablets{children}"),
    with_text("a b c", "{adults}{children}"),
    with_text("a b c", "{adults}{children}") + with_text("d", "{adults}{children}<p>2 tablets"),
  ]) == "a=1 b=1 c=1 d=3"
}

test "a section's old notice may come back after a broken build, with a page that missed its change" {
  others = with_text("y/a y/b y/c y/d y/e y/f", "")
  whole = with_text("x/a x/b x/c x/d", "<p>Level 1") + others
  errors: Site = whole.map(((path, _)) => (path, "Can't reach the database"))
  dated =
    dates_after([whole, with_text("x/a x/b x/c", "<p>Level 2") + others, each([], errors), whole])
  expect dated.count("=1") == 10
}

test "a common dose that moves under another of one page's own headings is a change" {
  others = with_text("a b c", "<p>At most 2 tablets")
  expect dates_after([
    others + [("d", "<h2>Aspirin</h2><p>At most 2 tablets<h2>Codeine</h2><p>Ask first")],
    others + [("d", "<h2>Aspirin</h2><h2>Codeine</h2><p>At most 2 tablets<p>Ask first")],
  ]) == "a=1 b=1 c=1 d=2"
}

// Two of the lines are common, and the rest are each page's own.
const lines: [Str] = [
  "<h2>NAME for adults</h2>",
  "<p>2 tablets",
  "<h2>NAME for children</h2>",
  "<p>Rest for NAME",
  "<p>Not under 12",
]

type Line = Int where 0 <= it < 5
type Moves = List<(Line, Line)> where it.size <= 3

fn leaflets(paths: Str, order: [Str]) -> Site {
  paths.words().map(path => ("{path}", "<main>{order.join("").replace("NAME", path)}</main>"))
}

test "one page has changed if it reorders any of its lines while the others stay" (moves: Moves) {
  var order = copy lines
  for (from, to) in moves { order.insert(to, order.remove(from)) }
  dated = dates_after([leaflets("a b c d", lines), leaflets("a b c", lines) + leaflets("d", order)])
  expect dated == "a=1 b=1 c=1 d={if order == lines { 1 } else { 2 }}"
}

test "no page has changed if they all move their common lines" (places: (Line, Line)) {
  var order = lines.filter(line => line.contains("NAME"))
  order.insert(min(places.0, order.size), "<p>2 tablets")
  order.insert(places.1, "<p>Not under 12")
  expect dates_after([leaflets("a b c d", lines), leaflets("a b c d", order)]) == "a=1 b=1 c=1 d=1"
}

test "a template's move of a banner needn't show on most pages" {
  dated = dates_after(["<p>Masks on<p>See NAME", "<p>See NAME<p>Masks on"].map(end => {
    leaflets("a b c", ["<p>About NAME", end]) + leaflets("d e f g", ["<p>About NAME<p>Masks on"])
  }))

  expect not dated.contains("=2")
}

const alert = "<div class=alert>Not for children under 12.</div>"

test "the last page to drop a warning has changed, as the others did" {
  expect dates_after(
    [("", "a b c"), ("a", "b c"), ("a b", "c"), ("a b c", "")].map(((bare, warned)) => {
      with_content(bare, "") + with_content(warned, alert) + with_content("x/a x/b x/c x/d", "")
    })
  ) == "a=2 b=3 c=4 x/a=1 x/b=1 x/c=1 x/d=1"
}

// The night on which each of four pages drops the warning. The fifth drops it after them all.
data Withdrawal { nights: [Line; 4], is_last_away: Bool, starts_with_errors: Bool }

type Withdrawals = List<Withdrawal> where it.size <= 2

fn drugs(has_warning: fn(Int) -> Bool) -> Site {
  List.filled_by(5, at => with_content("{at}", if has_warning(at) { alert } else { "" })[0])
}

test "the last page changes as it drops a block just if the others all did, each time round" (
  withdrawals: Withdrawals,
) {
  var book = Ledger {}, number = 0
  for withdrawal in withdrawals {
    number += 10
    whole = drugs(_ => true)
    _ = build(edit book, number - 2, whole)
    if withdrawal.starts_with_errors {
      _ = build(edit book, number - 1, whole.map(((path, _)) => (path, "No database")))
    }

    _ = build(edit book, number, whole)
    var advanced = 0
    for tonight in 0..5 {
      number += 1
      var site = drugs(at => at == 4 or withdrawal.nights[at] > tonight)
      if withdrawal.is_last_away { site.truncate(4) }
      advanced += build(edit book, number, site).count(event => event is :changed(_))
    }

    events = build(edit book, number + 1, drugs(_ => false))
    expect events.count(event => event is :changed(_)) == Int(advanced == 4)
    expect events.has(:changed("4")) == (advanced == 4)
  }
}

test "the last page is still the last if it's at two paths, or the others have since gone" {
  bare = with_content("c", "")
  (copy_before, copy_after): (Site, Site) =
    each(([], []), ([("d", with_content("c", alert)[0].1)], [("d", bare[0].1)]))

  // While most of the pages that had it are newly missing, the change is held.
  (staying, date) = each(("a b", 3), ("a", 3), ("", 6))
  others = with_content("x/a x/b x/c x/d", "")
  nights = [
    others + with_content("a b c", alert) + copy_before,
    others + with_content("a b", "") + with_content("c", alert) + copy_before,
  ]

  last = others + with_content(staying, "") + bare + copy_after
  dated = dates_after(nights + List.filled(4, last))
  expect dated.contains(if copy_after.is_empty() { "c={date}" } else { "c=3 d=3" })
}

test "one page's drop doesn't make a change of the banner's withdrawal from the rest" {
  rest = each("b c d e", "b c", "b")
  expect dates_after([
    with_content("a b c d e", alert),
    with_content("a", "") + with_content("b c d e", alert),
    with_content("a {rest}", ""),
    with_content("a b c d e", ""),
  ]) == "a=2 b=1 c=1 d=1 e=1"
}
