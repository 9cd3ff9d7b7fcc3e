import ./builds {
  Site, build, build_at, build_over, dates, dates_after, night, printed, with_content,
}
import ./census { Markup }
import ./ledger { Ledger }

const alert = "<p>Heat warning: stay indoors."

fn hundred_pages(more: Str) -> Site {
  with_content(List.filled_by(100, at => "p{at}").join(" "), more)
}

test "a new alert advances no page, though its build dies" {
  (written, is_wiped) = each((40, false), (60, false), (1, true))
  var book = Ledger {}
  _ = build(edit book, 1, hundred_pages(""))
  left: Site = if is_wiped { [] } else { hundred_pages("")[written..] }
  _ = build_over(edit book, 2, hundred_pages(alert)[..written], left)
  _ = build(edit book, 3, hundred_pages(alert))
  expect dates(book).count("=1") == 100
}

// What a build does with a page, on the night when a line arrives.
type Fate = gains | stays | left | lost | cut_off

type Fates = List<Fate> where it.size <= 12

fn topic(at: Int, more: Str) -> (Text, Text) {
  ("p{at}", "<html><article>All about topic {at}.</article>{more}</html>")
}

test "a new line is held just when the unfinished pages would have made it a banner" (
  fates: Fates,
  markup: Markup,
) {
  var book = Ledger {}, written = Site(), left = Site()
  _ = build(edit book, 1, List.filled_by(fates.size, at => topic(at, "")))
  for at, fate in fates {
    match fate {
      :gains => written.push(topic(at, markup.text))
      :stays => written.push(topic(at, ""))
      :left => left.push(topic(at, ""))
      :lost => {}
      :cut_off => written.push(("p{at}", "<html><article>All about topic {at}"))
    }
  }

  gainers = fates.count(fate => fate is :gains)
  present = fates.count(fate => fate is not :lost)
  unfinished = fates.count(fate => fate is :lost | :cut_off or (fate is :left and gainers >= 2))
  expected = if census.is_banner(markup.zone, gainers, present, present) {
    ""
  } else if census.is_banner(markup.zone, gainers + unfinished, fates.size, fates.size) {
    "held PATH, since its new text may be a banner, and the build didn't finish"
  } else {
    "changed PATH"
  }

  lines = printed(build_over(edit book, 2, written, left)).lines().map(line => "{line}")
  for at, fate in fates {
    if fate is not :gains { continue }
    said = lines.filter(line => line.replace(",", "").words().has("p{at}")).join("\n")
    expect said == expected.replace("PATH", "p{at}")
  }
}

// What else may become of a page in a build that brings an alert, and dies.
type Lot = reached | edited | added | left | lost

type Lots = List<Lot> where 3 <= it.size <= 9

test "only the pages with changes of their own advance, however often the build dies" (
  lots: Lots,
  markup: Markup,
) {
  // One page that's written over is taken for an edit by hand, and a page that's alone has no
  // banner.
  rebuilt = lots.count(lot => lot is :reached | :edited)
  if markup is :own or (rebuilt < 2 and lots.has(:left)) or lots.all(lot => lot is :added) {
    return
  }

  var before = Site(), written = Site(), left = Site(), whole = Site(), expected = List<Text>()
  for at, lot in lots {
    (path, source) = topic(at, markup.text)
    page = (path, if lot is :edited { source.replace("All", "More") } else { source })
    if lot is not :added { before.push(topic(at, "")) }
    if lot is :left { left.push(topic(at, "")) }
    if lot is :reached | :edited | :added { written.push(page) }
    whole.push(page)
    expected.push("{path}={if lot is :edited | :added { 2 } else { 1 }}")
  }

  var book = Ledger {}
  _ = build(edit book, 1, before)
  last_night = each(2, 4)
  for number in 2..=last_night {
    // The watcher looks again at a build that it has held.
    for _ in 0..2 { _ = build_over(edit book, number, written, left) }
  }

  _ = build(edit book, 5, whole)
  expect dates(book) == expected.join(" ")
}

test "an alert that one page already had advances no other, wherever the build dies" {
  (before, after) = (with_content("a b c d e f", ""), with_content("a b c d e f", alert))
  (first, written) = (with_content("heat", alert), each(2..=6))
  var book = Ledger {}
  _ = build(edit book, 1, first + before)
  _ = build_over(edit book, 2, first + after[..written], each(before[written..], []))
  _ = build(edit book, 3, first + after)
  expect dates(book).count("=1") == 7
}

test "a line that two pages gain by hand counts when the others are rebuilt, or in three days" {
  (written, others) = (with_content("a b", alert), with_content("c d", ""))
  var book = Ledger {}
  _ = build(edit book, 1, with_content("a b c d", ""))
  for number in 2..=4 {
    expect printed(build_over(edit book, number, written, others)).count("held") == 2
  }

  events = if each(true, false) {
    build_at(edit book, night(4) + 1h, written + others)
  } else {
    build_over(edit book, 5, written, others)
  }

  expect events == [:changed("a"), :changed("b")]
}

test "it counts at once if they're copies of one page, or if the files' times never move on" {
  (page, others) = (with_content("a", "")[0].1, with_content("c d", ""))
  var book = Ledger {}
  _ = build(edit book, 1, others + [("a", page), ("b", page)])
  edited = page.replace("</main>", "{alert}</main>")
  events = if each(true, false) {
    build_over(edit book, 2, [("a", edited), ("b", edited)], others)
  } else {
    build_over(edit book, 2, [], [("a", edited), ("b", "<h1>b</h1>{edited}")] + others)
  }

  expect events == [:changed("a"), :changed("b")]
}

test "a page's own change counts at once, in a build that brings an alert and dies" {
  (before, after) = each(
    ("<p>5 mg", "<p>6 mg"),
    ("<p>5 mg<p>5 mg", "<p>5 mg<p>6 mg"),
    ("<p>5 mg", "<p>5 mg<p>Not with alcohol"),
  )

  var book = Ledger {}
  _ = build(edit book, 1, with_content("a b c d e", "") + with_content("f", before))
  written = with_content("a", alert) + with_content("f", after + alert)

  // The watcher looks again, when only one page still has the alert to gain.
  expect build_over(edit book, 2, written, with_content("b c d e", ""))
    == [:held("a", :new_banner), :changed("f")]
  expect build_over(edit book, 2, written, with_content("b c d e", "")) == [:held("a", :new_banner)]
}

test "so does its taking up a common warning, while other pages are missing" {
  warning = "<p>Not under 12"
  expect dates_after([
    with_content("a b c d e f g h", warning) + with_content("i", ""),
    with_content("a b c i", warning),
  ]) == "a=1 b=1 c=1 i=2"
}

test "a page that takes up a warning as it becomes common has changed, though it's held first" {
  warning = "<p>Not under 12"
  expect dates_after([
    with_content("a b c d", warning) + with_content("e f", ""),
    with_content("a b c d e", warning),
    with_content("a b c d e", warning) + with_content("f", ""),
  ]) == "a=1 b=1 c=1 d=1 e=3 f=1"
}
