import ./builds { Site, build, build_over, dates, printed, with_content }
import ./census { Markup }
import ./ledger { Ledger }

const alert = "<p>Heat warning: stay indoors."

fn hundred_pages(more: Str) -> Site {
  with_content(List.filled_by(100, at => "p{at}").join(" "), more)
}

test "a new alert advances no page, though its build dies" {
  (written, is_wiped) = each((40, false), (60, false), (1, true))
  var book = Ledger {}
  _ = build(edit book, 1, hundred_pages(""))
  left: Site = if is_wiped { [] } else { hundred_pages("")[written..] }
  _ = build_over(edit book, 2, hundred_pages(alert)[..written], left)
  _ = build(edit book, 3, hundred_pages(alert))
  expect dates(book).count("=1") == 100
}

// What a build does with a page, on the night when a line arrives.
type Fate = gains | stays | left | lost | cut_off

type Fates = List<Fate> where it.size <= 12

fn topic(at: Int, more: Str) -> (Text, Text) {
  ("p{at}", "<html><article>All about topic {at}.</article>{more}</html>")
}

test "a new line is held just when the unfinished pages would have made it a banner" (
  fates: Fates,
  markup: Markup,
) {
  var book = Ledger {}, written = Site(), left = Site()
  _ = build(edit book, 1, List.filled_by(fates.size, at => topic(at, "")))
  for at, fate in fates {
    match fate {
      :gains => written.push(topic(at, markup.text))
      :stays => written.push(topic(at, ""))
      :left => left.push(topic(at, ""))
      :lost => {}
      :cut_off => written.push(("p{at}", "<html><article>All about topic {at}"))
    }
  }

  gainers = fates.count(fate => fate is :gains)
  present = fates.count(fate => fate is not :lost)
  unfinished = fates.count(fate => fate is :lost | :cut_off or (fate is :left and gainers >= 2))
  expected = if census.is_banner(markup.zone, gainers, present, present) {
    ""
  } else if census.is_banner(markup.zone, gainers + unfinished, fates.size, fates.size) {
    "held PATH, since its new text may be a banner, and the build didn't finish"
  } else {
    "changed PATH"
  }

  lines = printed(build_over(edit book, 2, written, left)).lines().map(line => "{line}")
  for at, fate in fates {
    if fate is not :gains { continue }
    said = lines.filter(line => line.replace(",", "").words().has("p{at}")).join("\n")
    expect said == expected.replace("PATH", "p{at}")
  }
}

// What else may become of a page in a build that brings an alert, and dies.
type Lot = reached | edited | added | left | lost

type Lots = List<Lot> where 3 <= it.size <= 9

test "only the pages with changes of their own advance, however often the build dies" (
  lots: Lots,
  markup: Markup,
) {
  // One page that's written over is taken for an edit by hand, and a page that's alone has no
  // banner.
  rebuilt = lots.count(lot => lot is :reached | :edited)
  if markup is :own or (rebuilt < 2 and lots.has(:left)) or lots.all(lot => lot is :added) {
    return
  }

  var before = Site(), written = Site(), left = Site(), whole = Site(), expected = List<Text>()
  for at, lot in lots {
    (path, source) = topic(at, markup.text)
    page = (path, if lot is :edited { source.replace("All", "More") } else { source })
    if lot is not :added { before.push(topic(at, "")) }
    if lot is :left { left.push(topic(at, "")) }
    if lot is :reached | :edited | :added { written.push(page) }
    whole.push(page)
    expected.push("{path}={if lot is :edited | :added { 2 } else { 1 }}")
  }

  var book = Ledger {}
  _ = build(edit book, 1, before)
  last_night = each(2, 4)
  for number in 2..=last_night {
    // The watcher looks again at a build that it has held.
    for _ in 0..2 { _ = build_over(edit book, number, written, left) }
  }

  _ = build(edit book, 5, whole)
  expect dates(book) == expected.join(" ")
}
