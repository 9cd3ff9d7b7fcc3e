import ./builds { Site, build }
import ./documents
import ./ledger { Event }
import ./old_ledgers { opened }

// The stamps' dates have nothing to do with the files' times. FIGURE is each page's own number.
const templates: List<(Text, Text)> = [
  ("bar", "<p>Last updated: DATE | 2:MINUTE AM<p>Take FIGURE mg.FOOTER"),
  ("dash", "<p>Take FIGURE mg, updated DATE – 02:MINUTE<p>Drink water.FOOTER"),
  ("brackets", "<p>Mis à jour le DAY mars 2025 (2 h MINUTE)<p>Prenez FIGURE mg.FOOTER"),
  ("exact", "<p>2025-03-0DAY · 02:MINUTE:MINUTE<p>Rest FIGURE days.<aside>DATE | 2:MINUTE</aside>"),
  ("title", "<title>Flu | Built DATE | 2:MINUTE</title>FIGURE shots<aside>DATE | 2:MINUTE</aside>"),
  ("clinic", "<p>Updated DATE, FIGURE:00 AM–5:00 PM<aside>DATE | 2:MINUTE</aside>"),
  ("emergency", "<p>Wait as of DATE – FIGURE:30"),
  ("lab", "<table><tr><td>Updated DATE<td>FIGURE:15</table>"),
  ("both", "<p>Updated DATE | 2:MINUTE<table><tr><td>Updated DATE<td>FIGURE:20</table>"),
  ("learned", "<p>FIGURE beds free on DATE | 02:00"),
  ("cached", "<p>Last updated: CACHED<p>Wash FIGURE times."),
  ("away/bar", "<p>Last updated: DATE | 2:MINUTE AM<p>Use FIGURE drops."),
  ("away/lab", "<table><tr><td>Updated DATE<td>FIGURE:45</table>"),
]

fn portal(night: Int, figure: Int = 7) -> Site {
  List.filled_by(templates.size, at => {
    (path, template) = templates[at]
    body = template
      .replace("FOOTER", "<footer>Build DAY · Generated DATE · 02:MINUTE:00</footer>")
      .replace("CACHED", if night < 6 { "March 1, 2025 | 2:00" } else { "DATE | 2:MINUTE" })
      .replace("DATE", "March DAY, 2025")
      .replace("DAY", "{night}")
      .replace("MINUTE", "{10 + night * 3 + at}")
      .replace("FIGURE", "{figure}")
    (path, "<html><h1>{path}</h1><p>What to know about {path} before you visit.</p>{body}</html>")
  })
}

fn without_away(site: Site) -> Site { site.filter(page => not page.0.starts_with("away/")) }

// The pages that a build has changed or added.
fn dated(events: [Event]) -> Text {
  events
    .filter_map(event => match event {
      :changed(path) | :added(path) => copy path
      else => none
    })
    .join(" ")
}

test "stamps change no page in a ledger that has their times as the pages' own" {
  var book = opened(old_ledgers.stamps)
  whole = portal(5)
  first: Site = each(
    whole,
    without_away(whole),
    portal(4),
    whole.map(((path, source)) => ("moved/{path}", source)),
    whole.map(((path, source)) => (path, source.replace(": March 5, 2025 |", ": March 5, 2025,"))),
    whole.map(((path, source)) => (path, "{source[..70]}")),
  )
  expect dated(build(edit book, 5, first)) == ""
  expect dated(build(edit book, 5, whole)) == ""
  for night in 6..=7 { expect dated(build(edit book, night, portal(night))) == "" }
}

test "nor does a first build that dies after one page" {
  var book = opened(old_ledgers.stamps)
  (path, source) = copy portal(5)[each(0..templates.size)]

  // With no other pages to agree with, only its file's time can show that a date is the build's.
  written = Date { year: 2025, month: 3, day: 5 }.start_of_day()
  found = Found { path, written, document: documents.parse(source) }
  expect dated(book.record([found], builds.night(5))) == ""
  expect dated(build(edit book, 6, portal(6))) == ""
}

test "a number that changes as such a ledger is read again still counts" {
  var book = opened(old_ledgers.stamps), site = portal(5)
  at = each(0..site.size)
  site[at] = portal(5, figure: 8)[at]
  expect dated(build(edit book, 5, site)) == site[at].0
  entry = book.entries()[0]
  expect entry.path == site[at].0 and entry.excerpts.size == 1
  expect entry.excerpts[0].before.contains("7") and entry.excerpts[0].after.contains("8")
}

test "a row that loses its time as such a ledger is read again has changed" {
  var book = opened(old_ledgers.stamps)
  site = portal(5).map(((path, source)) => (path, source.replace("<td>7:15", "")))
  expect dated(build(edit book, 5, site)) == "lab"
}

fn worded_portal(night: Int, figure: Int = 7) -> Site {
  stamped: Site = [
    ("iso", "Generated 2027-01-{night.zero_pad(2)}T02:00-05:00"),
    ("lab", "<table><tr><td>Updated January {night}<td>{figure}:15</table>"),
    ("plain", "Updated January {night} | 2:{night.zero_pad(2)}"),
    ("raised", "Updated January {night}<sup>th</sup>, 2027"),
  ]

  stamped.map(((name, stamp)) => {
    cases = if name == "lab" { 7 } else { figure }
    ("{name}.html", "<h1>{name}</h1><p>{cases} cases of {name}. {stamp}")
  })
}

test "only a changed number counts in a ledger that has part of a stamp as the page's own" {
  var book = opened(old_ledgers.ordinals)
  var site = worded_portal(10)
  at = each(0..site.size)
  site[at] = worded_portal(10, figure: 8)[at]
  expect dated(build(edit book, 10, site)) == site[at].0
}

fn closures(night: Int, end: Int) -> Site {
  nurse = "<p>Ask a nurse."
  [
    (
      "closed.html",
      "<h1>closed</h1><p>Closed from December 28 to January {end}. Updated January {night}{nurse}",
    ),
    ("dose.html", "<h1>dose</h1><h2>Adults</h2>{nurse}<h2>Children</h2>"),
    (
      "ferme.html",
      "<h1>ferme</h1><p>Fermé du 1er au {end} janvier. Mis à jour le {night} janvier{nurse}",
    ),
    ("waits.html", "<h1>waits</h1><p>Waits for January {night}: 3 hours{nurse}"),
  ]
}

test "only an extension counts in a ledger that has learned a range's end as a stamp" {
  var book = opened(old_ledgers.ranges)
  (end, changed) = each((4, ""), (10, "closed.html ferme.html"))
  expect dated(build(edit book, 10, closures(10, end))) == changed
  expect dated(build(edit book, 11, closures(11, end))) == ""
}

test "a common line that moves on one page counts as that ledger is read again" {
  var book = opened(old_ledgers.ranges), site = closures(10, 4)
  site[1].1 = "<h1>dose</h1><h2>Adults</h2><h2>Children</h2><p>Ask a nurse."
  expect dated(build(edit book, 10, site)) == "dose.html"
}

fn announcing_page(name: Str, body: Str, night: Int) -> (Text, Text) {
  banner = "<p>Next update: March {min(night, 4)}, 2025"
  ("{name}.html", "<h1>{name}</h1>{body}{banner}<footer>Updated March {night}, 2025</footer>")
}

fn announcing(night: Int, hour: Int = 2) -> Site {
  (today, day) = ("March {night}, 2025", min(night, 4))
  results = "Results will be published on March {day} at {hour}:00"
  drug = "<p>Take NAME with food."
  bodies: Site = [
    (
      "next",
      "<p>Last updated {today} at 2:{night + 10} a.m. Next update: March {day}, 2025 at {hour} p.m.",
    ),
    ("row", "<table><tr><td>Updated {today}<td>7:15<td>{results}</table>"),
    ("jour", "<p>Clinique de jour le {day} mars 2025 à {hour} h"),
    ("menu", "<p>Updated {today}. Menu du jour : {day} mars"),
    ("shots", "<table><tr><td><p>Rotavirus<td><td><p>Dose 1</table>"),
    ("drugs/a", drug.replace("NAME", "a") + if night < 2 { "<p>Not under 12." } else { "" }),
    ("drugs/b", drug.replace("NAME", "b") + if night < 3 { "<p>Not under 12." } else { "" }),
    ("drugs/c", drug.replace("NAME", "c") + "<p>Not under 12."),
  ]

  bodies.map(((name, body)) => announcing_page(name, body, night))
}

test "only a new hour counts in a ledger that has announced times as stamps, and no columns" {
  var book = opened(old_ledgers.announced)
  (hour, changed) = each((2, ""), (6, "next.html row.html jour.html"))
  expect dated(build(edit book, 10, announcing(each(4, 5), hour))) == changed
  expect dated(build(edit book, 11, announcing(6, hour))) == ""

  var site = announcing(7, hour)
  site[4].1 = site[4].1.replace("<td><td>", "<td>")
  expect dated(build(edit book, 12, site)) == "shots.html"
}

test "the last page changes as it drops a warning that the others dropped under release 7" {
  var book = opened(old_ledgers.announced)
  if each(false, true) { _ = build(edit book, 10, announcing(5)) }
  bare = announcing(6).map(((path, source)) => (path, source.replace("<p>Not under 12.", "")))
  expect dated(build(edit book, 11, bare)) == "drugs/c.html"
}

test "a page that vanished under release 7 has its date back, and one that didn't has changed" {
  var book = opened(old_ledgers.announced)
  if each(false, true) { _ = build(edit book, 10, announcing(5)) }
  back: Site = [
    ("north", "<p>Our nurses give flu shots to anyone who is over six months old."),
    ("ticks", "<p>Pull the tick straight out with fine tweezers, and wash the bite."),
  ]

  site = announcing(6) + back.map(((name, body)) => announcing_page(name, body, 6))
  expect builds.printed(build(edit book, 11, site))
    == "returned north.html\nmoved bites.html to ticks.html\nchanged ticks.html"
}

test "a page that was away may catch up with a banner whose announced time release 7 masked" {
  var book = opened(old_ledgers.announced)
  if each(false, true) { _ = build(edit book, 10, announcing(5)) }
  site = announcing(6) + [announcing_page("away", "<p>Closed for repairs.", 6)]
  expect build(edit book, 11, site) == [:returned("away.html")]
}
