import zone { Zone }
import ./builds { Site, build, dates, dates_after, ledger_after, night, printed, prose, timeline }
import ./changes { Filter }
import ./corrections
import ./documents
import ./ledger { Event, Ledger }
import ./pruning

const flu = "<h1>Flu</h1><p>Get a shot every fall.<p>Stay home for 5 days if you're sick."
const ticks = "<h1>Ticks</h1><p>Remove one with tweezers within 24 hours."

test "a page that moves keeps its date, even if the banner changes that night" {
  var book = Ledger {}
  _ = build(edit book, 1, [("a", "{flu}<p>Call 811"), ("b", "{ticks}<p>Call 811")])
  expect build(edit book, 2, [("x/c", "{flu}<p>Call 812"), ("x/d", "{ticks}<p>Call 812")])
    == [:moved("a", "x/c"), :moved("b", "x/d")]
  expect dates(book) == "x/c=1 x/d=1" and book.pages.size == 2
}

test "a page that moves and changes is dated by the change" {
  var book = Ledger {}
  _ = build(edit book, 1, [("a", flu), ("b", ticks)])
  expect build(edit book, 2, [("b", ticks), ("c", flu.replace("5", "7"))])
    == [:moved("a", "c"), :changed("c")]
  expect dates(book) == "b=1 c=2"
}

test "a page may come back at another path, or be copied before its old path is removed" {
  expect dates_after([[("a", flu)], [], [("b", flu)]]) == "b=1"
  expect dates_after([[("a", flu)], [("a", flu), ("b", flu)], [("b", flu)]]) == "b=1"
}

test "a page may leave a note at its old path, or change places with another" {
  expect dates_after([[("a", flu)], [("a", "This page has moved."), ("b", flu)]]) == "a=2 b=1"
  expect dates_after([[("a", flu)], [("a", flu), ("b", ticks)], [("a", ticks), ("b", flu)]])
    == "a=2 b=1"
}

test "a page that redirects has vanished" {
  redirect = "<meta http-equiv=Refresh content='0; URL=b'><p>Redirecting"
  expect documents.parse(redirect).blocks.is_empty()
  expect not documents.parse("<meta http-equiv=refresh content=300><p>Waits").blocks.is_empty()
}

test "pages that only exchange their numbers have changed, and haven't moved" {
  expect dates_after([[("a", "5 mg"), ("b", "10 mg")], [("a", "10 mg"), ("b", "5 mg")]])
    == "a=2 b=2"
  expect dates_after([[("a", "5 mg"), ("b", "10 mg")], [("a", "10 mg")]]) == "a=2"
}

test "a path that's given another page's text, or a long-gone page's, has changed" {
  expect dates_after([[("a", flu), ("b", ticks)], [("a", flu), ("b", flu)]]) == "a=1 b=2"
  expect dates_after([[("a", flu), ("b", ticks)], [("b", ticks)], [("b", flu)]]) == "b=3"
}

test "a vanished page keeps its date though a similar page, or one that moved, took its place" {
  similar = flu.replace("Flu", "Colds")
  expect dates_after([[("a", flu)], [("b", similar)], [("a", flu), ("b", similar)]]) == "a=1 b=2"
  expect dates_after([[("a", flu), ("b", ticks)], [("a", ticks)], [("a", ticks), ("c", flu)]])
    == "a=1 c=1"
}

test "a page that moves to another section gets its banner without changing" {
  sections = builds.with_text("x/a x/b x/c", "<p>For parents")
    + builds.with_text("y/a y/b y/c", "<p>For seniors")
  dated = dates_after([
    sections + [("x/flu", "{flu}<p>For parents")],
    sections + [("y/flu", "{flu}<p>For seniors")],
  ])
  expect dated.ends_with("y/flu=1") and not dated.contains("=2")
}

test "a page that drops the site's common warning as it moves has changed" {
  others = builds.with_text("x/a x/b x/c y/a y/b y/c", "<p>Not under 12")
  dated = dates_after([others + [("x/flu", "{flu}<p>Not under 12")], others + [("y/flu", flu)]])
  expect dated.ends_with("y/flu=2")
}

test "a page that moved and changed isn't dated by what it was, if it moves again" {
  changed = flu.replace("5", "7")
  expect dates_after([[("a", flu)], [("b", changed)], [("a", changed)]]) == "a=2"
  expect dates_after([[("a", flu)], [("b", changed)], [("c", flu)]]) == "c=3"
}

const burns = "<h1>Burns</h1><p>Cool the skin for 20 minutes."

// Three pages that stay where they are, and the flu page at `path`.
fn site_with(path: Str, source: Str = flu) -> Site {
  [("a", ticks), ("b", burns), ("c", "<p>Wash your hands."), (path, source)]
}

fn errors(site: Site) -> Site { site.map(((path, _)) => (path, "Can't reach the database")) }

test "a page that moves in a broken build keeps its date, however often that happens" {
  (moved, again) = (site_with("y"), site_with("z"))
  broken = each(errors(moved), site_with("y", "<h1>Fl"))
  expect dates_after([site_with("x"), broken, moved]) == "a=1 b=1 c=1 y=1"
  expect dates_after([site_with("x"), broken, moved, errors(again), again]) == "a=1 b=1 c=1 z=1"
}

test "an error page that went missing in a wipe is still a stand-in when it comes again" {
  path = each("y", "z")
  (moved, again) = (site_with("y"), site_with(path))
  expect dates_after([
    site_with("x"),
    errors(moved),
    [],
    moved,
    site_with("x"),
    errors(again),
    again,
  ]) == "a=1 b=1 c=1 {path}=1"
}

test "such an error page doesn't take a new page's place" {
  more = site_with("y") + [("new", "<h1>Lice</h1>")]
  expect dates_after([site_with("x"), errors(site_with("y")), [], more, errors(more), more])
    == "a=1 b=1 c=1 new=4 y=1"
}

test "a page that has had its path for three days is no stand-in, so its date can't go back" {
  taken = site_with("y", "<h1>Lice</h1>")
  expect dates_after([site_with("x"), taken, taken, taken, site_with("y")]) == "a=1 b=1 c=1 y=5"
}

test "nor is a page that has been seen to change" {
  (taken, edited) = (site_with("y", "<h1>Lice</h1>5 days"), site_with("y", "<h1>Lice</h1>6 days"))
  expect dates_after([site_with("x"), taken, edited, site_with("y")]) == "a=1 b=1 c=1 y=4"
}

test "an error page doesn't bring back the version that a page has outgrown" {
  changed = flu.replace("5", "7")
  back = site_with("x", changed)
  expect dates_after([site_with("x"), site_with("y", changed), errors(back), back])
    == "a=1 b=1 c=1 x=2"
}

test "a page that's held as it moves to another section gets its banner without changing" {
  sections = builds.with_text("x/a x/b x/c", "<p>For parents")
    + builds.with_text("y/a y/b y/c", "<p>For seniors")
  dated = dates_after([
    sections + [("x/flu", "{flu}<p>For parents</html>")],
    sections + [("y/flu", flu.trim_suffix(" you're sick."))],
    sections + [("y/flu", "{flu}<p>For seniors</html>")],
  ])
  expect dated.count("=1") == 7
}

test "a page that returns alone isn't taken for another that was once alone with the same footer" {
  footer =
    "<footer>Call 811 at any hour to speak with a nurse, or visit any clinic in the province."
  expect dates_after([
    builds.with_text("z", "{footer}<p>Built Jan 1"),
    builds.with_text("a b", "{footer}<p>Built Jan 2"),
    [],
    builds.with_text("a", "{footer}<p>Built Jan {each(2, 4)}"),
  ]) == "a=2"
}

test "a new page that borrowed another's path is remembered when that one returns" {
  both: Site = [("a", flu), ("b", ticks)]
  expect dates_after([[("a", flu)], [("b", ticks)], [("a", ticks)], [("a", flu)], both])
    == "a=1 b=2"
}

// What the next build does, if it has a page at a new path with this many of the ten phrases of one
// that has gone.
fn becomes_of(in_common: Int) -> Text {
  words = List.filled_by(10, at => if at < in_common { "old{at}" } else { "new{at}" })
  var book = Ledger {}
  _ = build(edit book, 1, [("a", List.filled_by(10, at => "old{at}").join(" "))])
  "{build(edit book, 2, [("b", words.join(" "))])[0]}"
}

test becomes_of {
  4 => "added b"
  5 => "moved a to b"
}

test "a page may move to a section whose notice its old section takes up that night" {
  others = builds.with_text("y/a y/b y/c", "<p>Level 2") + builds.with_text("a b c d e f g h i", "")
  dated = dates_after([
    others + builds.with_text("x/a x/b x/c x/d x/e", "<p>Level 1") + [("x/flu", "{flu}<p>Level 1")],
    others + builds.with_text("x/a x/b x/c x/d x/e", "<p>Level 2") + [("y/flu", "{flu}<p>Level 2")],
  ])
  expect not dated.contains("=2")
}

test "a small section may take up the notice of a page that moves into it that night" {
  others = builds.with_text("y/a y/b y/c", "<p>Level 2") + builds.with_text("a b c d e f g h i", "")
  dated = dates_after([
    others + builds.with_text("x/a x/b x/c", "<p>Level 1") + [("y/flu", "{flu}<p>Level 2")],
    others + builds.with_text("x/a x/b x/c", "<p>Level 2") + [("x/flu", "{flu}<p>Level 2")],
  ])
  expect not dated.contains("=2")
}

fn clinic(name: Str) -> (Text, Text) {
  (
    "{name}",
    """
      <h1>{name} clinic</h1><p>The {name} clinic gives flu shots to all who live in the area. Bring
      your health card, and wear short sleeves.
      """,
  )
}

// The clinics with these names, among enough other pages for their text to be their own.
fn clinics(names: Str) -> Site {
  names.words().map(name => clinic(name)) + builds.with_text("a b c d e f g h", "")
}

test "a page that was taken to have moved isn't then taken for some other page that's missing" {
  nights = ["east north", "north", "south", "north south"]
  expect dates_after(nights.map(names => clinics(names))).ends_with("north=1 south=3")
}

type Clinic = north | south | east | west
type Openings = List<[Bool; 4]> where it.size <= 8

// If a page that it was taken for has gone too, it can't be told from that page changing back.
// That's unless it was seen to vanish, and the other went in an earlier build.
test "similar pages that come and go keep their dates, unless they may be one page" (
  nights: Openings,
) {
  var book = Ledger {}, dated = Map<Text, Moment>(), taken_for = Map<Text, Set<Text>>()
  var were_open = List<Text>(), vanished = Set<Text>()
  for at, is_open in nights {
    open: List<Text> = Clinic.all.filter(each => is_open[Int(each)]).map(each => "{each.name}")
    events = build(edit book, at + 1, clinics(open.join(" ")))
    for name in open {
      date = book.pages.first_where(page => page.path == name)?.date else panic("it's built")
      is_plain = taken_for.get_or_insert(name, Set()).all(other => {
        open.has(other) or (vanished.has(name) and not were_open.has(other))
      })

      if is_plain and dated.get(name) is some(earlier) { expect date == earlier }
      dated[name] = date
    }

    were_open = open
    vanished.retain(name => not open.has(name))
    for event in events {
      if event is :vanished(name) { vanished.add(name) }
      :moved(from, to) = event else continue
      family = taken_for[from].union(taken_for[to]).union(Set.of([from, to]))
      for name in family { taken_for[name] = family }
    }
  }
}

const zika = "<h1>Zika</h1><p>Mosquitoes spread this virus in warm countries."

test "a new page that gives way to an older one keeps its date when it comes back" {
  var book = Ledger {}
  _ = build(edit book, 1, site_with("x"))
  _ = build(edit book, 2, site_with("y", zika))
  gave_way = build(edit book, 3, site_with("y"))
  _ = build(edit book, 4, site_with("y") + [("z", zika)])
  expect dates(book) == "a=1 b=1 c=1 y=1 z=2"
  expect gave_way == [:moved("x", "y"), :vanished("y")]
}

type Length = Int where 1 <= it <= 12

data Leaflet { words: Length, is_closed: Bool }

fn Leaflet.source(self, word: Str) -> Text {
  "<p>{prose(word, @words)}<footer>{prose("footer", 20)}{if @is_closed { "</html>" } else { "" }}"
}

// The paths of an older page, a newer one and a third, when the newer one comes back.
table Homes  | older: Str | newer: Str | third: Str {
  own_path   | "x"        | "y"        | "c"
  new_path   | "y"        | "z"        | "c"
  older_path | "y"        | "x"        | "c"
  third_path | "y"        | "c"        | "z"
}

test "a page that gives way is remembered at any path, unless it looks like a broken copy" (
  older: Leaflet,
  newer: Leaflet,
  homes: Homes,
) {
  (older_page, newer_page) = (older.source("old"), newer.source("new"))
  third = Leaflet { words: 5, is_closed: true }.source("third")
  others = builds.with_text("a b", "<footer>{prose("footer", 20)}")
  var book = Ledger {}
  _ = build(edit book, 1, others + [("c", third), ("x", older_page)])
  _ = build(edit book, 2, others + [("c", third), ("y", newer_page)])
  gave_way = build(edit book, 3, others + [("c", third), ("y", older_page)])

  is_broken = (older.is_closed and not newer.is_closed) or 4 * newer.words < older.words
  expect gave_way == if is_broken { [:moved("x", "y")] } else { [:moved("x", "y"), :vanished("y")] }

  back: Site = [(homes.older, older_page), (homes.newer, newer_page), (homes.third, third)]
  _ = build(edit book, each(4, 40), others + back)
  expect book.entries().is_empty()
  expect dates(book).contains("{homes.older}=1")
  expect dates(book).words().has("{homes.newer}=2") == not is_broken
}

test "a page that comes back at a new path keeps its date, though another was written at its old one" {
  var book = ledger_after([[("season", flu)], [], [("season", ticks)]])
  expect printed(build(edit book, 4, [("season", ticks), ("flu", flu)])) == "moved season to flu"
  expect dates(book) == "flu=1 season=3"
}

test "a page that returns keeps its date, though a similar one came and went" {
  var book = ledger_after(["north", "", "east", ""].map(names => clinics(names)))
  expect printed(build(edit book, 5, clinics("north"))) == "returned north"
  expect dates(book).ends_with("north=1")
}

const season = "<h1>Flu</h1><p>Get a shot every fall at any pharmacy.<p>Stay home for 5 days."

// What comes while the seasonal page is away.
table Visitor | path: Str | source: Str {
  unrelated   | "season"  | "<h1>Heat</h1><p>Check on older neighbours at 3 p.m."
  similar     | "other"   | "<h1>Colds</h1><p>Get a shot every fall at any pharmacy.<p>Rest 2 days."
  renumbered  | "other"   | "<h1>Flu</h1><p>Get a shot every fall at any pharmacy.<p>Stay home for 7½ days."
}

// What it has done by the build in which that page comes back.
type Departure = stays | has_gone | goes | moves_on
type Homecoming = own_path | new_path | visitors_path

data Absence {
  visitor: Visitor,
  departure: Departure,
  homecoming: Homecoming,
  is_pruned: Bool,
  is_held_first: Bool,   // the visitor is cut off on its first night
  is_from_backup: Bool,  // the page comes back with the banner and the stamp that it had
}

fn framed(source: Str, number: Int) -> Text {
  "<header>Alert {number}</header>{source}<p>Updated January {number}, 2027</html>"
}

fn publish(edit book: Ledger, number: Int, site: Site, as_it_was: Site = []) -> List<Event> {
  all = builds.with_text("a b c d e f", "") + site
  build(edit book, number, all.map(((path, source)) => (path, framed(source, number))) + as_it_was)
}

test "a vanished page comes back with its date and history, whatever came meanwhile" (
  absence: Absence,
) {
  (visitor, departure) = (absence.visitor, absence.departure)
  var book = Ledger {}
  _ = publish(edit book, 1, [("season", season.replace("5", "4"))])
  _ = publish(edit book, 2, [("season", season)])
  _ = corrections.backdate(edit book, "2019-03-04 season", Zone.new_utc())
  had = timeline(book, "season")
  _ = publish(edit book, 3, [])
  if absence.is_pruned { _ = pruning.prune(edit book, 0, night(4)) }

  if absence.is_held_first {
    _ = publish(
      edit book,
      4,
      [],
      [(visitor.path, framed(visitor.source, 4).trim_suffix("</html>"))],
    )
  }

  _ = publish(edit book, 5, [(visitor.path, visitor.source)])
  _ = publish(
    edit book,
    6,
    if departure is :has_gone { [] } else { [(visitor.path, visitor.source)] },
  )
  if absence.is_pruned { _ = pruning.prune(edit book, 0, night(7)) }

  path = ["season", "new", visitor.path][Int(absence.homecoming)]
  is_written_over = path == visitor.path and departure is :stays | :goes
  var others = Site()
  if departure is :stays and not is_written_over { others.push((visitor.path, visitor.source)) }
  if departure is :moves_on { others.push(("onward", visitor.source)) }
  events = if absence.is_from_backup {
    publish(edit book, 20, others, [(path, framed(season, 2))])
  } else {
    publish(edit book, 20, others + [(path, season)])
  }

  // Similar pages that shift to each other's paths have changed, too.
  is_replaced = others.is_empty() or path == visitor.path
  is_change = is_written_over or match visitor {
    :unrelated => false
    :similar => is_replaced and departure is not :has_gone
    :renumbered => is_replaced
  }

  expect events.has(:changed(path)) == is_change
  if is_change { return }
  expect timeline(book, path) == had
  expect book.entries().count(entry => entry.date == night(2)) == 1
  expect events.has(if path == "season" { :returned(path) } else { :moved("season", path) })

  // Its change is its own again, and not the visitor's.
  _ = corrections.dismiss(edit book, path, Filter { texts: ["Stay"] }, includes_numbers: true)
  expect not book.entries().any(entry => entry.date == night(2))
}

type Season = flu_season | heat_season | closed
type Seasons = List<Season> where it.size <= 10

test "two pages that take turns at a path keep their dates, unless one is written over the other" (
  seasons: Seasons,
) {
  var book = Ledger {}, last = Season.closed, vanished_with = Map<Season, Moment>()
  var has_overwritten = false
  for at, now in seasons {
    source = if now is :flu_season { season } else { Visitor.unrelated.source }
    events = publish(edit book, at + 1, if now is :closed { [] } else { [("season", source)] })
    date = book.pages.first_where(page => page.path == "season")?.date
    if now is :closed {
      if last is not :closed { vanished_with[last] = date else panic("it's remembered") }
    } else if last is not :closed and last != now {
      expect events == [:changed("season")]
      has_overwritten = true
    } else if last is :closed and vanished_with.get(now) is some(had) and not has_overwritten {
      expect events == [:returned("season")] and date == had
    }

    last = now
  }
}

test "a page that was never seen to vanish has changed back" {
  expect dates_after(["north", "east", "", "north"].map(names => clinics(names)))
    .ends_with("north=4")
}

test "a vanished page that comes back at a new path with another dose has a new date" {
  back: Site = [("season", ticks), ("flu", flu.replace("5", "7"))]
  expect dates_after([[("season", flu)], [], [("season", ticks)], back]) == "flu=4 season=3"
}

test "an error that a page was written over doesn't come back in its place" {
  (before, whole) = (site_with("y")[..3], site_with("y"))
  expect dates_after([before, errors(whole), [], whole, [], errors(whole), whole])
    == "a=1 b=1 c=1 y=4"
}
