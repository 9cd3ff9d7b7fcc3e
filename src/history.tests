import bytes
import time
import zone { Zone }
import ./builds { Site, build, night, timeline, with_text }
import ./changes { Filter }
import ./corrections
import ./date_list
import ./display
import ./ledger { Ledger, Unlisted }
import ./pruning

test "every change is kept with all its passages, however many the feed has room for" {
  var book = Ledger {}
  for number in 1..=60 {
    _ = build(edit book, number, [("a", "<p>Dose {number}".repeat(12))])
  }

  shown = timeline(book, "a")
  expect shown.count("changed") == 59 and shown.count("  - ") == 59 * 12
  expect shown.ends_with("  + Dose 2\n".repeat(12) + "2027-01-01  first seen\n")
}

test "a history lasts through a hold, an absence and a copy, and none of those adds to it" {
  var book = Ledger {}
  for number in 1..=2 {
    _ = build(edit book, number, with_text("a", "<p>{number} mg</html>"))
  }

  expected = "2027-01-02  changed\n  - 1 mg\n  + 2 mg\n2027-01-01  first seen\n"
  expect build(edit book, 3, with_text("a", "<p>3")) == [:held("a", :cut_short)]
  expect timeline(book, "a") == expected
  _ = build(edit book, 4, [])
  expect timeline(book, "a") == expected

  source = with_text("a", "<p>2 mg</html>")[0].1
  _ = build(edit book, 5, [("a", source), ("b", source)])
  expect timeline(book, "a") == expected and timeline(book, "b") == expected
}

fn dismiss(edit book: Ledger, path: Text? = none) -> Text {
  corrections.report(corrections.dismiss(edit book, path, Filter { texts: ["Related:"] }, false))
}

const advice = "<p>Rest in a cool room, and drink plenty of water.<p>Related:"

test "a copy starts with the original's corrections, and is then corrected separately" {
  var book = Ledger {}
  for at, related in ["Flu", "Colds"] {
    _ = build(edit book, at + 1, [("b", "{advice} {related}")])
  }

  _ = corrections.backdate(edit book, "2019-03-04 b", Zone.new_utc())
  _ = build(edit book, 3, [("a", "{advice} Colds"), ("b", "{advice} Colds")])

  (path, other) = each(("a", "b"), ("b", "a"))
  expect dismiss(edit book, path) == "dismissed {path}\n"
  expect display.list(book.pages, Zone.new_utc()).contains("2019-03-04  given       {path}\n")
  expect timeline(book, other).starts_with("2027-01-02  changed")
  expect book.entries().size == if path == "b" { 0 } else { 1 }
}

test "what a page was before it moved and changed doesn't keep a change in the feed" {
  var book = Ledger {}
  for at, related in ["Flu", "Colds"] {
    _ = build(edit book, at + 1, [("a", "{advice} {related}")])
  }

  _ = build(edit book, 3, [("b", "{advice} Gout")])
  expect dismiss(edit book, "b") == "dismissed b\n" and book.entries().is_empty()

  // It turns out to have been another page, whose change that was.
  _ = build(edit book, 4, [("a", "{advice} Colds"), ("b", "{advice} Gout")])
  expect book.entries().map(entry => entry.path) == ["a"]
  expect dismiss(edit book) == "dismissed a\n" and book.entries().is_empty()
}

fn sixty_pages(dose: Int, related: Str) -> Site {
  List.filled_by(60, at => {
    name = "p".repeat(at + 1)
    (name, "<h1>{name}</h1><p>For {name}, take {dose} mg.<p>Related: {name}{related}")
  })
}

test "the changes that a flood pushed out of the feed come back" {
  var book = Ledger {}
  for dose in 1..=2 { _ = build(edit book, dose, sixty_pages(dose, "a")) }
  before = book.entries()
  _ = build(edit book, 3, sixty_pages(2, "b"))
  expect book.entries().all(entry => entry.date == night(3))
  expect dismiss(edit book).count("dismissed") == 60
  expect before.size == 50 and book.entries() == before
}

test "days begin in the machine's time zone" {
  var book = Ledger {}
  toronto = zone.parse_posix("EST5") else panic("that's a zone")
  _ = build(edit book, 1, [("a", "5 mg")])  // It's still December 31 there.
  expect corrections.backdate(edit book, "2027-01-01 a", toronto) fails corrections.BadLines { .. }
  _ = corrections.backdate(edit book, "2026-12-31 a", toronto)
  expect date_list.render(book.pages, toronto)
    .contains(`"date":"2026-12-31","time":"2026-12-31T05:00:00.000Z"`)
}

// A model of a portal and its editors, written from the rules in NOTES.md.
type Topic = flu | ticks | burns | sleep
type Link = rashes | coughs | covid19
type Needle = related | dose | rashes | covid

data Request { needles: List<Needle>, page: Topic?, nights_back: u8? }

type Step =
  | rotate(Topic, Link)
  | rotate_all(Link)
  | change_dose(Topic)
  | move(Topic)
  | hide_or_show(Topic)
  | backdate(Topic, u8)
  | dismiss(Request, includes_numbers: Bool)
  | restore(Request)
  | prune(u8)

type Nights = List<List<Step>> where it.size <= 10 and it.all(steps => steps.size <= 5)

data Edit { night: Int, removed: List<Text>, added: List<Text>, has_numbers: Bool, counts: Bool }

data Leaflet {
  topic: Topic,
  dose: Int = 5,
  link: Link = :rashes,
  is_moved: Bool = false,
  is_hidden: Bool = false,
  path: Text = "",  // these three are as it was last built
  shown_dose: Int = 5,
  shown_link: Link = :rashes,
  edits: List<Edit> = [],
  given: Text? = none,
  last_built: Int = 0,
  is_pruned: Bool = false,
}

fn dose_line(topic: Topic, dose: Int) -> Text { "For {topic.name}, take {dose} mg." }
fn link_line(topic: Topic, link: Link) -> Text { "Related: {topic.name} and {link.name}" }

// A page only moves on a night when it doesn't change, or what it was would be listed too.
fn Leaflet.publish(edit self, number: Int) -> (Text, Text) {
  var made = Edit { night: number, removed: [], added: [], has_numbers: false, counts: true }
  if @dose != @shown_dose {
    made.removed.push(dose_line(@topic, @shown_dose))
    made.added.push(dose_line(@topic, @dose))
    made.has_numbers = true
  }

  if @link != @shown_link {
    made.removed.push(link_line(@topic, @shown_link))
    made.added.push(link_line(@topic, @link))
    if @link is :covid19 or @shown_link is :covid19 { made.has_numbers = true }
  }

  if made.added.is_empty() {
    @path = "{if @is_moved { "topics/" } else { "" }}{@topic.name}"
  } else {
    @edits.push(made)
  }

  @shown_dose = @dose
  @shown_link = @link
  @last_built = number
  @is_pruned = false
  body = "<h1>{@topic.name}</h1><p>{dose_line(@topic, @dose)}<p>{link_line(@topic, @link)}"
  (@path, "<p>Alert {number}{body}<p>Updated January {number}, 2027")
}

fn day_of(number: Int) -> Text { "{time.date(night(number))}" }

fn Leaflet.timeline(self) -> Text {
  var text = ""
  for made in reverse @edits {
    text.add("{day_of(made.night)}  {if made.counts { "changed" } else { "dismissed" }}\n")
    for line in made.removed { text.add("  - {line}\n") }
    for line in made.added { text.add("  + {line}\n") }
  }

  text + if @given is some(day) { "{day}  given\n" } else { "2027-01-01  first seen\n" }
}

fn Leaflet.summary(self) -> Text {
  if @is_pruned { return "" }
  start = if @edits.last_where(made => made.counts) is some(made) {
    "{day_of(made.night)}  changed   "
  } else if @given is some(day) {
    "{day}  given     "
  } else {
    "2027-01-01  first seen"
  }

  "{start}  {@path}{if @is_hidden { " (missing)" } else { "" }}\n"
}

fn Request.texts(self) -> List<Text> {
  @needles.map(needle => copy ["Related:", " mg", "rashes", "covid"][Int(needle)])
}

fn Request.first_night(self, tonight: Int) -> Int? { tonight - Int(try @nights_back) % 4 }

fn Request.covers(self, leaflet: Leaflet, made: Edit, tonight: Int) -> Bool {
  (@page is none or @page == leaflet.topic)
    and not leaflet.is_pruned
    and made.night >= (@first_night(tonight) else 0)
    and (made.removed + made.added).all(line => @texts().any(text => line.contains(text)))
}

fn Request.names_pruned(self, leaflets: [Leaflet]) -> Bool {
  @page is some(topic) and leaflets[Int(topic)].is_pruned
}

fn Request.filter(self, tonight: Int) -> Filter {
  Filter { texts: @texts(), since: @first_night(tonight).map(number => night(number) - 2h) }
}

fn change_site(edit leaflets: [Leaflet], step: Step) {
  match step {
    :rotate(topic, link) => leaflets[Int(topic)].link = link
    :rotate_all(link) => for edit leaflet in leaflets { leaflet.link = link }
    :change_dose(topic) => leaflets[Int(topic)].dose += 1
    :move(topic) => leaflets[Int(topic)].is_moved = not leaflets[Int(topic)].is_moved

    // With fewer than three pages, a change of the alert would be held.
    :hide_or_show(topic) => for edit leaflet in leaflets {
      leaflet.is_hidden = leaflet.topic == topic and not leaflet.is_hidden
    }
    :backdate(_, _) | :dismiss(_, _) | :restore(_) | :prune(_) => {}
  }
}

fn check_correction(edit book: Ledger, edit leaflets: [Leaflet], step: Step, tonight: Int) {
  var expected = List<(Text, Text)>()
  outcomes = match step {
    :backdate(topic, year) => {
      edit leaflet = leaflets[Int(topic)]
      (path, day) = (copy leaflet.path, "{1700 + Int(year)}-03-04")
      if leaflet.is_pruned {
        expect corrections.backdate(
          edit book,
          "{day} {path}",
          Zone.new_utc(),
        ) fails corrections.BadLines { .. }
        return
      }

      leaflet.given = day
      is_kept = leaflet.edits.any(made => made.counts)
      expected.push(
        (path, if is_kept { "kept {path}, since it has changed" } else { "dated {path}" })
      )
      corrections.backdate(edit book, "{day} {path}", Zone.new_utc())
    }
    :dismiss(request, includes_numbers) => {
      for edit leaflet in leaflets {
        (was, path) = (copy leaflet, copy leaflet.path)
        for edit made in leaflet.edits {
          is_allowed = includes_numbers or not made.has_numbers
          if is_allowed and request.covers(was, made, tonight) { made.counts = false }
        }

        if leaflet != was { expected.push((path, "dismissed {path}")) }
        if leaflet.edits.any(made => made.counts and request.covers(was, made, tonight)) {
          expected.push((path, "kept {path}, since a number changed"))
        }
      }

      page = request.page.map(topic => copy leaflets[Int(topic)].path)
      if request.names_pruned(leaflets) {
        expect corrections.dismiss(
          edit book,
          page,
          request.filter(tonight),
          includes_numbers,
        ) fails Unlisted { .. }
        return
      }

      corrections.dismiss(edit book, page, request.filter(tonight), includes_numbers)
    }
    :restore(request) => {
      for edit leaflet in leaflets {
        was = copy leaflet
        for edit made in leaflet.edits {
          if request.covers(was, made, tonight) { made.counts = true }
        }

        if leaflet != was { expected.push((was.path, "restored {was.path}")) }
      }

      page = request.page.map(topic => copy leaflets[Int(topic)].path)
      if request.names_pruned(leaflets) {
        expect corrections.restore(edit book, page, request.filter(tonight)) fails Unlisted { .. }
        return
      }

      corrections.restore(edit book, page, request.filter(tonight))
    }
    :prune(number) => {
      days = Int(number) % 3
      for edit leaflet in leaflets {
        if leaflet.is_pruned or tonight - (leaflet.last_built + 1) < days { continue }
        leaflet.is_pruned = true
        expected.push((leaflet.path, "pruned {leaflet.path}"))
      }

      pruning.prune(edit book, days, night(tonight) + 5m)
    }
    else => return
  }

  expect corrections.report(outcomes) == expected.sorted().map(each => "{each.1}\n").join("")
}

test "the histories, the dates and the feed are those of a portal with editors" (nights: Nights) {
  var book = Ledger {}, leaflets = Topic.all.map(topic => Leaflet { topic })
  for at, steps in [List<Step>()] + nights {
    for step in steps { change_site(edit leaflets, step) }
    var site = Site()
    for edit leaflet in leaflets {
      if not leaflet.is_hidden { site.push(leaflet.publish(at + 1)) }
    }

    _ = build(edit book, at + 1, site)
    for step in steps { check_correction(edit book, edit leaflets, step, at + 1) }

    listed = leaflets.filter(leaflet => not leaflet.is_pruned)
    for leaflet in listed { expect timeline(book, leaflet.path) == leaflet.timeline() }
    expect display.list(book.pages, Zone.new_utc())
      == leaflets.sorted_by(leaflet => leaflet.path[..]).map(leaflet => leaflet.summary()).join("")

    counted = listed.flat_map(leaflet => leaflet.edits.filter(made => made.counts))
    expect book.entries()
        .map(entry => (entry.date, entry.excerpts.map(each => each.after)))
        .sorted()
      == counted.map(made => (night(made.night), made.added)).sorted()
  }
}

data Forged is bytes.Bytes { changes: List<Change> = [], inherited: Size, given: time.Date? = none }

test "a saved history that has inherited more changes than it has is refused" {
  expect bytes.try_decode<History>(bytes.encode(Forged { inherited: 0 })) is not none
  expect bytes.try_decode<History>(bytes.encode(Forged { inherited: 1 })) is none
}
