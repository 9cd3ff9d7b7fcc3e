import ./documents
import ./builds { build, dates, dates_after, night, with_text }
import ./old_ledgers { opened }

test "a rebuild or a new layout keeps the date, and a changed number advances it" {
  expect dates_after([
    [("a", "<p>Take 5 mg"), ("b", "<p>Rest 2 days")],
    [("a", "<div class=x>\n Take <b>5</b> mg</div>"), ("b", "<p>Rest 3 days")],
    [("a", "<p>Take 5 mg"), ("b", "<p>Rest 3 days"), ("c", "<p>Wash")],
  ]) == "a=1 b=2 c=3"
}

test "a number that's changed back is a change again" {
  expect dates_after([[("a", "5 mg")], [("a", "6 mg")], [("a", "5 mg")]]) == "a=3"
}

test "a page that vanishes keeps its date if it returns the same" {
  var book = Ledger {}
  _ = build(edit book, 1, [("a", "Take 5 mg"), ("b", "Rest 2 days")])
  expect build(edit book, 2, []) == [:vanished("a"), :vanished("b")]
  expect build(edit book, 3, []) == []
  expect build(edit book, 400, [("a", "Take 5 mg"), ("b", "Rest 3 days")])
    == [:returned("a"), :returned("b"), :changed("b")]
  expect dates(book) == "a=1 b=400"
}

test "a new page is dated by when it's read, if its file's time is zeroed or in the future" {
  var book = Ledger {}
  written = each(Moment.epoch(), Moment.epoch() + 1s, night(900))
  _ = book.record([Found { path: "a", written, document: documents.parse("5 mg") }], night(3))
  expect dates(book) == "a=3"
}

test "a page that has changed isn't only first seen after its next rebuild" {
  var book = Ledger {}
  for number, dose in [5, 6, 6] { _ = build(edit book, number + 1, [("a", "{dose} mg")]) }
  expect book.pages[0].has_changed()
}

test "a whole build is expected to have the pages that were there within three days" {
  var book = Ledger {}
  _ = build(edit book, 1, with_text("a b c", ""))
  _ = build(edit book, 2, with_text("a", ""))
  expect book.recent_pages(night(5)) == 3 and book.recent_pages(night(6)) == 1
}

fn missing_since(book: Ledger, path: Str) -> Moment? {
  book.pages[book.listed_at(path)].missing_since()
}

test "what a page was before it moved and changed is missing from when its path was first empty" {
  var book = Ledger {}
  advice = "<p>Rest in a cool room, and drink water.<p>Take"
  _ = build(edit book, 1, [("a", "{advice} 5 mg")])
  moved = each(2, 3)
  for number in 2..=4 {
    _ = build(edit book, number, if number < moved { [] } else { [("b", "{advice} 6 mg")] })
  }

  expect missing_since(book, "a") == night(2) + 5m and missing_since(book, "b") is none
}

test "if a release from before pruning didn't record when, it's missing from the next build on" {
  var book = opened(old_ledgers.gone)
  expect missing_since(book, "ticks.html") is none
  for number in 20..=21 { _ = build(edit book, number, []) }
  expect missing_since(book, "ticks.html") == night(20) + 5m
}

// A model of a portal that knows which of its changes are real, and so what each date should be.
type Topic = flu | ticks | burns | sleep | water | falls

type Step =
  | change_dose(Topic, u8)
  | change_date(Topic)
  | change_banner
  | change_layout
  | move(Topic)
  | hide_or_restore(Topic)
  | wipe
  | rebuild

type Nights = List<List<Step>> where it.size <= 12 and it.all(steps => steps.size <= 4)

data Leaflet {
  dose: Int = 5,
  clinic_year: Int = 2030,
  moves: Int = 0,
  is_hidden: Bool = false,
  published: (Int, Int) = (5, 2030),
  date: Int = 1,
}

data Portal {
  leaflets: List<Leaflet> = List.filled(6, Leaflet {}),
  banner: Int = 0,
  layout: Int = 0,
}

// Flu, ticks and burns are never hidden, so that no build is too broken to judge.
fn Portal.apply(edit self, step: Step) {
  match step {
    :change_dose(topic, dose) => @leaflets[Int(topic)].dose = Int(dose) % 3 + 4
    :change_date(topic) => @leaflets[Int(topic)].clinic_year += 1
    :change_banner => @banner += 1
    :change_layout => @layout += 1
    :move(topic) => @leaflets[Int(topic)].moves += 1
    :hide_or_restore(topic) => if Int(topic) >= 3 {
      @leaflets[Int(topic)].is_hidden = not @leaflets[Int(topic)].is_hidden
    }
    :wipe | :rebuild => {}
  }
}

fn Portal.path(self, topic: Topic) -> Text {
  moves = @leaflets[Int(topic)].moves % 3
  "{["", "advice/", "topics/a-z/"][moves]}{topic.name}"
}

fn Portal.source(self, topic: Topic, number: Int) -> Text {
  (leaflet, name) = (@leaflets[Int(topic)], topic.name)
  alert = if @banner % 4 == 3 { "" } else { "<p>Alert: call 81{@banner}</p>" }
  stamp = "<p>Last updated January {number}, 2027 at 02:00:1{Int(topic)}</p><p>Build {number}</p>"
  body = """
    <h1>{name}</h1><p>For {name}, take {leaflet.dose} mg.</p>
    <p>The {name} clinic opens on January 3, {leaflet.clinic_year}.</p><p>Ask a nurse.</p>
    """
  title = "<title>{name} | Portal {@layout}</title>"
  match @layout % 3 {
    0 => "<html>{title}{alert}{body}{stamp}</html>"
    1 => "<html>{title}<header>{alert}</header><main>{body}</main><footer>{stamp}</footer></html>"
    else => "<html>{title}<nav>{@path(topic)}</nav><article>{stamp}{body}{alert}</article></html>"
  }
}

test "the dates are those of a portal that knows what it really changed" (nights: Nights) {
  var portal = Portal {}, book = Ledger {}
  for at, steps in [[Step.rebuild]] + nights {
    number = at + 1
    for step in steps { portal.apply(step) }
    if steps.has(:wipe) { _ = build(edit book, number, []) }

    shown = Topic.all.filter(topic => not portal.leaflets[Int(topic)].is_hidden)
    for topic in shown {
      edit leaflet = portal.leaflets[Int(topic)]
      if leaflet.published != (leaflet.dose, leaflet.clinic_year) { leaflet.date = number }
      leaflet.published = (leaflet.dose, leaflet.clinic_year)
    }

    _ = build(
      edit book,
      number,
      shown.map(topic => (portal.path(topic), portal.source(topic, number))),
    )
    expected = shown.map(topic => (portal.path(topic), portal.leaflets[Int(topic)].date)).sorted()
    expect dates(book) == expected.map(((path, date)) => "{path}={date}").join(" ")
  }
}

test "changing any digit of a page's own text advances its date" {
  own = "<h1>COVID-19</h1><p>Take 2.5 mg at 9:00 on Jan 1. 1,204 cases as of STAMP, 37 in 10 s."
    + "<table><tr><td>2026-12-31<td>10<sup>3</table><img alt='Call 1-800-555-0199'>"
  at = each(0..own.size)
  if not own[at].is_digit() or own[..at].ends_with("h") { return }

  changed = "{own[..at]}{(own[at] - '0' + 1) % 10}{own[at + 1..]}"
  expect dates_after([
    [("a", own.replace("STAMP", "January 1"))],
    [("a", changed.replace("STAMP", "January 2"))],
  ]) == "a=2"
  expect dates_after([
    [("a", own.replace("STAMP", "January 1"))],
    [("a", own.replace("STAMP", "January 2"))],
  ]) == "a=1"
}
