// A model of a portal with sections, which knows which of its changes are real, and so what each
// date should be. The smaller one in ledger.tests has so few pages that they barely make a banner.
import bytes
import random
import time { Date }
import ./builds { Site, build, build_at, night }
import ./changes { Filter }
import ./corrections
import ./date_list
import ./ledger { Ledger }
import ./pruning

// Each section has a notice and a form of stamp of its own.
table Section | folder: Str   | as_of: Str {
  top         | ""            | "as of January DAY"
  kids        | "kids/"       | "updated Jan DAY, 2027 | 2:MINUTE AM"
  travel      | "travel/a-z/" | "(generated 2027-01-DAYT02:MINUTE:07Z)"
  french      | "fr/"         | "mis à jour le DAY janvier 2027 à 2 h MINUTE"
}

// The line that every page has.
const stamps: [Str] = [
  "Last updated January DAY, 2027 at 02:00:MINUTE",
  "Generated 2027-01-DAY · 02:MINUTE in 0.MINUTE s",
  "Date modified: DAY/01/2027",
  "Built at 02:MINUTE:00",
  "DAY Jan 2027, 2:MINUTE a.m.",
]

const topics: [Str] = [
  "flu", "croup", "malaria", "grippe", "ticks", "lice", "cholera", "tiques", "burns", "colic",
  "dengue", "brûlures", "sleep", "mumps", "rabies", "sommeil", "water", "rash", "typhoid", "eau",
  "falls", "teeth", "zika", "chutes",
]

type Topic = Int where 0 <= it < 24

// The first three pages of each section are always built there, since a banner needs three.
type Wanderer = Int where 12 <= it < 24

// With more, most of a section could be missing, and a change to its notice is then held.
const max_hidden = 3

type Figure = dose | cases | clinic_year | hours

type Step =
  | change(Topic, Figure)
  | change_alert
  | change_notice(Section)
  | change_stamp
  | change_layout
  | rename(Topic)
  | move(Wanderer, Section)
  | hide_or_restore(Wanderer)

// What a build may leave, before it's run again that night and succeeds.
type Mishap = wipe | errors | cut_off(Topic) | die_before(Wanderer)

data Night { steps: List<Step>, mishap: Mishap? = none, is_then_wiped: Bool = false }

type Nights = List<Night> where it.size <= 8 and it.all(each => each.steps.size <= 6)

data Leaflet {
  section: Section,
  names: Int = 0,
  is_hidden: Bool = false,
  figures: [Int; 4] = [0; 4],
  published: [Int; 4] = [0; 4],
  date: Int = 1,
}

data Portal {
  names_sections: Bool,  // if not, two sections' notices may have the same text
  leaflets: List<Leaflet> = List.filled_by(24, at => Leaflet { section: Section.all[at % 4] }),
  alert: Int = 0,
  notices: [Int; 4] = [0; 4],
  stamp: Int = 0,
  layout: Int = 0,
}

// Everything comes round again, so that a number may be changed back and a banner may return.
fn Portal.apply(edit self, step: Step) {
  match step {
    :change(topic, figure) => turn(edit @leaflets[topic].figures[Int(figure)], 3)
    :change_alert => turn(edit @alert, 3)
    :change_notice(section) => turn(edit @notices[Int(section)], 3)
    :change_stamp => turn(edit @stamp, stamps.size)
    :change_layout => turn(edit @layout, 3)
    :rename(topic) => turn(edit @leaflets[topic].names, 2)
    :move(topic, section) => @leaflets[topic].section = section
    :hide_or_restore(topic) => {
      has_room = @leaflets.count(leaflet => leaflet.is_hidden) < max_hidden
      @leaflets[topic].is_hidden = has_room and not @leaflets[topic].is_hidden
    }
  }
}

fn turn(edit choice: Int, choices: Int) { choice = (choice + 1) % choices }

fn Portal.path(self, topic: Int) -> Text {
  leaflet = @leaflets[topic]
  "{leaflet.section.folder}{topics[topic]}{["", "-advice"][leaflet.names]}"
}

fn Portal.source(self, topic: Int, number: Int) -> Text {
  (leaflet, name) = (@leaflets[topic], topics[topic])
  [dose, cases, year, hours] = leaflet.figures
  level = @notices[Int(leaflet.section)]
  alert = if @alert == 2 { "" } else { "<p>Alert: call 81{@alert}</p>" }
  place = if @names_sections { leaflet.section.name } else { "this section" }
  notice = if level == 2 { "" } else { "<aside>Level {level} in {place}</aside>" }
  stamp = "<p>{stamps[@stamp]}</p>"
  body = """
    <h1>{name}</h1><p>Most people with {name} get over {name} at home, if {name} is caught early.
    <p>For {name}, take {dose + 4} mg.<p>{cases + 40} cases of {name} {Section.all[topic % 4].as_of}
    <p>The {name} clinic opens on January 3, {2030 + year}.<p>Ask a nurse.
    <table><tr><td>{name} desk<td>Updated Jan DAY<td>{hours + 7}:30</table>
    """
  page = match @layout {
    0 => "{alert}{notice}{body}{stamp}"
    1 => "<header>{alert}{notice}</header><main>{body}</main><footer>{stamp}</footer>"
    else => "<nav>{@path(topic)}</nav><article>{stamp}{notice}{body}{alert}</article>"
  }

  "<html><title>{name} | Portal {@layout}</title>{page}</html>"
    .replace("DAY", number.zero_pad(2))
    .replace("MINUTE", "{10 + topic + number}")
}

fn Portal.shown(self) -> List<Int> {
  List.filled_by(topics.size, at => at).filter(topic => not @leaflets[topic].is_hidden)
}

// Builds the site, and dates the pages whose figures aren't those that they last showed.
fn Portal.publish(edit self, number: Int) -> Site {
  for edit leaflet in @leaflets {
    if leaflet.is_hidden or leaflet.published == leaflet.figures { continue }
    leaflet.published = leaflet.figures
    leaflet.date = number
  }

  @shown().map(topic => (@path(topic), @source(topic, number)))
}

fn after_mishap(take site: Site, mishap: Mishap) -> Site {
  match mishap {
    :wipe => site.clear()
    :errors => for edit page in site { page.1 = "<html>Can't reach the database</html>" }
    :cut_off(topic) => {
      edit page = site[topic % site.size]
      page.1 = "{page.1.first_bytes(page.1.size / 2)}"
    }
    :die_before(topic) => site.truncate(topic)
  }

  site
}

// Each night is taken in by a new run of the program.
fn reopened(book: Ledger) -> Ledger {
  bytes.try_decode<Ledger>(bytes.encode(book)) else panic("a saved ledger opens")
}

fn night_of(date: Moment) -> Int { (date - night(0)).seconds() / 86_400 }

fn check(nights: [Night]) {
  for names_sections in [true, false] { check_portal(Portal { names_sections }, nights) }
}

fn check_portal(take first: Portal, nights: [Night]) {
  var portal = first, book = Ledger {}
  _ = build(edit book, 1, portal.publish(1))
  for at, tonight in nights {
    number = at + 2
    for step in tonight.steps { portal.apply(step) }
    site = portal.publish(number)
    if tonight.mishap is some(mishap) { _ = build(edit book, number, after_mishap(site, mishap)) }
    if tonight.is_then_wiped { _ = build_at(edit book, night(number) + 30m, []) }

    book = reopened(book)
    events = build_at(edit book, night(number) + 1h, site)
    expect not events.any(event => event is :held(_, _) | :added(_))

    // A hidden page is still in the ledger, with its date.
    for topic, leaflet in portal.leaflets {
      page = book.pages.first_where(page => page.title.starts_with("{topics[topic]} |"))
      expect page.map(known => (known.is_missing(), night_of(known.date)))
        == (leaflet.is_hidden, leaflet.date)
      expect leaflet.is_hidden or page?.path == portal.path(topic)
    }

    changed = portal.shown().filter(topic => portal.leaflets[topic].date == number)
    entries = book.entries().filter(entry => night_of(entry.date) == number)
    expect entries.map(entry => entry.path).sorted()
      == changed.map(topic => portal.path(topic)).sorted()
  }
}

test "the dates and the feed are those of a portal with sections" (nights: Nights) { check(nights) }

// Generated lists are mostly short, and it takes several things in one night to mislead the ledger.
test "they still are if every night is busy" (seed: u64) {
  var rng = random.new(seed)
  check(List.filled_by(8, _ => busy_night(edit rng)))
}

test "builds report the same if every change is dismissed and every page backdated" (seed: u64) {
  var rng = random.new(seed), portal = Portal { names_sections: true }
  var plain = Ledger {}, corrected = Ledger {}
  for number in 1..=8 {
    tonight = busy_night(edit rng)
    for step in tonight.steps { portal.apply(step) }
    var site = portal.publish(number)
    if tonight.mishap is some(mishap) { site = after_mishap(site, mishap) }
    expect build(edit corrected, number, site) == build(edit plain, number, site)
    expect corrected.pages.map(page => page.date) == plain.pages.map(page => page.date)

    // Every passage contains the empty text.
    _ = corrections.dismiss(edit corrected, none, Filter { texts: [""] }, includes_numbers: true)
    for edit page in corrected.pages { page.history.give(Date { year: 2019, month: 3, day: 4 }) }
  }
}

test "builds and their pages are the same if every missing page is pruned" (seed: u64) {
  var rng = random.new(seed), portal = Portal { names_sections: true }
  var plain = Ledger {}, pruned = Ledger {}
  for number in 1..=8 {
    tonight = busy_night(edit rng)
    for step in tonight.steps { portal.apply(step) }
    var site = portal.publish(number)
    if tonight.mishap is some(mishap) { site = after_mishap(site, mishap) }
    expect build(edit pruned, number, site) == build(edit plain, number, site)

    _ = pruning.prune(edit pruned, 0, night(number) + 1h)
    expect date_list.by_path(pruned.pages).map(page => bytes.encode(page))
      == date_list.by_path(plain.pages[..site.size]).map(page => bytes.encode(page))
    expect pruned.pages[site.size..].all(
      page => page.is_pruned or site.any(each => each.0 == page.path)
    )
  }
}

fn busy_night(edit rng: random.Rng) -> Night {
  steps = List.filled_by(rng.below(16), _ => any_step(edit rng))
  mishap: Mishap? = match rng.below(8) {
    0 => :wipe
    1 => :errors
    2 => :cut_off(rng.below(24))
    3 => :die_before(12 + rng.below(12))
    else => none
  }

  Night { steps, mishap, is_then_wiped: rng.below(6) == 0 }
}

fn any_step(edit rng: random.Rng) -> Step {
  (topic, wanderer, section) = (rng.below(24), 12 + rng.below(12), Section.all[rng.below(4)])
  match rng.below(11) {
    0 => :change(topic, Figure.all[rng.below(4)])
    1 => :change_alert
    2 | 3 => :change_notice(section)
    4 => :change_stamp
    5 => :change_layout
    6 => :rename(topic)
    7 | 8 => :move(wanderer, section)
    else => :hide_or_restore(wanderer)
  }
}
