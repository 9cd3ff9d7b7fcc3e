import ./builds { Site, build_at, dates, dates_after, night, with_text }
import ./ledger { Ledger }

// The date of a site's only page, after it has had these texts on January 1, 2 and so on.
fn date_after(texts: List<Text>) -> Text { dates_after(texts.map(text => [("a", text)])) }

test "a labeled or exact build time is a stamp, even on one page" {
  stamp = each(
    "Last updated: January DAY, 2027",
    "Generated 2027-01-0DAY 02:0DAY:1DAY in 0.DAYs",
    "Flu shots, 2027-01-0DAYT02:00:0DAYZ",
    "Mise à jour le DAY janvier 2027 à 2 h 0DAY",
    "Built at 02:00:0DAY",
    "42 cases as of Jan DAY",
  )
  expect date_after(["1", "2", "3"].map(day => stamp.replace("DAY", day))) == "a=1"
}

test "a number beside a stamp still counts" {
  expect date_after(["42 cases as of Jan 1", "43 cases as of Jan 2"]) == "a=2"
  expect date_after(["Updated Jan 1, 42 cases", "Updated Jan 2, 43 cases"]) == "a=2"
  expect date_after(["Updated Jan 1, 9:00 to 17:00", "Updated Jan 2, 8:00 to 17:00"]) == "a=2"
  expect date_after(["Updated Jan 1. Clinic Jan 1", "Updated Jan 2. Clinic Jan 2"]) == "a=2"
}

test "a date that isn't the build's is the page's own" {
  expect date_after(["Updated March 3, 2026", "Updated January 2, 2027"]) == "a=2"
  expect date_after(["Built 1 January 1962", "Built 2 January 1962"]) == "a=2"
  expect date_after(["Clinic on Jan 1", "Clinic on Jan 2"]) == "a=2"
  expect date_after(["Results are published at 9:00", "Results are published at 8:00"]) == "a=2"
  expect date_after(["Results are generated in 30 s", "Results are generated in 20 s"]) == "a=2"
}

test "a date that stays as it is changes nothing as its day comes and goes" {
  text = each("Updated January 4", "Clinic on January 4")
  expect date_after(List.filled(8, "{text}")) == "a=1"
}

test "clinics' dates aren't taken for stamps in the week when they all come due" {
  expect dates_after(List.filled_by(8, night => {
    with_text("a b", "<p>Clinic on January 4<p>Build {night}")
      + with_text("c d", "<p>Clinic on January 5<p>Build {night}")
      + with_text("e", "<p>Build {night}")
  })) == "a=1 b=1 c=1 d=1 e=1"
}

test "an unlabeled date that keeps following the build is learned, unless it's a deadline" {
  days = ["1", "2", "3", "4", "5", "6"]
  expect date_after(days.map(day => "Waits for January {day}: 3 hours")) == "a=3"
  expect date_after(days.map(day => "Boil water until January {day}")) == "a=6"
}

test "a date that's only now and then the build's is never learned" {
  days = ["1", "1", "1", "4", "4", "4", "7", "7", "7", "10", "10", "10", "13"]
  expect dates_after(days.map(day => [("a", "Clinic on January {day}")])) == "a=13"
}

test "a stamp may stand still for some nights" {
  old_stamp = "Generated January 1"
  expect date_after([old_stamp, old_stamp, old_stamp, old_stamp, "Generated January 5"]) == "a=1"
}

// Three pages, with a number in place of N that differs between them and between nights.
fn stamped(stamp: Str, night: Int) -> Site {
  List.filled_by(3, at => {
    with_text(["a", "b", "c"][at], stamp.replace("DAY", "{night}").replace("N", "{at + night}"))[0]
  })
}

test "an unlabeled build time on many pages is a stamp at once" {
  stamp = each("2027-01-0DAY 02:0N", "Page generated in 0.N seconds", "Generated at 02:0N")
  expect dates_after([stamped(stamp, 1), stamped(stamp, 2)]) == "a=1 b=1 c=1"
}

test "a stamp's label may change on every page" {
  expect dates_after([stamped("Built 2027-01-0DAY 02:00:0N", 1), stamped("Jan DAY, 2:0N", 2)])
    == "a=1 b=1 c=1"
}

test "stamps that the pages agree on needn't match the files' times" {
  stamp = "Generated on 1999-05-0DAY 02:00:0N"
  expect dates_after([stamped(stamp, 1), stamped(stamp, 2)]) == "a=1 b=1 c=1"
}

test "a number or a date that changes on every page every night is still each one's own" {
  text = each("Wait: N minutes", "Next clinic: February N", "Average wait 01:0N:00")
  expect dates_after([stamped(text, 1), stamped(text, 2)]) == "a=2 b=2 c=2"
}

test "a time that's marked as the page's own is never a stamp" {
  marked = "<p data-lastupdated=own>Updated January"
  expect dates_after([[("a", "{marked} 1")], [("a", "{marked} 2")]]) == "a=2"
}

test "a figure straight after a stamp is taken for its time, unless it's marked" {
  line = "Waits updated January DAY – <span MARK>DAY:30</span>"
  (mark, date) = each(("", "a=1"), ("data-lastupdated=own", "a=2"))
  expect date_after(["1", "2"].map(day => line.replace("MARK", mark).replace("DAY", day))) == date
}

// The ways that a template may write a line with a date and a time. `written` fills in the
// capitals.
table Dated   | text: Str {
  english     | "Last updated: January DAY, 2027"
  no_year     | "Updated Jan DAYth"
  numeric     | "Generated 2027-01-0DAY"
  french      | "Mis à jour le DAY janvier 2027"
  french_bare | "Généré le DAY janvier"
}

table Joint    | text: Str    | is_mark: Bool {
  space        | " TIME"      | false
  comma        | ", TIME"     | false
  word         | " at TIME"   | false
  french_word  | " à TIME"    | false
  hyphen       | " - TIME"    | false
  bar          | " | TIME"    | true
  tight_bar    | "|TIME"      | true
  en_dash      | " – TIME"    | true
  tight_dash   | "–TIME"      | true
  em_dash      | " — TIME"    | true
  dash_word    | "—à TIME"    | true
  middle_dot   | " · TIME"    | true
  bullet       | " • TIME"    | true
  slash        | " / TIME"    | true
  brackets     | " (TIME)"    | true
  bracket_word | " (at TIME)" | true
}

table Dial     | text: Str                  | has_seconds: Bool {
  plain        | "0HOUR:1HOUR"              | false
  twelve_hour  | "HOUR:1HOUR AM"            | false
  dotted       | "HOUR:1HOUR p.m. EST"      | false
  on_the_hour  | "HOUR a.m."                | false
  french       | "HOUR h 1HOUR"             | false
  tight_french | "0HOURh1HOUR"              | false
  exact        | "0HOUR:1HOUR:2HOUR"        | true
  french_exact | "HOUR h 1HOUR min 2HOUR s" | true
}

// What may follow a stamp, and is the page's own.
table Beside | text: Str {
  count      | " | FIGURE cases"
  dashed     | " – FIGURE cases"
  large      | " - 150FIGURE doses"
  bare       | " FIGURE500 doses"
  wait       | " | FIGURE:30"
  hours      | "•Open FIGURE:00 to 17:00"
  sentence   | ". Take FIGURE mg."
}

table Place | text: Str {
  paragraph | "<main><p>LINE</main>"
  footer    | "<footer>LINE</footer>"
  cell      | "<table><tr><td>Flu<td>LINE<td>3:15</table>"
  title     | "<title>Flu | LINE</title>"
}

type Figure = Int where 1 <= it <= 9

data Line { dated: Dated, joint: Joint, dial: Dial, place: Place }

// `time` goes where the time of day does, and `rest` ends the line.
fn Line.written(self, time: Str, rest: Str, day: Int, hour: Int) -> Text {
  line = "{@dated.text}{@joint.text.replace("TIME", time)}{rest}"
  @place.text.replace("LINE", line).replace("DAY", "{day}").replace("HOUR", "{hour}")
}

test "a stamp's time of day never counts, however it's written and set off" (
  line: Line,
  pages: Figure,
  hours: (Figure, Figure),
) {
  dated = dates_after([(1, hours.0), (2, hours.1)].map(((day, hour)) => {
    List.filled_by(pages, at => {
      with_text("p{at}", line.written(line.dial.text, "", day, (hour + at) % 9 + 1))[0]
    })
  }))

  expect dated.count("=1") == pages
}

test "a number beside a stamp's time counts when it changes, and only then" (
  line: Line,
  beside: Beside,
  figures: (Figure, Figure),
) {
  dated = date_after([(1, figures.0), (2, figures.0), (3, figures.1)].map(((day, figure)) => {
    line.written(line.dial.text, beside.text.replace("FIGURE", "{figure}"), day, hour: day)
  }))

  expect dated == if figures.0 == figures.1 { "a=1" } else { "a=3" }
}

// The page's date, if its stamp moves on for three nights and its HOUR changes on the second.
fn date_with_own_hour(source: fn(Int, Int) -> Text) -> Text {
  date_after([source(1, 7), source(2, 8), source(3, 8)])
}

table Until   | text: Str {
  to          | " to 17:00"
  to_hour     | " to 5 daily"
  to_noon     | " to noon"
  until       | " until 5:00 p.m."
  till        | " till midnight"
  hyphen      | "-17:00"
  wide_hyphen | " - 17:00"
  en_dash     | "–5:00 PM"
  em_dash     | " — 5 pm"
  bare_hour   | " – 5"
  french      | " à 17 h"
  french_dash | " – 17 h 30"
  french_long | " jusqu’à midi"
}

test "a range of hours after a stamp is the page's own" (line: Line, until: Until) {
  range = "{line.dial.text}{until.text}"
  expect date_with_own_hour((day, hour) => line.written(range, "", day, hour)) == "a=2"
}

test "a time in the cell after a stamp is the page's own" (dated: Dated, joint: Joint, dial: Dial) {
  row = each("<tr><td>A|B<td>DATE<td>", "<tr><th>DATE<td><td>", "<dl><dt>DATE<dd>")
  source = row.replace("DATE", dated.text) + joint.text.replace("TIME", dial.text)
  expect date_with_own_hour((day, hour) => {
    source.replace("DAY", "{day}").replace("HOUR", "{hour}")
  }) == "a=2"
}

test "a time that a mark sets off from an as-of date is the page's own, unless it has seconds" (
  joint: Joint,
  dial: Dial,
) {
  as_of = each("Wait as of January DAY, 2027", "As of: Jan DAY", "Attente à jour au DAY janvier")
  source = as_of + joint.text.replace("TIME", dial.text)
  expect date_with_own_hour((day, hour) => {
    source.replace("DAY", "{day}").replace("HOUR", "{hour}")
  }) == if joint.is_mark and not dial.has_seconds { "a=2" } else { "a=1" }
}

// Whether the date is masked in a page that's written this many minutes after January 9 began.
fn is_build_day(minutes: Int) -> Bool {
  var book = Ledger {}
  _ = build_at(edit book, night(9) - 2h + 1m * minutes, [("a", "Updated January 9, 2027")])
  book.pages[0].blocks[0].stampless is not none
}

test "a date can be a stamp within 14 hours of the file's time, and no further" {
  expect not is_build_day(-14 * 60 - 1) and is_build_day(-14 * 60)
  expect is_build_day(38 * 60 - 1) and not is_build_day(38 * 60)
}

test "a date that only half the pages give isn't taken for the build's" {
  expect dates_after(["March 3, 2026", "June 8, 2026"].map(date => {
    with_text("a b", "<p>Updated {date}") + with_text("c d", "")
  })) == "a=2 b=2 c=1 d=1"
}

test "a clinic's hour isn't learned as a stamp by changing several times in one day" {
  var book = Ledger {}
  for hour in 1..=5 {
    events = build_at(edit book, night(1) + 1h * hour, [("a", "Clinic on January 1 at {hour}:30")])
    expect events == if hour == 1 { [:added("a")] } else { [:changed("a")] }
  }
}

test "a stamp is known in every month, in English and French" {
  months = each(
    "January February March April May June July August September October November December",
    "Jan. Feb. Mar. Apr. May Jun. Jul. Aug. Sept. Oct. Nov. Dec.",
    "janvier février mars avril mai juin juillet août septembre octobre novembre décembre",
    "janv. févr. mars avr. mai juin juil. août sept. oct. nov. déc.",
  )

  var book = Ledger {}
  for at, month in months.words().list() {
    day = Date.of(2027, at + 1, 15) else panic("each month has one")
    _ = build_at(edit book, day.start_of_day(), [("a", "Updated 15 {month} 2027")])
  }

  expect book.entries().is_empty() and dates(book) == "a=14"
}

test "an advisory that's extended each day until noon advances each day" {
  days = ["1", "2", "3", "4", "5"]
  expect date_after(days.map(day => "Boil water until noon on January {day}")) == "a=5"
}

table Limit   | text: Str {
  until       | "until"
  by_then     | "by"
  through     | "through"
  no_later    | "no later than"
  deadline    | "– deadline:"
  deadline_is | "if the deadline is"
  french      | "jusqu’à"
  french_tick | "jusqu'à"
  french_last | "au plus tard"
  french_noun | "– date limite :"
}

table LeadIn | text: Str {
  nothing    | ""
  article    | "the"
  least      | "at least"
  including  | "and including"
  noon       | "noon on"
  midnight   | "midnight,"
  hour       | "5 p.m. EST on"
  clock      | "17:00 on the"
  day_end    | "the end of the day on"
  french     | "17 h le"
}

test "a deadline that follows the build always counts, however it's worded" (
  limit: Limit,
  lead_in: LeadIn,
) {
  date = each("January DAY, 2027", "DAYth of January", "Friday, 2027-01-0DAY", "DAY janvier")
  expect date_after(["1", "2", "3", "4", "5"].map(day => {
    "Boil water {limit.text} {lead_in.text} {date.replace("DAY", day)}"
  })) == "a=5"
}

test "a stamp may have a raised ordinal, a short weekday or an offset after its minutes" {
  (first, second) = each(
    ("Updated January 1<sup>st</sup>, 2027", "Updated January 2<sup>nd</sup>, 2027"),
    ("Mis à jour le ven. 1<sup>er</sup> janv. 2027", "Mis à jour le sam. 2 janv. 2027"),
    ("Generated 2027-01-01T02:03-05:00", "Generated 2027-01-02T02:07-05:00"),
  )

  expect date_after(["42 cases. {first}", "42 cases. {second}"]) == "a=1"
}

// What date libraries and style guides write. Each name in capitals is filled in.
table Style    | text: Str {
  raised       | "Updated MONTH DAY<sup>NTH</sup>, 2027 at 2:MINUTE a.m."
  raised_first | "Updated on the DAY<sup>NTH</sup> of MONTH"
  newspaper    | "Updated WEEKDAY, MONTH DAY"
  hour_first   | "Updated at HOUR a.m. on MONTH DAY"
  french       | "Mis à jour le SEMAINE DAY<sup>PREMIER</sup> MOIS 2027"
  capitals     | "MIS À JOUR LE DAY CAPITALES 2027"
  no_accents   | "Mis a jour le DAY SIMPLE 2027"
  iso_minutes  | "Generated ISOT02:MINUTE-05:00"
  logging      | "Generated ISO 02:MINUTE:07,1MINUTE"
  after_number | "COVID-19 MONTH DAY, 2027 02:MINUTE:07"
}

// From January 28 to February 4.
fn Style.on(self, night_number: Int) -> Text {
  (month, day) = if night_number <= 31 { (0, night_number) } else { (1, night_number - 31) }
  weekday = night_number % 7
  @text
    .replace("WEEKDAY", ["Thurs.", "Fri.", "Sat.", "Sun.", "Mon.", "Tues.", "Wed."][weekday])
    .replace("SEMAINE", ["jeu.", "ven.", "sam.", "dim.", "lun.", "mar.", "mer."][weekday])
    .replace("MONTH", ["January", "February"][month])
    .replace("MOIS", ["janv.", "févr."][month])
    .replace("CAPITALES", ["JANVIER", "FÉVRIER"][month])
    .replace("SIMPLE", ["janvier", "fevrier"][month])
    .replace("NTH", match day {
      1 | 31 => "st"
      2 => "nd"
      3 => "rd"
      else => "th"
    })
    .replace("<sup>PREMIER</sup>", if day == 1 { "<sup>er</sup>" } else { "" })
    .replace("ISO", "2027-0{month + 1}-{day.zero_pad(2)}")
    .replace("DAY", "{day}")
    .replace("HOUR", "{weekday + 1}")
    .replace("MINUTE", "{night_number}")
}

type LateNight = Int where 28 <= it <= 35

test "through a week and into a new month, only the number beside a stamp counts" (
  style: Style,
  changed: LateNight,
) {
  var book = Ledger {}
  for number in 28..=35 {
    cases = if number < changed { 42 } else { 43 }
    _ = build_at(edit book, night(number), [("a", "{style.on(number)}; {cases} cases")])
    expect dates(book) == "a={if number < changed { 28 } else { changed }}"
  }
}

test "a closure that's extended to the build's day advances each day" {
  closure = each("Closed from January 1 to January DAY", "Fermé du 1er au DAY janvier")
  expect date_after(["1", "2", "3", "4", "5", "6", "7"].map(day => closure.replace("DAY", day)))
    == "a=7"
}

table Span    | text: Str {
  to          | "Closed from FIRST to LAST"
  french      | "Fermé du FIRST au LAST"
  hyphen      | "Closed FIRST-LAST"
  wide_hyphen | "Closed FIRST - LAST"
  en_dash     | "Closed (FIRST–LAST)"
  em_dash     | "Updated FIRST — LAST"
  between     | "Closed between FIRST and LAST"
  entre       | "Fermé entre le FIRST et le LAST"
}

// A range's first date and its last, which is the build's DAY.
table Ends     | first: Str             | last: Str {
  english      | "December 28"          | "January DAY"
  with_years   | "Dec. 28, 2026"        | "Jan. DAY, 2027"
  with_commas  | "December 28, 2026,"   | "January DAY, 2027"
  day_first    | "28 December"          | "DAY January 2027"
  with_article | "the 28th of December" | "the DAYth of January"
  weekdays     | "Monday, December 28"  | "Friday, January DAY"
  short_french | "28 déc."              | "DAY janv."
  iso          | "2026-12-28"           | "2027-01-0DAY"
  slashes      | "28/12/2026"           | "0DAY/01/2027"
  with_hours   | "December 28 at 9:00"  | "January DAY at 17:00"
  hours_after  | "28 December 9:00"     | "DAY January 17:00"
  bare         | "1"                    | "DAY January"
  bare_english | "1st"                  | "January DAY"
  bare_raised  | "1<sup>er</sup>"       | "DAY janvier 2027"
  bare_small   | "1ᵉʳ"                  | "DAY janvier"
  bare_weekday | "vendredi 1er"         | "samedi DAY janvier"
}

// The date of a page on which DAY has followed the build from January 1 to January 5.
fn date_if_rolling(line: Str, place: Place) -> Text {
  date_after(["1", "2", "3", "4", "5"].map(day => {
    place.text.replace("LINE", line).replace("DAY", day)
  }))
}

test "the end of a range that follows the build always counts, however it's written" (
  place: Place,
) {
  (span, ends) = (each(Span.all), each(Ends.all))
  line = span.text.replace("FIRST", ends.first).replace("LAST", ends.last)
  if place is :title and ends is :bare_raised { return }  // In a title, <sup> is only text.
  expect date_if_rolling(line, place) == "a=5"
}

test "unless it's given to the second, or marked to be ignored" {
  last = each("2027-01-0DAY 02:00:0DAY", "<b data-lastupdated=ignore>January DAY</b>")
  line = each(Span.all).text.replace("FIRST", "2026-12-28").replace("LAST", last)
  expect date_if_rolling(line, :paragraph) == "a=1"
}

test "a date that only stands near another, or near a number, is still learned" (place: Place) {
  line = each(
    "Clinics on December 28 and January DAY",
    "Opened December 28, open to all on January DAY",
    "Opened December 28 | January DAY",
    "Opened December 28<td>– January DAY",
    "Opened December 28 –<br>January DAY",
    "COVID-19 – DAY January",
    "Cas de COVID-19 au DAY janvier",
    "H5N1 - DAY January",
    "Ward 3 – January DAY",
    "Cas : 42 au DAY janvier",
    "Index 2.5 – DAY January",
    "Wait 2 h 15 – DAY January",
  )

  // A title has no cells or line breaks.
  if place is :title and line.contains("<") { return }
  expect date_if_rolling(line, place) == "a=3"
}

test "an announced time counts when it changes on the day" {
  line = each(
    "Next update: January 1, 2027 at HOUR p.m.",
    "Results will be published on January 1 at HOUR:00",
    "Clinique de jour le 1er janvier à HOUR h",
  )

  var book = Ledger {}
  _ = build_at(edit book, night(1), [("a", line.replace("HOUR", "2"))])
  expect build_at(edit book, night(1) + 1h, [("a", line.replace("HOUR", "6"))]) == [:changed("a")]
}

table Promise | text: Str {
  next        | "Next update:"
  next_is     | "The next update is"
  next_will   | "Our next update will be"
  scheduled   | "NEXT UPDATE scheduled for"
  prochaine   | "Prochaine mise à jour :"
  no_accent   | "Prochaine mise a jour prévue"
  published   | "Results will be published"
  generated   | "Reports will be generated"
  adverb      | "This page will be automatically updated"
  as_of       | "Fees will be updated as of"
  sera        | "La liste sera publiée"
  sera_jour   | "Cette page sera mise à jour"
  seront      | "Les résultats seront publiés"
  seront_jour | "Les données seront mises à jour"
}

// What may come before it in its line, and is a stamp.
table Prior | text: Str {
  nothing   | ""
  english   | "Last updated January NIGHT at 2:1NIGHT a.m. "
  french    | "Mise à jour le NIGHT janvier | "
}

data Promised { prior: Prior, promise: Promise, lead_in: LeadIn, place: Place }

// `time` is what's announced, and NIGHT in it is the build's day.
fn Promised.on(self, number: Int, time: Str) -> Text {
  line = "{@prior.text}{@promise.text} {@lead_in.text} {time}"
  @place.text.replace("LINE", line).replace("NIGHT", "{number}")
}

test "what's announced counts each time that it changes, and a stamp before it never does" (
  promised: Promised,
  changes: [Bool; 5],
) {
  time = each("January DAY, 2027 at DAY p.m.", "DAY janvier à 14 h", "2027-01-0DAY")
  var book = Ledger {}, day = 1
  for at, has_changed in changes {
    if has_changed { day = at + 1 }
    _ = build_at(edit book, night(at + 1), [
      ("a", promised.on(at + 1, time.replace("DAY", "{day}"))),
    ])
    expect dates(book) == "a={day}"
  }
}

test "unless it's given to the second" {
  promised = Promised {
    prior: :english,
    promise: each(Promise.all),
    lead_in: :nothing,
    place: :paragraph,
  }

  expect date_after([1, 2, 3].map(number => promised.on(number, "2027-01-0NIGHT 14:00:0NIGHT")))
    == "a=1"
}

test "a stamp is still one after what's announced, and jour is only a label after à" {
  (start, date) = each(
    ("Next update: Monday. Last updated", "a=1"),
    ("Next update at 6 p.m. Updated", "a=1"),
    ("Masks will be required, as of", "a=1"),
    ("Le masque sera obligatoire. Mis à jour le", "a=1"),
    ("It will be updated daily - updated", "a=1"),
    ("Previous Next Updated", "a=1"),
    ("Mise-à-jour :", "a=1"),
    ("MIS A JOUR LE", "a=1"),
    ("Clinique de jour le", "a=2"),
    ("Menu du jour :", "a=2"),
  )

  expect date_after(["{start} 1 janvier", "{start} 2 janvier"]) == date
}

test "a date that stands still isn't learned from the stamp beside it" {
  days = [(1, 1), (2, 2), (3, 2), (4, 2)]
  expect date_after(days.map(((today, day)) => "Updated Jan {today}. Menu du jour : Jan {day}"))
    == "a=2"
}
