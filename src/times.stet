// Finds the dates and times in a block's text, in English and French. It doesn't judge them.
import time { Date }
import ./tokens { Tokens }

// A day as it's written, which needn't be in the calendar.
pub data Day { year: Int?, month: Int, day: Int }

pub fn Day.is_on(self, date: Date) -> Bool {
  @month == date.month and @day == date.day and (@year is none or @year == Int(date.year))
}

pub fn Day.date(self) -> Date? { Date.of(try @year, @month, @day) }

// What the words just before a time say of it: "generated on" is `built`, "as of" is `updated`, and
// "until" is `deadline`. So is an announced date or the end of a range, unless it's given to the
// second.
pub type Label = unlabeled | built | updated | deadline

pub data Mention {
  start: Size,
  end: Size,
  days: List<Day>,  // two for 01/02/2027, and none for a time of day or a duration alone
  has_clock: Bool,  // a time of day is written out
  has_seconds: Bool,
  label: Label,
}

// A time that was read, and the position of the token after it.
data Match { next: Int, days: List<Day> = [], has_clock: Bool = false, has_seconds: Bool = false }

// The positions of a date's first token, and of the one after its last.
data Stretch { start: Int, next: Int }

pub fn find(text: Str) -> List<Mention> {
  var mentions = List<Mention>()
  if not text.bytes.any(byte => byte.is_digit()) { return mentions }

  words = Tokens.of(text)
  var at = 0, last_date: Stretch? = none
  while at < words.size() {
    var label = label_before(words, at)
    found = time_at(words, at, label) else {
      at += 1
      continue
    }

    Match { next, days, has_clock, has_seconds } = take found
    if not days.is_empty() {
      is_own = is_announced(words, at) or ends_range(words, at, last_date)
      if is_own and not has_seconds { label = :deadline }
      last_date = Stretch { start: at, next }
    }

    mentions.push(Mention {
      start: words.start(at),
      end: words.end(next - 1),
      days,
      has_clock,
      has_seconds,
      label,
    })

    at = next
  }

  mentions
}

// Where the last word of the label is, for a time that starts at `at`.
fn label_end(words: Tokens, at: Int) -> Int {
  var before = at - 1
  while before > at - 4 and is_filler(words.word(before)) { before -= 1 }
  before
}

fn label_before(words: Tokens, at: Int) -> Label {
  before = label_end(words, at)
  if words.word(before) == "of" and words.word(before - 1) == "as" { return :updated }
  label = label_at(words, before)
  if label is :unlabeled and is_deadline(words, at) { :deadline } else { label }
}

fn label_at(words: Tokens, at: Int) -> Label {
  if a_jour_start(words, at) is not none { :updated } else { label_of(words.word(at)) }
}

// Where "à jour" or "mise à jour" starts, if the word at `at` ends one.
fn a_jour_start(words: Tokens, at: Int) -> Int? {
  if words.word(at) != "jour" { return none }
  start = word_before(words, at)
  if words.word(start) is not "à" | "a" { return none }
  verb = word_before(words, start)
  if words.word(verb) is "mis" | "mise" | "mises" { verb } else { start }
}

fn word_before(words: Tokens, at: Int) -> Int {
  if words.word(at - 1) == "-" { at - 2 } else { at - 1 }
}

const max_lead_in = 10

// A deadline's label may be some way off, as in "until 5 p.m. on the 9th of January".
fn is_deadline(words: Tokens, at: Int) -> Bool {
  var before = at - 1
  while before > at - max_lead_in and leads_to_date(words, before) { before -= 1 }
  label_of(words.word(before)) is :deadline
    or (words.word(before - 1), words.word(before)) is ("later", "than") | ("plus", "tard")
}

// Whether the date at `at` says when something will happen, as after "next update is" or "will be
// published at noon on".
fn is_announced(words: Tokens, at: Int) -> Bool {
  var end = at - 1
  while end > at - 2 * max_lead_in and (leads_to_date(words, end) or is_forecast(words.word(end))) {
    end -= 1
  }

  if (words.word(end - 1), words.word(end)) is ("next", "update") { return true }
  if a_jour_start(words, end) is some(start) and words.word(start - 1) == "prochaine" {
    return true
  }

  is_as_of = (words.word(end), words.word(end + 1)) is ("as", "of")
  if is_as_of {
    follows_will_be(words, end) or is_promised(words, end - 1)
  } else {
    is_promised(words, end)
  }
}

table is_forecast(word: Str) -> Bool {
  "will" or "be" or "expected" or "planned" or "scheduled" or "for" => true
  "sera" or "aura" or "lieu" or "prévue" or "pour" => true
  else => false
}

// Whether the word at `at` ends a label that follows "will be". After "seront" it's in the plural.
fn is_promised(words: Tokens, at: Int) -> Bool {
  if a_jour_start(words, at) is some(start) { return follows_will_be(words, start) }
  label_of(words.word(at).trim_suffix("s")) is :built | :updated and follows_will_be(words, at)
}

// An adverb may come between.
fn follows_will_be(words: Tokens, at: Int) -> Bool {
  word = words.word(at - 1)
  is_adverb = word is "next" | "last" | "again" or word.ends_with("ly") or word.ends_with("ment")
  verb = if is_adverb { at - 2 } else { at - 1 }
  (words.word(verb - 1), words.word(verb)) is ("will", "be") | (_, "sera" | "seront")
}

fn leads_to_date(words: Tokens, at: Int) -> Bool {
  word = words.word(at)
  is_filler(word) or is_lead_in(word) or zone_names.has(word) or words.number(at, 1, 2) is not none
}

table is_lead_in(word: Str) -> Bool {
  "is" or "least" or "and" or "including" or "end" or "of" or "day" => true
  "noon" or "midnight" or "midi" or "minuit" => true
  "am" or "pm" or "a" or "p" or "m" or "h" or "." or "," or "-" or "–" => true
  else                                       => false
}

// Whether the date at `at` is joined to the one before it, or to a bare day.
fn ends_range(words: Tokens, at: Int, last_date: Stretch?) -> Bool {
  var joint = at - 1
  while words.word(joint) is "the" | "le" { joint -= 1 }
  needs_between = words.word(joint) is "and" | "et"
  if not (needs_between or words.word(joint) is "to" | "au" or is_dash(words.word(joint))) {
    return false
  }

  first = if last_date is some(date) and runs_up_to(words, date, joint) {
    date.start
  } else {
    bare_day_before(words, joint, at) else return false
  }

  not needs_between or follows_between(words, first)
}

// A date's time of day is part of it here. So is the mark that ends "28 déc." or "May 1, 2027,".
fn runs_up_to(words: Tokens, date: Stretch, joint: Int) -> Bool {
  if date.next >= joint { return true }  // After a time, "et" has been taken for its zone.
  at = words.skip(words.skip(date.next, [",", "."]), ["t", "at", "à"])
  if (clock_at(words, at) else whole_hour_at(words, at)) is some(clock) {
    return clock.next >= joint
  }

  last = date.next - 1
  date.next + 1 == joint and match words.word(date.next) {
    "." => month_number(words.word(last)) is not none
    "," => year_at(words, last) is not none
    else => false
  }
}

// Where the "1er" is in "1er au 9 janvier". `end` is where the range's last date starts.
fn bare_day_before(words: Tokens, joint: Int, end: Int) -> Int? {
  at = try [joint - 1, joint - 2, joint - 3].first_where(at => {
    words.number(at, 1, 2) is some(day) and 1 <= day <= 31 and skip_ordinal(words, at + 1) == joint
  })

  // The end of "COVID-19", "2.5" or "2 h 15" is no day.
  if words.is_attached(at) and words.word(at - 1) is not "(" | "[" { return none }
  if clock_at(words, at - 2) is not none { return none }

  // Nor is the number in "Ward 3 – January 9", where a range would have the month first.
  is_plainly_day = at + 1 < joint or words.word(at - 1) is "from" | "du"
  is_day_first = words.number(skip_weekday(words, end), 1, 2) is not none
  if is_plainly_day or is_day_first or not is_dash(words.word(joint)) { at } else { none }
}

fn follows_between(words: Tokens, at: Int) -> Bool {
  var before = at - 1
  while before > at - max_lead_in
      and (leads_to_date(words, before) or is_weekday(words.word(before))) {
    before -= 1
  }

  words.word(before) is "between" | "entre"
}

fn is_dash(word: Str) -> Bool { word is "-" | "–" | "—" | "‑" | "−" }

// Such a date is often followed by the figure that it dates.
fn follows_as_of(words: Tokens, at: Int) -> Bool {
  any before in label_end(words, at)..at {
    (words.word(before - 1), words.word(before)) is ("as", "of" | "at") | ("date", "du") | (_, "au")
  }
}

table is_filler(word: Str) -> Bool {
  ":" or "(" or "on" or "at" or "the" or "date" or "time" or "le" or "à" or "au" or "'" => true
  else => false
}

table label_of(word: Str) -> Label {
  "generated" or "regenerated" or "built" or "rebuilt" or "build" or "rendered" => :built
  "compiled" or "exported" or "deployed" or "timestamp" or "généré" or "générée" => :built
  "updated" or "update" or "modified" or "published" or "refreshed" or "printed" => :updated
  "modifié" or "modifiée" or "modification" or "publié" or "publiée" => :updated
  "until" or "till" or "through" or "before" or "by" or "due" or "expires" => :deadline
  "deadline" or "expiry" or "thru" => :deadline
  "jusqu" or "jusqu’au" or "jusqu’à" or "avant" or "limite" or "échéance" => :deadline
  else                             => :unlabeled
}

fn time_at(words: Tokens, at: Int, label: Label) -> Match? {
  if date_at(words, at) is some(date) {
    return with_time_of_day(words, date, follows_as_of(words, at))
      else if label is :built { with_duration(words, date) } else { date }
  }

  if clock_at(words, at) is some(clock) {
    date = date_after_clock(words, clock) else return clock
    return with_duration(words, Match { ..clock, next: date.next, days: date.days })
  }

  // Without a label, as in "Open 9 am to 5 pm, January 9", the hour is the page's own.
  if label is :built | :updated and whole_hour_at(words, at) is some(hour) {
    if date_after_clock(words, hour) is some(date) { return Match { ..date, has_clock: true } }
  }

  if label is :built { duration_at(words, at) } else { none }
}

fn date_after_clock(words: Tokens, clock: Match) -> Match? {
  date_at(words, words.skip(clock.next, [",", "on", "le"]))
}

// Is none unless the date's own time of day follows it.
fn with_time_of_day(words: Tokens, date: Match, is_as_of: Bool) -> Match? {
  mark_at = words.skip(date.next, [","])
  after_mark = words.skip(mark_at, ["|", "–", "—", "·", "•", "/", "("])
  at = words.skip(after_mark, ["t", "at", "à", "-", "@"])
  clock = try (clock_at(words, at) else whole_hour_at(words, at))
  if starts_range(words, clock) { return none }
  if after_mark == mark_at {
    return with_duration(words, with_late_year(words, date, clock))
  }

  // A mark may just as well set off a figure, or another date's time.
  if is_as_of and not clock.has_seconds { return none }
  if date.has_seconds or date_after_clock(words, clock) is not none { return none }

  next = if words.word(mark_at) == "(" { words.skip(clock.next, [")"]) } else { clock.next }
  with_duration(words, Match { ..clock, next, days: date.days })
}

// The command date(1) puts the year last.
fn with_late_year(words: Tokens, date: Match, clock: Match) -> Match {
  if date.days.all(day => day.year is none) and year_at(words, clock.next) is some(year) {
    return Match { ..clock, next: clock.next + 1, days: date.days.map(day => Day { ..day, year }) }
  }

  Match { ..clock, days: date.days }
}

// Whether the time is the start of a range, as it is before "to 17:00" or "– 5 pm".
fn starts_range(words: Tokens, clock: Match) -> Bool {
  at = words.skip(clock.next, ["h", "hrs", "min"])
  is_word = words.word(at) is "to" | "until" | "till" | "through" | "à" | "jusqu" | "jusqu’à"
  if not is_dash(words.word(at)) and not is_word { return false }

  end = words.skip(words.skip(at + 1, ["'"]), ["à"])
  if words.word(end) is "noon" | "midnight" | "close" | "closing" | "midi" | "minuit" {
    return true
  }

  hour = words.number(end, 1, 2) else return false
  if is_word or words.is_attached(end) { return true }

  // A dash between spaces may set off a count instead, as in "– 12 cases" or "– 1,204 cases".
  is_thousands = words.word(end + 1) == "," and words.number(end + 2, 3, 3) is not none
  hour <= 24 and may_follow_hour(words.word(end + 1)) and not is_thousands
}

table may_follow_hour(word: Str) -> Bool {
  "" or ":" or "." or "," or ";" or "(" or ")" or "|" or "·" or "•" => true
  "h" or "heures" or "am" or "pm" or "a" or "p" or "o" or "o’clock" => true
  "daily" or "every" or "on" or "except" or "weekdays" or "weekends" => true
  else => is_weekday(word)
}

fn with_duration(words: Tokens, found: Match) -> Match {
  Match { ..found, next: duration_at(words, found.next)?.next else found.next }
}

// "in 0.042 s"
fn duration_at(words: Tokens, at: Int) -> Match? {
  if words.word(at) is not "in" | "en" or words.number(at + 1, 1, 9) is none { return none }
  unit = skip_fraction(words, at + 2)
  is_short = words.word(unit) is "ms" | "s" | "sec" | "seconds" | "milliseconds" | "secondes"
  if is_short { Match { next: unit + 1 } } else { none }
}

fn skip_fraction(words: Tokens, at: Int) -> Int {
  is_fraction = words.word(at) == "." and words.number(at + 1, 1, 9) is not none
  if is_fraction and words.end(at) == words.start(at + 1) { at + 2 } else { at }
}

// "2:03", "2 h 03 min 11 s", "2:03 p.m. EST" or "02:03:11.5-05:00"
fn clock_at(words: Tokens, at: Int) -> Match? {
  if (try words.number(at, 1, 2)) > 23 or words.word(at + 1) is not ":" | "h" { return none }
  if (try words.number(at + 2, 2, 2)) > 59 { return none }

  after_seconds = skip_seconds(words, at + 3)
  has_seconds = after_seconds > at + 3
  next = words.skip(skip_am_or_pm(words, after_seconds), zone_names)
  is_iso = words.word(at - 1) == "t" and words.is_attached(at)
  has_sign = words.word(next) == "+" or (words.word(next) == "-" and (has_seconds or is_iso))
  Match {
    next: if has_sign { skip_offset(words, next) } else { next },
    has_clock: true,
    has_seconds,
  }
}

// "2 a.m." or "à 2 h". Without its "à", "2 h" is as likely to be a wait.
fn whole_hour_at(words: Tokens, at: Int) -> Match? {
  if (try words.number(at, 1, 2)) > 23 { return none }
  is_french = words.word(at - 1) == "à" and words.word(at + 1) == "h"
  next = if is_french { at + 2 } else { skip_am_or_pm(words, at + 1) }
  if next > at + 1 {
    Match { next: words.skip(next, zone_names), has_clock: true }
  } else {
    none
  }
}

fn skip_seconds(words: Tokens, at: Int) -> Int {
  if words.number(at + 1, 2, 2) is none { return at }
  if words.word(at) == ":" {
    // Python's logs put a comma before the milliseconds.
    has_comma = words.word(at + 2) == "," and words.is_attached(at + 3)
    if has_comma and words.number(at + 3, 3, 3) is not none { return at + 4 }
    return skip_fraction(words, at + 2)
  }

  if words.word(at) == "min" and words.word(at + 2) == "s" { at + 3 } else { at }
}

fn skip_am_or_pm(words: Tokens, at: Int) -> Int {
  is_dotted =
    words.word(at) is "a" | "p" and words.word(at + 1) == "." and words.word(at + 2) == "m"
  if is_dotted { words.skip(at + 3, ["."]) } else { words.skip(at, ["am", "pm"]) }
}

// "+0000" or "-05:00" is a time zone's, but "- 1500 doses" and "-17:00" aren't.
fn skip_offset(words: Tokens, sign_at: Int) -> Int {
  at = sign_at + 1
  if not words.is_attached(at) { return sign_at }
  if words.number(at, 4, 4) is some(offset) and offset <= 1400 { return at + 1 }
  is_offset = words.number(at, 2, 2) is some(hours)
    and hours <= 14
    and words.word(at + 1) == ":"
    and words.word(at + 2) is "00" | "30" | "45"
    and words.word(at + 3) != ":"
  if is_offset { at + 3 } else { sign_at }
}

const zone_names: [Str] = [
  "z", "utc", "gmt", "bst", "cet", "cest", "nst", "ndt", "ast", "adt", "est", "edt", "et", "cst",
  "cdt", "mst", "mdt", "pst", "pdt", "pt", "hne", "hae",
]

fn date_at(words: Tokens, at: Int) -> Match? {
  start = skip_weekday(words, at)
  numeric_date_at(words, start)
    else month_first_at(words, start)
    else day_first_at(words, start)
    else packed_date_at(words, start)
}

fn skip_weekday(words: Tokens, at: Int) -> Int {
  has_weekday = is_weekday(words.word(at)) or is_short_mardi(words, at)
  if has_weekday { words.skip(words.skip(at + 1, ["."]), [","]) } else { at }
}

// "mar. 5 janv.", and not the English "Mar. 5"
fn is_short_mardi(words: Tokens, at: Int) -> Bool {
  if words.word(at) != "mar" or words.word(at + 1) != "." { return false }
  month = words.word(skip_ordinal(words, at + 3))
  words.number(at + 2, 1, 2) is not none and month != "may" and month_number(month) is not none
}

// "2027-01-09", "09/01/2027" or "1/9/27"
fn numeric_date_at(words: Tokens, at: Int) -> Match? {
  if words.word(at + 1) is not "-" | "/" | "." or words.word(at + 3) != words.word(at + 1) {
    return none
  }

  middle = try words.number(at + 2, 1, 2)
  if words.number(at, 4, 4) is some(year) {
    return Match {
      next: at + 5,
      days: [Day { year, month: middle, day: try words.number(at + 4, 1, 2) }],
    }
  }

  first = try words.number(at, 1, 2)
  year = words.number(at + 4, 4, 4) else (2000 + try words.number(at + 4, 2, 2))
  Match {
    next: at + 5,
    days: [Day { year, month: middle, day: first }, Day { year, month: first, day: middle }],
  }
}

// "January 9th, 2027" or "Jan. 9"
fn month_first_at(words: Tokens, at: Int) -> Match? {
  month = try month_number(words.word(at))
  day_at = words.skip(at + 1, ["."])
  day = try words.number(day_at, 1, 2)
  with_year(words, skip_ordinal(words, day_at + 1), month, day)
}

// "9 January 2027", "09-Jan-2027" or "1er janvier"
fn day_first_at(words: Tokens, at: Int) -> Match? {
  day = try words.number(at, 1, 2)
  month_at = words.skip(skip_ordinal(words, at + 1), ["of", "-"])

  // In "COVID-19 March 3, 2027", the month has its own day.
  if month_first_at(words, month_at) is some(date) and date.days[0].year is not none { return none }
  with_year(words, month_at + 1, try month_number(words.word(month_at)), day)
}

// An ending that's raised is read with a ^ before it.
fn skip_ordinal(words: Tokens, at: Int) -> Int {
  ending = words.skip(at, ["^"])
  if words.word(ending) is "st" | "nd" | "rd" | "th" | "er" | "ᵉʳ" { ending + 1 } else { at }
}

fn with_year(words: Tokens, at: Int, month: Int, day: Int) -> Match {
  after_mark = words.skip(at, [",", "-", "."])
  year = year_at(words, after_mark)
  Match { next: if year is none { at } else { after_mark + 1 }, days: [Day { year, month, day }] }
}

// Only a number that could be a year is taken for one, since a count may follow a date.
fn year_at(words: Tokens, at: Int) -> Int? {
  year = try words.number(at, 4, 4)
  if 1900 <= year <= 2199 { year } else { none }
}

// "20270109", "20270109T020311Z", "20270109020311", or seconds or milliseconds since 1970
fn packed_date_at(words: Tokens, at: Int) -> Match? {
  number = try words.number(at, 8, 14)
  match words.word(at).size {
    8 if words.word(at + 1) is "t" | "-" and words.number(at + 2, 6, 6) is not none => Match {
      next: words.skip(at + 3, ["z"]),
      days: [unpack(number)],
      has_seconds: true,
    }
    8 => Match { next: at + 1, days: [unpack(number)] }
    10 => Match { next: at + 1, days: [day_of(Moment.from_seconds(number))] }
    13 => Match { next: at + 1, days: [day_of(Moment.from_ms(number))] }
    14 => Match { next: at + 1, days: [unpack(number / 1_000_000)], has_seconds: true }
    else => none
  }
}

fn unpack(number: Int) -> Day {
  Day { year: number / 10_000, month: number / 100 % 100, day: number % 100 }
}

fn day_of(moment: Moment) -> Day {
  date = time.date(moment)
  Day { year: date.year, month: date.month, day: date.day }
}

table month_number(word: Str) -> Int? {
  "january" or "jan" or "janvier" or "janv" => 1
  "february" or "feb" or "février" or "févr" or "fevrier" or "fevr" => 2
  "march" or "mar" or "mars"                => 3
  "april" or "apr" or "avril" or "avr"      => 4
  "may" or "mai"                            => 5
  "june" or "jun" or "juin"                 => 6
  "july" or "jul" or "juillet" or "juil"    => 7
  "august" or "aug" or "août" or "aout"     => 8
  "september" or "sep" or "sept" or "septembre" => 9
  "october" or "oct" or "octobre"           => 10
  "november" or "nov" or "novembre"         => 11
  "december" or "dec" or "décembre" or "decembre" or "déc" => 12
  else                                      => none
}

table is_weekday(word: Str) -> Bool {
  "monday" or "tuesday" or "wednesday" or "thursday" or "friday" or "saturday" or "sunday" => true
  "mon" or "tue" or "wed" or "thu" or "fri" or "sat" or "sun" => true
  "tues" or "thur" or "thurs" or "lun" or "mer" or "jeu" or "ven" or "sam" or "dim" => true
  "lundi" or "mardi" or "mercredi" or "jeudi" or "vendredi" or "samedi" or "dimanche" => true
  else => false
}
