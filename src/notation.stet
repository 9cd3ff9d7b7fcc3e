// Reads one date, time of day or duration, in the ways that English and French write them. What
// it means is left to other modules.
import time { Date }
import ./tokens { Tokens }

// A day as it's written, which needn't be in the calendar.
pub data Day { year: Int?, month: Int, day: Int }

pub fn Day.is_on(self, date: Date) -> Bool {
  @month == date.month and @day == date.day and (@year is none or @year == Int(date.year))
}

pub fn Day.date(self) -> Date? { Date.of(try @year, @month, @day) }

// A time that was read, and the position of the token after it.
pub data Match {
  next: Int,
  days: List<Day> = [],
  has_clock: Bool = false,
  has_seconds: Bool = false,
}

pub fn date_at(words: Tokens, at: Int) -> Match? {
  start = skip_weekday(words, at)
  numeric_date_at(words, start)
    else month_first_at(words, start)
    else day_first_at(words, start)
    else packed_date_at(words, start)
}

pub fn skip_weekday(words: Tokens, at: Int) -> Int {
  has_weekday = is_weekday(words.word(at)) or is_short_mardi(words, at)
  if has_weekday { words.skip(words.skip(at + 1, ["."]), [","]) } else { at }
}

// "mar. 5 janv.", and not the English "Mar. 5"
fn is_short_mardi(words: Tokens, at: Int) -> Bool {
  if words.word(at) != "mar" or words.word(at + 1) != "." { return false }
  month = words.word(skip_ordinal(words, at + 3))
  words.number(at + 2, 1, 2) is not none and month != "may" and month_number(month) is not none
}

// "2027-01-09", "09/01/2027" or "1/9/27"
fn numeric_date_at(words: Tokens, at: Int) -> Match? {
  if words.word(at + 1) is not "-" | "/" | "." or words.word(at + 3) != words.word(at + 1) {
    return none
  }

  middle = try words.number(at + 2, 1, 2)
  if words.number(at, 4, 4) is some(year) {
    return Match {
      next: at + 5,
      days: [Day { year, month: middle, day: try words.number(at + 4, 1, 2) }],
    }
  }

  first = try words.number(at, 1, 2)
  year = words.number(at + 4, 4, 4) else (2000 + try words.number(at + 4, 2, 2))
  Match {
    next: at + 5,
    days: [Day { year, month: middle, day: first }, Day { year, month: first, day: middle }],
  }
}

// "January 9th, 2027" or "Jan. 9"
fn month_first_at(words: Tokens, at: Int) -> Match? {
  month = try month_number(words.word(at))
  day_at = words.skip(at + 1, ["."])
  day = try words.number(day_at, 1, 2)
  with_year(words, skip_ordinal(words, day_at + 1), month, day)
}

// "9 January 2027", "09-Jan-2027" or "1er janvier"
fn day_first_at(words: Tokens, at: Int) -> Match? {
  day = try words.number(at, 1, 2)
  month_at = words.skip(skip_ordinal(words, at + 1), ["of", "-"])

  // In "COVID-19 March 3, 2027", the month has its own day.
  if month_first_at(words, month_at) is some(date) and date.days[0].year is not none { return none }
  with_year(words, month_at + 1, try month_number(words.word(month_at)), day)
}

// An ending that's raised is read with a ^ before it.
pub fn skip_ordinal(words: Tokens, at: Int) -> Int {
  ending = words.skip(at, ["^"])
  if words.word(ending) is "st" | "nd" | "rd" | "th" | "er" | "ᵉʳ" { ending + 1 } else { at }
}

fn with_year(words: Tokens, at: Int, month: Int, day: Int) -> Match {
  after_mark = words.skip(at, [",", "-", "."])
  year = year_at(words, after_mark)
  Match { next: if year is none { at } else { after_mark + 1 }, days: [Day { year, month, day }] }
}

// Only a number that could be a year is taken for one, since a count may follow a date.
pub fn year_at(words: Tokens, at: Int) -> Int? {
  year = try words.number(at, 4, 4)
  if 1900 <= year <= 2199 { year } else { none }
}

// "20270109", "20270109T020311Z", "20270109020311", or seconds or milliseconds since 1970
fn packed_date_at(words: Tokens, at: Int) -> Match? {
  number = try words.number(at, 8, 14)
  match words.word(at).size {
    8 if words.word(at + 1) is "t" | "-" and words.number(at + 2, 6, 6) is not none => Match {
      next: words.skip(at + 3, ["z"]),
      days: [unpack(number)],
      has_seconds: true,
    }
    8 => Match { next: at + 1, days: [unpack(number)] }
    10 => Match { next: at + 1, days: [day_of(Moment.from_seconds(number))] }
    13 => Match { next: at + 1, days: [day_of(Moment.from_ms(number))] }
    14 => Match { next: at + 1, days: [unpack(number / 1_000_000)], has_seconds: true }
    else => none
  }
}

fn unpack(number: Int) -> Day {
  Day { year: number / 10_000, month: number / 100 % 100, day: number % 100 }
}

fn day_of(moment: Moment) -> Day {
  date = time.date(moment)
  Day { year: date.year, month: date.month, day: date.day }
}

// "2:03", "2 h 03 min 11 s", "2:03 p.m. EST" or "02:03:11.5-05:00"
pub fn clock_at(words: Tokens, at: Int) -> Match? {
  if (try words.number(at, 1, 2)) > 23 or words.word(at + 1) is not ":" | "h" { return none }
  if (try words.number(at + 2, 2, 2)) > 59 { return none }

  after_seconds = skip_seconds(words, at + 3)
  has_seconds = after_seconds > at + 3
  next = words.skip(skip_am_or_pm(words, after_seconds), zone_names)
  is_iso = words.word(at - 1) == "t" and words.is_attached(at)
  has_sign = words.word(next) == "+" or (words.word(next) == "-" and (has_seconds or is_iso))
  Match {
    next: if has_sign { skip_offset(words, next) } else { next },
    has_clock: true,
    has_seconds,
  }
}

// "2 a.m." or "à 2 h". Without its "à", "2 h" is as likely to be a wait.
pub fn whole_hour_at(words: Tokens, at: Int) -> Match? {
  if (try words.number(at, 1, 2)) > 23 { return none }
  is_french = words.word(at - 1) == "à" and words.word(at + 1) == "h"
  next = if is_french { at + 2 } else { skip_am_or_pm(words, at + 1) }
  if next > at + 1 {
    Match { next: words.skip(next, zone_names), has_clock: true }
  } else {
    none
  }
}

fn skip_seconds(words: Tokens, at: Int) -> Int {
  if words.number(at + 1, 2, 2) is none { return at }
  if words.word(at) == ":" {
    // Python's logs put a comma before the milliseconds.
    has_comma = words.word(at + 2) == "," and words.is_attached(at + 3)
    if has_comma and words.number(at + 3, 3, 3) is not none { return at + 4 }
    return skip_fraction(words, at + 2)
  }

  if words.word(at) == "min" and words.word(at + 2) == "s" { at + 3 } else { at }
}

fn skip_am_or_pm(words: Tokens, at: Int) -> Int {
  is_dotted =
    words.word(at) is "a" | "p" and words.word(at + 1) == "." and words.word(at + 2) == "m"
  if is_dotted { words.skip(at + 3, ["."]) } else { words.skip(at, ["am", "pm"]) }
}

// "+0000" or "-05:00" is a time zone's, but "- 1500 doses" and "-17:00" aren't.
fn skip_offset(words: Tokens, sign_at: Int) -> Int {
  at = sign_at + 1
  if not words.is_attached(at) { return sign_at }
  if words.number(at, 4, 4) is some(offset) and offset <= 1400 { return at + 1 }
  is_offset = words.number(at, 2, 2) is some(hours)
    and hours <= 14
    and words.word(at + 1) == ":"
    and words.word(at + 2) is "00" | "30" | "45"
    and words.word(at + 3) != ":"
  if is_offset { at + 3 } else { sign_at }
}

// "in 0.042 s"
pub fn duration_at(words: Tokens, at: Int) -> Match? {
  if words.word(at) is not "in" | "en" or words.number(at + 1, 1, 9) is none { return none }
  unit = skip_fraction(words, at + 2)
  is_short = words.word(unit) is "ms" | "s" | "sec" | "seconds" | "milliseconds" | "secondes"
  if is_short { Match { next: unit + 1 } } else { none }
}

fn skip_fraction(words: Tokens, at: Int) -> Int {
  is_fraction = words.word(at) == "." and words.number(at + 1, 1, 9) is not none
  if is_fraction and words.end(at) == words.start(at + 1) { at + 2 } else { at }
}

pub const zone_names: [Str] = [
  "z", "utc", "gmt", "bst", "cet", "cest", "nst", "ndt", "ast", "adt", "est", "edt", "et", "cst",
  "cdt", "mst", "mdt", "pst", "pdt", "pt", "hne", "hae",
]

pub table month_number(word: Str) -> Int? {
  "january" or "jan" or "janvier" or "janv" => 1
  "february" or "feb" or "février" or "févr" or "fevrier" or "fevr" => 2
  "march" or "mar" or "mars"                => 3
  "april" or "apr" or "avril" or "avr"      => 4
  "may" or "mai"                            => 5
  "june" or "jun" or "juin"                 => 6
  "july" or "jul" or "juillet" or "juil"    => 7
  "august" or "aug" or "août" or "aout"     => 8
  "september" or "sep" or "sept" or "septembre" => 9
  "october" or "oct" or "octobre"           => 10
  "november" or "nov" or "novembre"         => 11
  "december" or "dec" or "décembre" or "decembre" or "déc" => 12
  else                                      => none
}

pub table is_weekday(word: Str) -> Bool {
  "monday" or "tuesday" or "wednesday" or "thursday" or "friday" or "saturday" or "sunday" => true
  "mon" or "tue" or "wed" or "thu" or "fri" or "sat" or "sun" => true
  "tues" or "thur" or "thurs" or "lun" or "mer" or "jeu" or "ven" or "sam" or "dim" => true
  "lundi" or "mardi" or "mercredi" or "jeudi" or "vendredi" or "samedi" or "dimanche" => true
  else => false
}
