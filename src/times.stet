// Finds each mention of a time in a block's text: a date, with any time of day and duration that
// belong to it, and what the words around it say. stamps.stet decides which are the build's.
import ./labels { Label }
import ./notation { Day, Match }
import ./ranges { Stretch }
import ./tokens { Tokens }

// What the sentence does with a date, whatever its label. In "next update: January 9", the label is
// `updated`, and yet the date is only announced.
pub type Role = plain | announced | range_end

pub data Mention {
  start: Size,
  end: Size,
  days: List<Day>,  // two for 01/02/2027, and none for a time of day or a duration alone
  has_clock: Bool,  // a time of day is written out
  has_seconds: Bool,
  label: Label,
  role: Role,
}

pub fn find(text: Str) -> List<Mention> {
  var mentions = List<Mention>()
  if not text.bytes.any(byte => byte.is_digit()) { return mentions }

  words = Tokens.of(text)
  var at = 0, last_date: Stretch? = none
  while at < words.size() {
    label = labels.label_before(words, at)
    found = time_at(words, at, label) else {
      at += 1
      continue
    }

    Match { next, days, has_clock, has_seconds } = take found
    role: Role = if days.is_empty() { :plain } else { role_of(words, at, last_date) }
    if not days.is_empty() { last_date = Stretch { start: at, next } }

    mentions.push(Mention {
      start: words.start(at),
      end: words.end(next - 1),
      days,
      has_clock,
      has_seconds,
      label,
      role,
    })

    at = next
  }

  mentions
}

fn role_of(words: Tokens, at: Int, last_date: Stretch?) -> Role {
  if labels.is_announced(words, at) { return :announced }
  if ranges.ends_range(words, at, last_date) { :range_end } else { :plain }
}

fn time_at(words: Tokens, at: Int, label: Label) -> Match? {
  if notation.date_at(words, at) is some(date) {
    return with_time_of_day(words, date, labels.follows_as_of(words, at))
      else if label is :built { with_duration(words, date) } else { date }
  }

  if notation.clock_at(words, at) is some(clock) {
    date = date_after_clock(words, clock) else return clock
    return with_duration(words, Match { ..clock, next: date.next, days: date.days })
  }

  // Without a label, as in "Open 9 am to 5 pm, January 9", the hour is the page's own.
  if label is :built | :updated and notation.whole_hour_at(words, at) is some(hour) {
    if date_after_clock(words, hour) is some(date) { return Match { ..date, has_clock: true } }
  }

  if label is :built { notation.duration_at(words, at) } else { none }
}

fn date_after_clock(words: Tokens, clock: Match) -> Match? {
  notation.date_at(words, words.skip(clock.next, [",", "on", "le"]))
}

// Is none unless the date's own time of day follows it.
fn with_time_of_day(words: Tokens, date: Match, is_as_of: Bool) -> Match? {
  mark_at = words.skip(date.next, [","])
  after_mark = words.skip(mark_at, ["|", "–", "—", "·", "•", "/", "("])
  at = words.skip(after_mark, ["t", "at", "à", "-", "@"])
  clock = try (notation.clock_at(words, at) else notation.whole_hour_at(words, at))
  if ranges.starts_range(words, clock) { return none }
  if after_mark == mark_at {
    return with_duration(words, with_late_year(words, date, clock))
  }

  // A mark may just as well set off a figure, or another date's time.
  if is_as_of and not clock.has_seconds { return none }
  if date.has_seconds or date_after_clock(words, clock) is not none { return none }

  next = if words.word(mark_at) == "(" { words.skip(clock.next, [")"]) } else { clock.next }
  with_duration(words, Match { ..clock, next, days: date.days })
}

// The command date(1) puts the year last.
fn with_late_year(words: Tokens, date: Match, clock: Match) -> Match {
  if date.days.all(day => day.year is none) and notation.year_at(words, clock.next) is some(year) {
    return Match { ..clock, next: clock.next + 1, days: date.days.map(day => Day { ..day, year }) }
  }

  Match { ..clock, days: date.days }
}

fn with_duration(words: Tokens, found: Match) -> Match {
  Match { ..found, next: notation.duration_at(words, found.next)?.next else found.next }
}
