// Finds the ranges of dates and of hours, in English and French.
import ./labels
import ./notation { Match }
import ./tokens { Tokens }

// The positions of a date's first token, and of the one after its last.
pub data Stretch { start: Int, next: Int }

// Whether the date at `at` is joined to the one before it, or to a bare day.
pub fn ends_range(words: Tokens, at: Int, last_date: Stretch?) -> Bool {
  var joint = at - 1
  while words.word(joint) is "the" | "le" { joint -= 1 }
  needs_between = words.word(joint) is "and" | "et"
  if not (needs_between or words.word(joint) is "to" | "au" or is_dash(words.word(joint))) {
    return false
  }

  first = if last_date is some(date) and runs_up_to(words, date, joint) {
    date.start
  } else {
    bare_day_before(words, joint, at) else return false
  }

  not needs_between or follows_between(words, first)
}

// A date's time of day is part of it here. So is the mark that ends "28 déc." or "May 1, 2027,".
fn runs_up_to(words: Tokens, date: Stretch, joint: Int) -> Bool {
  if date.next >= joint { return true }  // After a time, "et" has been taken for its zone.
  at = words.skip(words.skip(date.next, [",", "."]), ["t", "at", "à"])
  if (notation.clock_at(words, at) else notation.whole_hour_at(words, at)) is some(clock) {
    return clock.next >= joint
  }

  last = date.next - 1
  date.next + 1 == joint and match words.word(date.next) {
    "." => notation.month_number(words.word(last)) is not none
    "," => notation.year_at(words, last) is not none
    else => false
  }
}

// Where the "1er" is in "1er au 9 janvier". `end` is where the range's last date starts.
fn bare_day_before(words: Tokens, joint: Int, end: Int) -> Int? {
  at = try [joint - 1, joint - 2, joint - 3].first_where(at => {
    words.number(at, 1, 2) is some(day)
      and 1 <= day <= 31
      and notation.skip_ordinal(words, at + 1) == joint
  })

  // The end of "COVID-19", "2.5" or "2 h 15" is no day.
  if words.is_attached(at) and words.word(at - 1) is not "(" | "[" { return none }
  if notation.clock_at(words, at - 2) is not none { return none }

  // Nor is the number in "Ward 3 – January 9", where a range would have the month first.
  is_plainly_day = at + 1 < joint or words.word(at - 1) is "from" | "du"
  is_day_first = words.number(notation.skip_weekday(words, end), 1, 2) is not none
  if is_plainly_day or is_day_first or not is_dash(words.word(joint)) { at } else { none }
}

fn follows_between(words: Tokens, at: Int) -> Bool {
  var before = at - 1
  while before > at - labels.max_lead_in
      and (labels.leads_to_date(words, before) or notation.is_weekday(words.word(before))) {
    before -= 1
  }

  words.word(before) is "between" | "entre"
}

// Whether the time is the start of a range, as it is before "to 17:00" or "– 5 pm".
pub fn starts_range(words: Tokens, clock: Match) -> Bool {
  at = words.skip(clock.next, ["h", "hrs", "min"])
  is_word = words.word(at) is "to" | "until" | "till" | "through" | "à" | "jusqu" | "jusqu’à"
  if not is_dash(words.word(at)) and not is_word { return false }

  end = words.skip(words.skip(at + 1, ["'"]), ["à"])
  if words.word(end) is "noon" | "midnight" | "close" | "closing" | "midi" | "minuit" {
    return true
  }

  hour = words.number(end, 1, 2) else return false
  if is_word or words.is_attached(end) { return true }

  // A dash between spaces may set off a count instead, as in "– 12 cases" or "– 1,204 cases".
  is_thousands = words.word(end + 1) == "," and words.number(end + 2, 3, 3) is not none
  hour <= 24 and may_follow_hour(words.word(end + 1)) and not is_thousands
}

table may_follow_hour(word: Str) -> Bool {
  "" or ":" or "." or "," or ";" or "(" or ")" or "|" or "·" or "•" => true
  "h" or "heures" or "am" or "pm" or "a" or "p" or "o" or "o’clock" => true
  "daily" or "every" or "on" or "except" or "weekdays" or "weekends" => true
  else => notation.is_weekday(word)
}

fn is_dash(word: Str) -> Bool { word is "-" | "–" | "—" | "‑" | "−" }
