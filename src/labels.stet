// What the words before a date or a time say of it, in English and French.
import ./notation
import ./tokens { Tokens }

// What the words just before a time say of it: "generated on" is `built`, "as of" is `updated`, and
// "until" is `deadline`.
pub type Label = unlabeled | built | updated | deadline

pub fn label_before(words: Tokens, at: Int) -> Label {
  before = label_end(words, at)
  if words.word(before) == "of" and words.word(before - 1) == "as" { return :updated }
  label = label_at(words, before)
  if label is :unlabeled and is_deadline(words, at) { :deadline } else { label }
}

// Where the last word of the label is, for a time that starts at `at`.
fn label_end(words: Tokens, at: Int) -> Int {
  var before = at - 1
  while before > at - 4 and is_filler(words.word(before)) { before -= 1 }
  before
}

fn label_at(words: Tokens, at: Int) -> Label {
  if a_jour_start(words, at) is not none { :updated } else { label_of(words.word(at)) }
}

// Where "à jour" or "mise à jour" starts, if the word at `at` ends one.
fn a_jour_start(words: Tokens, at: Int) -> Int? {
  if words.word(at) != "jour" { return none }
  start = word_before(words, at)
  if words.word(start) is not "à" | "a" { return none }
  verb = word_before(words, start)
  if words.word(verb) is "mis" | "mise" | "mises" { verb } else { start }
}

fn word_before(words: Tokens, at: Int) -> Int {
  if words.word(at - 1) == "-" { at - 2 } else { at - 1 }
}

pub const max_lead_in = 10

// A deadline's label may be some way off, as in "until 5 p.m. on the 9th of January".
fn is_deadline(words: Tokens, at: Int) -> Bool {
  var before = at - 1
  while before > at - max_lead_in and leads_to_date(words, before) { before -= 1 }
  label_of(words.word(before)) is :deadline
    or (words.word(before - 1), words.word(before)) is ("later", "than") | ("plus", "tard")
}

// Whether the date at `at` says when something will happen, as after "next update is" or "will be
// published at noon on".
pub fn is_announced(words: Tokens, at: Int) -> Bool {
  var end = at - 1
  while end > at - 2 * max_lead_in and (leads_to_date(words, end) or is_forecast(words.word(end))) {
    end -= 1
  }

  if (words.word(end - 1), words.word(end)) is ("next", "update") { return true }
  if a_jour_start(words, end) is some(start) and words.word(start - 1) == "prochaine" {
    return true
  }

  is_as_of = (words.word(end), words.word(end + 1)) is ("as", "of")
  if is_as_of {
    follows_will_be(words, end) or is_promised(words, end - 1)
  } else {
    is_promised(words, end)
  }
}

table is_forecast(word: Str) -> Bool {
  "will" or "be" or "expected" or "planned" or "scheduled" or "for" => true
  "sera" or "aura" or "lieu" or "prévue" or "pour" => true
  else => false
}

// Whether the word at `at` ends a label that follows "will be". After "seront" it's in the plural.
fn is_promised(words: Tokens, at: Int) -> Bool {
  if a_jour_start(words, at) is some(start) { return follows_will_be(words, start) }
  label_of(words.word(at).trim_suffix("s")) is :built | :updated and follows_will_be(words, at)
}

// An adverb may come between.
fn follows_will_be(words: Tokens, at: Int) -> Bool {
  word = words.word(at - 1)
  is_adverb = word is "next" | "last" | "again" or word.ends_with("ly") or word.ends_with("ment")
  verb = if is_adverb { at - 2 } else { at - 1 }
  (words.word(verb - 1), words.word(verb)) is ("will", "be") | (_, "sera" | "seront")
}

// Such a date is often followed by the figure that it dates.
pub fn follows_as_of(words: Tokens, at: Int) -> Bool {
  any before in label_end(words, at)..at {
    (words.word(before - 1), words.word(before)) is ("as", "of" | "at") | ("date", "du") | (_, "au")
  }
}

pub fn leads_to_date(words: Tokens, at: Int) -> Bool {
  word = words.word(at)
  is_filler(word)
    or is_lead_in(word)
    or notation.zone_names.has(word)
    or words.number(at, 1, 2) is not none
}

table is_lead_in(word: Str) -> Bool {
  "is" or "least" or "and" or "including" or "end" or "of" or "day" => true
  "noon" or "midnight" or "midi" or "minuit" => true
  "am" or "pm" or "a" or "p" or "m" or "h" or "." or "," or "-" or "–" => true
  else                                       => false
}

table is_filler(word: Str) -> Bool {
  ":" or "(" or "on" or "at" or "the" or "date" or "time" or "le" or "à" or "au" or "'" => true
  else => false
}

table label_of(word: Str) -> Label {
  "generated" or "regenerated" or "built" or "rebuilt" or "build" or "rendered" => :built
  "compiled" or "exported" or "deployed" or "timestamp" or "généré" or "générée" => :built
  "updated" or "update" or "modified" or "published" or "refreshed" or "printed" => :updated
  "modifié" or "modifiée" or "modification" or "publié" or "publiée" => :updated
  "until" or "till" or "through" or "before" or "by" or "due" or "expires" => :deadline
  "deadline" or "expiry" or "thru" => :deadline
  "jusqu" or "jusqu’au" or "jusqu’à" or "avant" or "limite" or "échéance" => :deadline
  else                             => :unlabeled
}
