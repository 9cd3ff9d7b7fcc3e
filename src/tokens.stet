// Splits text into numbers, words and marks, for finding the times in it.
import unicode

// `text` is in lower case, and `start..end` is where it was.
data Token { text: Text, start: Size, end: Size }

pub type Tokens { all: List<Token> }

type Kind = digit | letter | space | mark

// Any other character beyond ASCII is taken for a letter.
const wide_marks: [Str] = ["–", "—", "‑", "−", "·", "•"]

fn kind_at(text: Str, at: Size) -> Kind {
  byte = text[at]
  if byte.is_digit() { return :digit }
  if byte >= 128 and wide_marks.any(mark => text.bytes[at..].starts_with(mark)) { return :mark }
  if byte.is_letter() or byte >= 128 { return :letter }
  if byte.is_space() { :space } else { :mark }
}

pub fn Tokens.of(text: Str) -> Tokens {
  var all = List<Token>(), start: Size = 0
  while start < text.size {
    kind = kind_at(text, start)
    var end = start + 1
    while kind is not :mark and end < text.size and kind_at(text, end) == kind { end += 1 }
    while not text.is_boundary(end) { end += 1 }
    if kind is not :space {
      all.push(Token { text: unicode.lower(text[start..end]), start, end })
    }

    start = end
  }

  Tokens { all }
}

pub fn Tokens.size(self) -> Size { @all.size }
pub fn Tokens.start(self, at: Int) -> Size { @all[at].start }
pub fn Tokens.end(self, at: Int) -> Size { @all[at].end }

// Is empty before the first token and after the last, so that a pattern can look ahead freely.
pub fn Tokens.word(self, at: Int) -> Str {
  if 0 <= at < @all.size { @all[at].text } else { "" }
}

pub fn Tokens.number(self, at: Int, min_digits: Int, max_digits: Int) -> Int? {
  word = @word(at)
  if min_digits <= word.size <= max_digits and word[0].is_digit() { word.to_int() } else { none }
}

// Whether the token at `at` follows the one before it with no space between.
pub fn Tokens.is_attached(self, at: Int) -> Bool {
  0 < at < @all.size and @all[at - 1].end == @all[at].start
}

// Returns the position after the token at `at` if it's one of `words`, and otherwise `at`.
pub fn Tokens.skip(self, at: Int, words: [Str]) -> Int {
  if words.has(@word(at)) { at + 1 } else { at }
}
