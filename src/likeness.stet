// Says how alike two versions' texts are, for pairing them.
import xxh
import ./banners
import ./blocks { Block, Key, own_fingerprint }
import ./changes
import ./comparisons
import ./pages { Found, Page }
import ./stamps

// Its banners and stamps may be new ones, or the very ones that it had.
pub fn is_word_for_word(page: Page, found: Found) -> Bool {
  claim if blocks.have_same_text(page.blocks, found.document.blocks) { result }

  if own_fingerprint(page.blocks) == own_fingerprint(found.document.blocks) { return true }
  var later = copy found.document.blocks
  stamps.carry_over(page.blocks, edit later, found.written)
  not comparisons.of(page.blocks, later, banners.shared_keys(page.blocks, later)).is_change()
}

// Numbers are left out, so that a page whose numbers change is never taken for a different page.
pub fn is_same_page(earlier: [Block], later: [Block]) -> Bool {
  claim if blocks.have_same_text(earlier, later) { result }

  if own_fingerprint(earlier) == own_fingerprint(later) { return true }

  // A banner may only be marked in one of them, as when the page is alone in its build.
  if not comparisons.of(earlier, later, banners.shared_keys(earlier, later)).is_change() {
    return true
  }

  (before, after) = (phrases(earlier, with_numbers: false), phrases(later, with_numbers: false))
  score(before.count(phrase => after.has(phrase)), before.size, after.size) >= 0.5
}

pub fn has_most_of(earlier: [Block], later: [Block]) -> Bool {
  keys = Set.of(blocks.keys(later))
  blocks.keys(earlier).count(key => keys.has(key)) > earlier.size / 2
}

pub fn differ_only_in_numbers(first: [Block], second: [Block]) -> Bool {
  banner_keys = banners.shared_keys(first, second)
  plain_words(first, banner_keys) == plain_words(second, banner_keys)
}

fn plain_words(all: [Block], banner_keys: Set<Key>) -> List<Str> {
  var found = List<Str>()
  for at, key in blocks.keys(all) {
    if banner_keys.has(key) { continue }
    found.extend(all[at].wording().words().filter(word => not changes.is_number(word)))
  }

  found
}

// From 0 for nothing in common, to 1 for everything.
pub fn score(in_common: Int, first_size: Int, second_size: Int) -> F64 {
  if in_common == 0 { 0.0 } else { 2.0 * F64(in_common) / F64(first_size + second_size) }
}

// Hashes each word of the page's own text, with the word before it in its block.
pub fn phrases(all: [Block], with_numbers: Bool) -> Set<Key> {
  var found = Set<Key>()
  for block in all {
    if block.is_shared { continue }
    var previous: Key = 0
    for word in block.wording().words() {
      is_left_out = not with_numbers and word.bytes.any(byte => byte.is_digit())
      spelling = if is_left_out { "#" } else { word }
      found.add(xxh.xxh64(spelling, previous))
      previous = xxh.xxh64(spelling)
    }
  }

  found
}
