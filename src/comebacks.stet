// Tells a vanished page that has come back from a change to whatever was taken for it meanwhile.
import ./banners
import ./blocks { Block, Key, own_fingerprint }
import ./changes
import ./comparisons
import ./moves
import ./pages { Found, Page }
import ./stamps

// Its banners and stamps may be new ones, or the very ones that it had.
pub fn is_word_for_word(page: Page, found: Found) -> Bool {
  claim if blocks.have_same_text(page.blocks, found.document.blocks) { result }

  if own_fingerprint(page.blocks) == own_fingerprint(found.document.blocks) { return true }
  var later = copy found.document.blocks
  stamps.carry_over(page.blocks, edit later, found.written)
  not comparisons.of(page.blocks, later, banners.shared_keys(page.blocks, later)).is_change()
}

// `successors` are the pages that an outgrown one seemed to become. An earlier release didn't
// record whether it had vanished first, but it had if they were all written after it went.
pub fn was_reported(page: Page, successors: [read Page]) -> Bool {
  if page.has_vanished() { return true }
  since = page.missing_since() else return false
  takeovers =
    successors.filter_map(each => each.history.changes.get(page.history.changes.size)?.date)
  page.recorded_by.has_old_stamps and takeovers.min() is some(first) and first > since
}

// Whether the return of `page`'s text has to count as a change of `rival`, which the build lacks.
pub fn is_change_back(page: Page, rival: Page) -> Bool {
  if differ_only_in_numbers(page.blocks, rival.blocks) { return true }

  // A similar page at its own path was the page itself, edited.
  is_itself = rival.is_kin_of(page) and rival.path == page.recorded_path
  (is_itself or not rival.is_missing()) and moves.is_same_page(page.blocks, rival.blocks)
}

fn differ_only_in_numbers(first: [Block], second: [Block]) -> Bool {
  banner_keys = banners.shared_keys(first, second)
  plain_words(first, banner_keys) == plain_words(second, banner_keys)
}

fn plain_words(all: [Block], banner_keys: Set<Key>) -> List<Str> {
  var found = List<Str>()
  for at, key in blocks.keys(all) {
    if banner_keys.has(key) { continue }
    found.extend(all[at].wording().words().filter(word => not changes.is_number(word)))
  }

  found
}
