// Tells a vanished page that has come back from a change to whatever was taken for it meanwhile.
import ./likeness
import ./pages { Page }

// `successors` are the pages that an outgrown one seemed to become. An earlier release didn't
// record whether it had vanished first, but it had if they were all written after it went.
pub fn was_reported(page: Page, successors: [read Page]) -> Bool {
  if page.has_vanished() { return true }
  since = page.missing_since() else return false
  takeovers =
    successors.filter_map(each => each.history.changes.get(page.history.changes.size)?.date)
  page.recorded_by.has_old_stamps and takeovers.min() is some(first) and first > since
}

// Whether the return of `page`'s text has to count as a change of `rival`, which the build lacks.
pub fn is_change_back(page: Page, rival: Page) -> Bool {
  if likeness.differ_only_in_numbers(page.blocks, rival.blocks) { return true }

  // A similar page at its own path was the page itself, edited.
  is_itself = rival.is_kin_of(page) and rival.path == page.recorded_path
  (is_itself or not rival.is_missing()) and likeness.is_same_page(page.blocks, rival.blocks)
}
