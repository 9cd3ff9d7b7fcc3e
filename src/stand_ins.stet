// Says when the page that holds a path gives way to a missing one that turns up there. The missing
// one then keeps its date, and isn't taken for a change to the holder.
import ./doubts
import ./pages { Page }

// A page that moves in a broken build may be an error or a scrap at its new path, which is taken
// for a new page. Whether `holder` may be that, and `missing` the page that it stands in for.
pub fn may_stand_in(holder: Page, missing: Page, now: Moment) -> Bool {
  missing.path != holder.path and gives_way(holder, missing, now)
}

pub fn gives_way(holder: Page, missing: Page, now: Moment) -> Bool {
  if not missing.is_missing() or missing.is_placeholder { return false }
  if holder.is_missing() or holder.has_changed() { return false }

  // A placeholder may have an old date, if an earlier broken build left the same text.
  holder.is_placeholder
    or (holder.date > missing.first_read and now - holder.date < doubts.max_hold)
}

// Whether `holder` looks like what a broken build would leave of `page`.
pub fn is_broken_copy(holder: Page, page: Page) -> Bool {
  holder.is_placeholder
    or (page.is_closed() and not holder.is_closed())
    or doubts.has_shrunk(page.blocks, holder.blocks)
}

// `holder` has come back to its path since `missing` displaced it there, so neither gives way.
pub fn takes_turns(holder: Page, missing: Page) -> Bool {
  not holder.is_missing()
    and holder.lineage.came_back is not none
    and holder.is_kin_of(missing)
    and not is_broken_copy(holder, missing)
}
