// Spots the changes that are more likely the work of a broken build. Such a page is held: it keeps
// its earlier text and date until a sound build comes, or the doubt has lasted too long.
import ./banners
import ./blocks { Key }
import ./edits { PageEdits }
import ./pages { Found, Page }

// Long enough for a build that breaks on Friday night to be mended on Monday.
pub const max_hold = 72h

const min_placeholders = 3

pub table Doubt | reason: LogLine {
  cut_short     | "it stops before its </html>"
  placeholder   | "it and other pages have all become the same text"
  few_pages     | "its banner has changed, and most pages that had it are missing"
}

pub type Evidence {
  // for each page's text, the different texts that it replaced
  replaced: Map<Key, Set<Key>> = Map(),
  missing_sharers: Map<Key, Int> = Map(),
  losers: Map<Key, Int> = Map(),
  kept: Set<Key> = Set(),
}

pub fn Evidence.new() -> Evidence { Evidence {} }

pub fn Evidence.add_found(edit self, earlier: Page, found: Found, page_edits: PageEdits) {
  text = blocks.fingerprint(found.document.blocks)
  @replaced.get_or_insert(text, Set()).add(blocks.fingerprint(earlier.blocks))
  @kept.add_all(page_edits.kept)
  for key in page_edits.lost() { @losers.increment(key) }
}

// A page that has been missing for longer was probably removed on purpose.
pub fn is_recent(page: Page, now: Moment) -> Bool {
  if page.presence is :missing(since) { now - since < max_hold } else { not page.is_outgrown() }
}

pub fn Evidence.add_missing(edit self, page: Page, now: Moment) {
  if not is_recent(page, now) { return }
  for key in banners.shared_keys(page.blocks, []) { @missing_sharers.increment(key) }
}

pub fn Evidence.doubt(
  self,
  earlier: Page,
  found: Found,
  page_edits: PageEdits,
  now: Moment,
) -> Doubt? {
  // No change is held for more than three days.
  claim if earlier.presence is :held(since) and now - since >= 72h { result is none }

  if earlier.presence is :held(since) and now - since >= max_hold { return none }
  if earlier.is_closed and not found.document.is_closed { return :cut_short }

  replaced = @replaced[blocks.fingerprint(found.document.blocks)]
  if replaced.size >= min_placeholders { return :placeholder }

  // Too few pages are left to show that the text in the banner's place is shared.
  is_unwitnessed = page_edits.lost().any(key => {
    not @kept.has(key) and (@missing_sharers.get(key) else 0) > @losers[key]
  })

  if is_unwitnessed { :few_pages } else { none }
}
