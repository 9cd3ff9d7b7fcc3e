# Notes

## Open questions
None.

## Rules that must always hold
Rules 1, 2, 3 and 5, and the other rules below, hold apart from the limits in README.md.
1. A shared banner's change or arrival, or a build stamp, never advances a page's date.
2. Any changed number in a page's own text always advances it, and in a sound build does so that same night,
   unless most of the page's text has gone with it.
3. A page that vanishes and returns the same keeps its earlier date, even if it was pruned, and so does one
   that moves.
4. Only an editor's correction moves a page's date back.
5. A wipe, a folder swap or a half-written build isn't taken for a change.
6. A crash or a power cut never loses the dates.
7. The site is only read, and never changed.
8. A dismissal never hides a passage that the editor didn't match, nor a changed number without `--numbers`.
9. Corrections and prunes never alter what later builds report.
10. A correction or a prune is saved whole or not at all, and no crash or running watcher undoes it.
11. A page that's present or held is never pruned, nor is one that has been missing for less than N days.
12. Pruning changes no date or history of a page that stays listed.

## Other rules
### Pages and changes
- A page is a .html, .htm or .xhtml file. Hidden names and links inside the site are passed over. A page with no
  text, one that redirects with no delay and one that may not be read count as missing.
- A page's text includes its title, hidden panels, images' `alt`, inputs' values, and whether something is
  raised or struck out. Scripts, styles, templates, link targets, `<nav>` and breadcrumbs don't count. Nor does an
  element whose class, id or role is `navigation`, unless that's the id of a section or a heading in the content.
- Any change to the page's own words or their order counts, even a change back. So does splitting or joining
  paragraphs, and text that starts in another column of its table or of a table around that. Spans are read as a
  browser reads them, and text that's put into a table or taken out of one hasn't changed column.
- A change is dated by the file's time, or by the time of reading if the file's hasn't moved on or is in the future.

### Moving and returning
- A page has moved if at least half of its own phrases turn up at another path. Phrases that 50 or more of the pages
  that have gone all have don't count, so one of many pages from a template may be reported as added if it moves and
  changes at once. A page whose numbers alone differ is the same page. If similar pages all shift to each other's
  paths, none has moved.
- A page that moves unchanged is only listed at its new path. A copy gets the original's date, and is reported as a
  move. What a page was before it moved and changed is listed as missing, since the first build that lacked it.
- **A missing page that comes back word for word,** banners and stamps aside, has its date and history, however long
  it was away. It's reported as returned at its own path, and as moved at any other. Two things can make it a change:
  - Another page is still at the path, and neither gives way nor moves elsewhere in that build. But at its own path a
    page has returned all the same, if it was never taken for the page that's there or for an unrelated one before it.
  - A page that it was taken for has gone, so that it may be that page changing back. So a page that's replaced by a
    similar one, and then put back, has moved and changed twice. If it was reported as vanished, that only applies if
    the other is a similar page that goes in that build or was at its own path, or if they differ only in words with
    a digit.
- A different page at a missing page's path is reported as returned and changed, and keeps the history that it took
  over. It's unrelated if under half of their phrases are the same.
- A page gives way if it has never changed, and came in the last three days and after the missing page went. One that
  has never changed and has the same error as three others gives way however old it is. It has then vanished, unless
  it looks like a broken copy of the page that takes its place, and is forgotten. A broken copy lacks that page's
  `</html>`, has under a quarter of its own words, or is such an error.

### Banners
- How many pages make a banner depends on where the block is. Identical pages count as one, which is in each folder
  that has a copy of it, and the pages at the site's top count as a folder.
  - Anywhere, it's enough to be on every page, of two or more.
  - In a header, a footer or a sidebar, outside the page's `<main>`, or in an element whose class, id or role is
    `banner` or ends in `-banner`, it takes three pages.
  - In `<main>` or `<article>`, it takes over two thirds of the site's pages, or of a folder that holds a third of
    the site. There have to be three in the site, or five in the folder.
  - Anywhere else, as in a notice in the content, it takes three pages that are most of the site or all of a folder,
    or five that are most of a folder.
- A banner stays one while it's on the page, even if it was only counted among the pages of a broken build.
- On a page that would be left with nothing but headings, a folder's common block is the page's own, as on variants
  of one text. It's still a banner if three of the pages that share it, or most of them, have more.
- If a page drops, takes up or reorders a banner while the others stay as they are, that page has changed. So has the
  last page to drop it, if every other page that lost it advanced for that. That doesn't apply to headers and the
  like, to catching up with an edit that the page missed, or to the position of a block that the others dropped and
  took up again meanwhile. A block that only moves past the page's own text, or to another column, doesn't count if
  three pages move it, or if the page itself has moved.

### Stamps
- English, French and numeric dates are recognized. A date can be a stamp if it's within 14 hours of the file's time,
  or is the day that most pages say they were built or updated. Only the time is left out, and not its whole block.
- It is one if it follows a label such as "generated", "updated", "as of" or "à jour" (or "a jour"), if it's given to
  the second, or if its block is on as many pages as a banner needs. Otherwise it has to follow the build twice, and
  it hasn't done so if only a stamp beside it has changed.
- A deadline is never a stamp. That's a date after "until", "by", "deadline" or the like, even with an hour or a few
  small words between.
- Nor is an announced date or the end of a range, unless it's given to the second.
  - A date is announced after "next update" or "prochaine mise à jour", which words such as "is expected" may follow,
    or after a label that follows "will be", "sera" or "seront", with at most an adverb between.
  - A range is two dates in one line joined only by "to", "au" or a dash, or by "between … and" or "entre … et". A
    date's weekday, time of day and "the" or "le" are part of it. The first may be a bare day, from 1 to 31, which
    the end of "COVID-19" or "2.5" isn't. Nor is the number in "Ward 3 – January 9", where a dash and a month follow
    it, unless it's an ordinal or comes after "from" or "du".
- The words that label a date have to be in its own line, with no dash between. A title is one line, as is each cell.
- A time of day is written as 2:03, 2:03:11, 2 h 03, 2 h 03 min 11 s, 2 a.m. or à 2 h, but not as a bare "2 h". One
  that follows a stamp's date in its line is part of the stamp, unless it starts a range of hours. That also goes
  after a bar, an en or em dash, a middle dot, a bullet, a slash or a round bracket, unless another date follows the
  time, or it has no seconds and the date follows "as of", "as at", "au" or "en date du".
- Without a date, a labeled time to the second is a stamp, and so is "generated at 2:03" or "generated in 0.4 s" on
  many pages.

### Holding
A page is *broken* if reason 1, 2 or 6 applies to it. It's *newly missing* for three days after it goes, and
*unfinished* if it's broken, newly missing or left as it was by the build. A changed page is held for the first of
these reasons that applies, which is the one that's printed.
1. It had an `</html>` and now has none. It's then held even if only its banners or stamps differ. After three days
   without one, it's taken to have none.
2. Three different pages have become the same text, or now differ only in each giving its own path. The path may be
   percent-encoded, and may follow a slash or an address that ends in one.
3. Its banner has changed, while most of the pages that had that banner are newly missing. Those pages include the
   ones that have moved on to a later banner, and leave out any that have been missing for longer. If the banner has
   been forgotten, every page of the site is taken to have had it.
4. It has lost a banner that no newly written page has kept, and that an unfinished page had. It has lost nothing of
   its own, and gained only what all the others that lost the banner have. Pages that were left don't hold up one
   page's edit, since that was probably made by hand.
5. It has lost no text of its own, each block that it gained is a banner or would be one had the unfinished pages
   gained it too, and at least one isn't a banner yet.
   - A block that only reaches its count in this build, and would be taken for the page's own edit, isn't one yet.
     The rule for variants isn't applied.
   - Pages that were left only count if two or more known pages have gained the block, and their files' times have
     moved on. For a page that's already held, it's enough that another page has the block.
   - If the block is new to the site and later becomes a banner, the pages that missed it may catch up without
     changing, however many got it early along with a change of their own.
6. Its own text has under a quarter as many words as before. A stamp is one word.

### Watching and saving
- `watch` waits for as long as the site is missing or has no pages, and needs a quiet moment between builds. One page
  that's rewritten all the time doesn't hold it up, nor do a few on a large site. It ends if it can't save.
- `scan` records nothing if the site changes or a page is open for writing while it's read.
- Only one `watch` or `scan` may use a state folder at a time. `history`, the corrections and `prune` wait for a build
  that's being read or saved, and a build waits for a correction or a prune.
- A ledger that can't be decoded is never overwritten.
- If a correction or a prune is cut off, the next build also brings the list and the feed up to date.

### History and the feed
- A page's history has all the passages of each change. One that moves is removed and added. So is one that changes
  column, which the feed gives as "Moved to another column".
- History and corrections follow a page through moves, holds and absences. A copy starts with the original's, and is
  then corrected separately, as is what a page was before it moved and changed.
- The feed has the latest 50 changes that aren't dismissed or a pruned page's, each with up to 10 passages. New and
  moved pages aren't in it. A change keeps its id, and the path and title that its page had that night.
- A change is in the feed once, for the page that made it. Correcting or pruning a copy, or what a page was before it
  moved and changed, leaves the feed alone.
- A correction writes the feed with the `--url` of the last `watch` or `scan`, which is `/` if that had none.

### Corrections and pruning
- A path means the page that's listed there, even if it's missing or held. A page that's no longer listed, since
  another has its path or it was pruned, can't be corrected until it returns.
- `backdate` refuses a malformed line, an unlisted or repeated path, and a day after the page was first seen. It names
  each such line, counting blank ones, and of a repeated path all but the first. A line's path is all that follows
  its first space, and a byte-order mark is passed over. A given date's `time` is the start of its day.
- A TEXT is matched in the same case, and against stamps as they were written. `--since` includes its day. A change
  that's already dismissed isn't reported again, as dismissed or as kept.
- A number has changed unless the removed and the added passages have the same words with a digit, in order and
  stamps aside. Words end at spaces, and any numeral is a digit, even ½ or ².
- The earlier pages at a pruned path are pruned with it. A pruned page that returns, even held or at another path, has
  its corrections, and its changes are back in the feed.
- `--days 0` takes a missing page even if the clock has since been set back. An N of 2^63 or more exits with 2.

### Older ledgers
- In a ledger from before columns were compared, a page is taken to have vanished if it went before what it became
  was written.
- In one from before `history`, a page that had changed may be given any day up to that change's. A feed entry leaves
  when its page is pruned, which is taken to be the page that is at the entry's path or was first seen there, and then
  the one with its date or its title. The feed keeps the address in its links, or has `/` if they're spoiled.
