# Notes

## Open questions
None.

## Rules that must always hold
Rules 1, 2, 3 and 5, and the other rules below, hold apart from the limits in README.md.
1. A shared banner's change or arrival, or a build stamp, never advances a page's date.
2. Any changed number in a page's own text always advances it, and in a sound build does so that same night,
   unless most of the page's text has gone with it.
3. A page that vanishes and returns the same keeps its earlier date, even if it was pruned, and so does one
   that moves.
4. Only an editor's correction moves a page's date back.
5. A wipe, a folder swap or a half-written build isn't taken for a change.
6. A crash or a power cut never loses the dates.
7. The site is only read, and never changed.
8. A dismissal never hides a passage that the editor didn't match, nor a changed number without `--numbers`.
9. Corrections and prunes never alter what later builds report.
10. A correction or a prune is saved whole or not at all, and no crash or running watcher undoes it.
11. A page that's present or held is never pruned, nor is one that has been missing for less than N days.
12. Pruning changes no date or history of a page that stays listed.

## Other rules
### Pages
- A page is a .html, .htm or .xhtml file. Hidden names and links inside the site are passed over.
- A page with no text, one that redirects with no delay and one that may not be read count as missing.
- A page's text includes its title, hidden panels, images' `alt`, inputs' values, and whether something is
  raised or struck out. Scripts, styles, templates, link targets, `<nav>` and breadcrumbs don't count. Nor does an
  element whose class, id or role is `navigation`, unless that's the id of a section or a heading in the content.
- Any change to the page's own words or their order counts, and so does splitting or joining paragraphs.
- So does text that starts in another column of its table, or of a table around that, with spans read as a browser
  reads them. Columns don't count in a table that holds an `<h1>` or `<main>`, for text that's put into a table or
  taken out of one, or for text that a banner before it in its row may have pushed along by coming or going.
- A change is dated by the file's time, or by the time of reading if the file's hasn't moved on or is in
  the future. Changing a number back is a change too.
- A missing page is remembered for good, and stays in the list until it's pruned. One that moved unchanged is
  only listed at its new path.
- A page has moved if at least half of its own phrases turn up at another path. A copy gets the
  original's date, and is reported as a move. A page whose numbers alone differ is the same page.
- Phrases that 50 or more of the pages that have gone all have don't count toward that half. So one of many
  pages from a template may be reported as added if it moves and changes at once.
- If a page seemed to move and change, what it was is remembered too, and gets its date back if it returns.
  That's unless the page that it became goes at the same time or before, which is taken for a change back.
  So a page that's replaced by a similar one, and then put back, is one page that moved and changed twice.
- A page that was reported as vanished isn't taken for a change back. If it's back word for word, banners and stamps
  aside, it has the date and history that it had, though an unrelated page was written at its path or a similar one
  came and went elsewhere. It's reported as returned at its own path, and as moved at any other.
- That's still a change if it's written straight over a page that doesn't give way, if the similar page goes in that
  build, or if the two differ only in words with a digit. A page at its path is unrelated if under half of their
  phrases are the same. It's reported as returned and changed, and keeps the history that it took over.
- In an earlier release's ledger, a page is taken to have vanished if it went before what it became was written.
- If similar pages all shift to each other's paths, each path's page has changed, and none has moved.
- A new page gives way to one that went missing before it came, if that turns up at its path within three
  days. So does a page that has never changed and has the same error as three others, however old it is.
- A page that gives way is forgotten only if it looks like a broken copy of the one that takes its place: it
  lacks that page's `</html>`, has under a quarter of its own words, or is such an error. Any other has vanished.
- A missing page that comes back word for word may do so at a path whose page moves elsewhere in that build.
  If it takes the place of a page that doesn't give way, and has gone nowhere, that page has changed. But at its own
  path it has returned, by rule 3, if it was never taken for the page that's there or for an unrelated one before it.

### Banners
- A block that's on every page, of two or more, is a banner. It stays one while it's on the page, even if
  those were only the pages of a broken build.
- In every count, identical pages are one page, which is in each folder that has a copy of it.
- Three pages are enough for a block in a header, a footer or a sidebar, outside the page's `<main>`, or
  in an element whose class, id or role is `banner` or ends in `-banner`.
- In `<main>` or `<article>` it takes over two thirds of the site's pages, or of a folder that holds a
  third of the site. There have to be three in the site, or five in the folder.
- Anywhere else, as in a notice in the content, it takes three pages that are most of the site or all of
  a folder, or five that are most of a folder. The pages at the site's top count as a folder.
- On a page that would be left with nothing but headings, a folder's common block is the page's own, as on
  variants of one text. It's still a banner if three of the pages that share it, or most of them, have more.
- If a page drops, takes up or reorders such a block while the others stay as they are, that page has
  changed. That doesn't apply to headers and the like, or to catching up with an edit that it missed,
  or to the place of a block that the others dropped and took up again meanwhile. A block that only moves
  past the page's own text, or to another column, doesn't count if three pages move it, or if the page itself has
  moved.
- The last page to have such a block changes as it drops it, if every other page that lost it advanced for that.
  It isn't the last if a different page drops it in that build, or has it and has been missing for under three days.

### Stamps
- English, French and numeric dates are recognized. A date can be a stamp if it's within 14 hours of the
  file's time, or is the day that most pages say they were built or updated.
- It is one if it follows words such as "generated", "updated" or "as of", if it's given to the second,
  or if its block is on as many pages as a banner needs. After "until", "by", "deadline" or the like it never
  is, even with an hour or a few small words between.
- Nor is an announced date, unless it's given to the second. That's one after "next update" or "prochaine mise à
  jour", which words such as "is expected" may follow, or after a label that follows "will be", "sera" or "seront",
  with at most an adverb between. "Jour" is only a label after "à" or "a".
- Nor is the end of a range of dates, unless it's given to the second. A range is two dates in one line joined
  only by "to", "au" or a dash, or by "between … and" or "entre … et". A date's weekday, time of day and "the"
  or "le" are part of it.
- The first may be a bare day, from 1 to 31. The end of "COVID-19" or "2.5" isn't one. Nor is the number in
  "Ward 3 – January 9", where a dash and a month follow it, unless it's an ordinal or comes after "from" or "du".
- Those words have to be in the date's own line or cell, with no dash between.
- A time of day that follows a stamp's date in the same line is part of the stamp, also after a bar, an en
  or em dash, a middle dot, a bullet, a slash or a round bracket. A title is one line, and so is each cell.
- It stays the page's own if it starts a range of hours. After one of those marks, it also does if another
  date follows it, or if the date follows "as of", "as at", "au" or "en date du" and it has no seconds.
- A time of day is written as 2:03, 2:03:11, 2 h 03, 2 h 03 min 11 s, 2 a.m. or à 2 h. A bare "2 h" isn't one,
  and nor is 2.03.
- Without a date, a labeled time to the second is a stamp, and so is "generated at 2:03" or "generated
  in 0.4 s" on many pages.
- A page that an earlier release recorded has its stamps read again as it's next compared. If it was missing
  at the upgrade, and a banner that holds such a time of day has changed meanwhile, it may advance once.
- A date with no label has only followed the build if more than a stamp beside it has changed.
- Only the time is left out of the comparison. The rest of its block still counts.

### Builds and the feed
- A change is held if the page had an `</html>` and now has none, if three different pages have become the same
  text, or if its banner has changed while most of the pages that had it are newly missing.
- Pages have also become the same text if they now differ only in each giving its own path, unless they were
  already alike in that way. The path may be percent-encoded, and may follow a slash or an address that ends in one.
- A changed page is held in any build if its own text has under a quarter as many words as before, and it
  counts as broken. Banners' words aren't counted, and a stamp is one word. Any other reason is printed first.
- A page that has lost its `</html>` is held even if only its banners or stamps differ. After three days
  without one, it's taken to have none.
- A change is also held if it may be no more than a banner's change that too few pages show. That's when the page has
  lost a banner that no newly written page has kept, and has lost nothing of its own, and gained only what all
  the others that lost it have. Some page that had it has to be newly missing, broken or left as it was. Pages
  that were left don't hold up one page's edit, since that was probably made by hand. So it counts at once, even
  if a build died after writing over that page.
- A page is held if it has lost no text of its own, each block that it gained is a banner or would be one had
  the unfinished pages gained it too, and at least one isn't a banner yet. A block that only reaches its count in
  this build, and would be taken for the page's own edit, isn't one yet. The rule for variants isn't applied.
- The unfinished pages are those that are newly missing, broken or left as they were. Those that were left only
  count if two or more pages have gained the block, and their files' times have moved on. A new page isn't one
  of the two. For a page that's already held, it's enough that another page has the block.
- If such a block is new to the site, and becomes a banner later, the pages that missed it may catch up without
  changing. That holds however many got it early, along with a change of their own.
- The pages that had a banner include those that have moved on to a later one. Moved on or not, each counts as
  present if it's in this build, as newly missing if it has been gone for under three days, and otherwise not at
  all. If a page comes back after its banner has been forgotten, every page of the site is taken to have had it.
- `watch` waits for as long as the site is missing or has no pages, and needs a quiet moment between
  builds. One page that's rewritten all the time doesn't hold it up, nor do a few on a large site. It ends if it can't
  save.
- `scan` records nothing if the site changes or a page is open for writing while it's read.
- Only one `watch` or `scan` may use a state folder at a time. A ledger that can't be decoded is never overwritten.
- The feed has the latest 50 changes that aren't dismissed or a pruned page's, each with up to 10 passages. New
  and moved pages aren't in it. A change keeps its id, and the path and title that its page had that night.
- A change is in the feed once, for the page that made it. Correcting a copy, or what a page was before it moved
  and changed, leaves the feed alone.
- A correction writes the feed with the `--url` of the last `watch` or `scan`, which is `/` if that had none.

### History and corrections
- Every change that advances a page is kept, with all its passages. A passage that moves is removed and added.
  So is one that changes column, which the feed gives as "Moved to another column".
- A page's date is that of its latest change that isn't dismissed, else its given date, else when it was first
  seen. Builds go on comparing with the page's remembered text and its uncorrected date.
- History and corrections follow a page through moves, holds and absences. A copy starts with the original's, and
  is then corrected separately. So is what a page was before it moved and changed, which is listed as missing.
- A path means the page that's listed there, even if it's missing or held. One that's no longer listed, since
  another has its path or it was pruned, can't be corrected until it returns.
- Days are YYYY-MM-DD, and begin in the machine's time zone. A given date's `time` is the start of its day.
- `backdate` refuses the whole file for a malformed line, an unlisted or repeated path, or a day after the page
  was first seen. It names each such line, counting blank ones, and of a repeated path all but the first.
- A line's path is all that follows its first space. A byte-order mark at the start of the file is passed over.
- A change matches if each of its removed and added passages contains one of the TEXTs, in the same case, and
  with its stamps as they were written. `--since` includes its day.
- Without `--numbers`, a matching change is kept unless its removed and its added passages have the same words
  with a digit, in order and stamps aside. Words end at spaces, and any numeral is a digit, even ½ or ².
- A change that's already dismissed isn't reported again, as dismissed or as kept.
- `history` and the corrections wait for a build that's being read or saved, and a build waits for a correction.
  A correction is refused while a `watch` or `scan` of an earlier release is running, which would undo it.
- If a correction is cut off, the list and the feed may lag until it's run again, or the next build is taken in.
- In an earlier release's ledger, a page's last change has no passages and is never dismissed. It isn't known
  when such a page was first seen, so it may be given any day up to that change's.

### Pruning
- A pruned page is still remembered, by rule 3, and builds treat it as any missing page. If it returns, even
  held or at another path, it's listed again with its history and corrections, and its changes are back in the feed.
- So a page that's written at a pruned path is reported as returned, and as changed if its text is different.
- The earlier pages at a pruned path go with it, and so do their changes. They stay off the list until they return.
- What a page was before it moved and changed has been missing since that build, or since it vanished if it did so
  first. Pruning it, or a copy, leaves in the feed the changes of the page that made them.
- `--days 0` takes a missing page even if the clock has since been set back. An N of 2^63 or more exits with 2.
- An earlier release's feed entries leave with their page too. They don't name it, so it's taken to be the page
  that is at the entry's path or was first seen there, and then the one with its date or its title.
- If an earlier release's ledger has no `--url`, the feed keeps the address in its links, or has `/` if they're
  spoiled.
- `prune` waits, is refused and may leave the list and the feed lagging just as a correction does.
