# Reviews
Bugs 8 to 11 and the seasonal page have since been mended. The other findings stand, and are among README.md's limits.

## 2027-01-09, at 4e4e8b9
I ran the built program on small sites, a build for each night. I tried banners that repeat a page's text, 50
forms of stamp, several charsets, odd file names and file times, one document inside another, a spoiled ledger, a
linked dates.json, and 64,000 pages of random markup. For `prune` I tried bad values of N, the feed's refill and
ids, the last release's ledger, and several prunes at once beside a watcher whose site was being swapped. I didn't
move the clock, so the edge at N days rests on its proof.

Nothing panicked, and `prune` did as the ticket says. The slowest scan took 2 seconds, among a table of 50,000
changed rows, 10,000 pages that moved and changed, and 30,000 identical pages.

### Bugs, worst first
**1. A banner's change advances a page whose own text has the same line.** Scan these four pages, change the
header to `Call 812` on all four, and scan again.

    fever.html  <header>Call 811</header><main><h1>fever</h1><p>Rest.<p>Call 811</main>
    ticks.html  <header>Call 811</header><main><h1>ticks</h1><p>Use tweezers.</main>
    burns.html  <header>Call 811</header><main><h1>burns</h1><p>Cool it.</main>
    croup.html  <header>Call 811</header><main><h1>croup</h1><p>Sit up.</main>

- Right: no date moves, since only a shared banner changed (SPEC.md, and rule 1 in NOTES.md).
- Seen: `changed fever.html`. The feed says "Removed: Call 811", though the page's advice still has that line.
- It also happens when such a banner arrives or is withdrawn, and when it's in the footer or at the top of
  `<main>`. So a site-wide alert that quotes a page's sentence advances that page twice.

**2. Some build stamps advance every page, every night.** Give six pages a footer with one of these, with the
build's date, and a time or a duration that differs from page to page. Scan five nights' builds.

    Page générée en 0,312 s
    Last updated: 12:39 PM Eastern Time on January 9, 2027
    Last updated: 12:39 PM (ET) January 9, 2027
    Last updated 12:39 HNP le 9 janvier 2027
    Date: 2027-01-09 Time: 12:39:19
    Generated January 9, 2027; 12:39:19
    Generated 09 Jan 27 12:39:19
    Generated 09/Jan/2027:12:39:18 +0000
    Generated 2027-01-09 12:39:19 (312 ms)
    Page generation time: 0.312 seconds

- Right: no date moves, as with "Page generated in 0.312 seconds" (SPEC.md, and rule 1). README.md's limits name
  none of these forms.
- Seen: all six pages are `changed` on each of the four later nights, and it's never learned.

**3. A changed count is missed if it has a plus sign and follows a stamp's time.** One page has
`<p>Updated January 8, 2027, 2:00 p.m. +1200 doses given`. The next night it has January 9 and `+1350`.
- Right: the page advances, since its own number changed (SPEC.md, and rule 2). README.md's limit is about a
  figure that looks like a time of day, and this one comes after the time.
- Seen: the scan prints nothing, and `show` gives the line as `Updated [build time] doses given`.

**4. A cut-off page counts as a change if it has another document inside it.** Every page's header has a pasted
`<div><html><body><p>Call 811</p></body></html></div>`. One build's fever.html stops before its last paragraph,
`<p>Never over 4 doses.</p>`, and so has lost its own `</html>`. The next build is whole.
- Right: the page is held, and then keeps its date (rule 5).
- Seen: `changed fever.html` both nights. Its history has the warning as removed, and then as added.

**5. Renaming the site advances every page, for some titles.** Six pages have titles such as
`fever » Health Portal`, and the name becomes `Health Online` on all of them.
- Right: no date moves, as with `fever | Health Portal`. The name is shared text (rule 1).
- Seen: all six are `changed`. It's the same with `: `, ` • ` and ` / `.

**6. A ledger with one wrong byte is believed, and overwritten.** Scan a page with `Take 500 mg.`, change that
`500` to `100` in the file `ledger`, and scan the same site again.
- Right: "A damaged ledger is never overwritten" (NOTES.md). One that's cut short is refused.
- Seen: it exits 0 with `changed fever.html`, and the history has a change from 100 mg to 500 mg.

### For the owner to decide
README.md or NOTES.md allows each of these. I saw each, and each could mislead a reader.
- **A seasonal page can lose its date.** north.html, a clinic's page, vanishes. Later east.html, another clinic
  from the same template, comes and goes. Then north.html returns word for word, and gets a new date, against
  SPEC.md's last rule. NOTES.md takes this for a change back. README.md's limit only names the case in which the
  other page goes just as the first returns.
- **A new page can bring a pruned one's changes back.** Prune north.html, and then add east.html. It's reported
  as north.html moved and changed, and gets that clinic's history. The feed says "Was: North Clinic. Now: East
  Clinic", and again has the pruned page's entry, which links to /north.html. There's no time limit on this.
- **A number in a sidebar can change unnoticed.** Of ten clinics, five have `<aside>Fee for this clinic: $20`
  outside `<main>`, and five have `$30`. One goes from $20 to $30, and its date stays, since both are banners.
- **A date that's put off daily becomes a stamp.** "The clinic reopens January 9" is edited each night to give
  that day. The first two edits count, and the later ones don't.

## 2027-01-09, a second review, at fb3f5af
I looked where the first review didn't, so the bugs are numbered on from its. I ran the built program on dates in
a page's own text, tables, shared warnings that go one page at a time, error pages and redirects. The inputs below
were added to a site of six ordinary pages, or were those six pages. I ran the watcher with pages that never rest,
a repointed link, a page left open, a FIFO and very deep folders. I also tried the corrections in several time
zones and with odd days, control characters in the feed, two older releases' ledgers, and 24 rounds of killing a
scan, a `dismiss` and a `restore` that ran at once. I set the files' times but not the clock, so I didn't see a
hold reach its three days.

Nothing panicked, no kill lost a change, and the feed was well formed whatever the characters. Single pages of up
to 2 MB, wholly changed or shuffled, took about a second at most.

### Bugs, worst first
**7. A clinic's changed hour is missed on the day, if its neighbours have a session that day too.** The folder
clinics/ has these three pages. Scan them on January 4, 8 and 9. Later on the 9th, change `10:00` to `16:00`.

    north.html  <h1>north</h1><p>Behind the arena.<p>Walk-in vaccines on January 9 at 10:00
    east.html   <h1>east</h1><p>Upstairs at the library.<p>Walk-in vaccines on January 9 at 13:00
    west.html   <h1>west</h1><p>Use the side door.<p>Walk-in vaccines on January 9 at 15:30

- Right: north.html advances, since its own number changed (SPEC.md, and rule 2). No other page has its line.
- Seen: the scan prints nothing, and `show` gives the line as `banner  Walk-in vaccines on [build time]`.

**8. An announced time is taken for the build's.** One page has the first text, and then the second, and both
are scanned on January 9.

    Next update: January 9, 2027 at 2 p.m.              Next update: January 9, 2027 at 6 p.m.
    Next update: January 9, 2027 at 2 p.m.              Next update: January 10, 2027 at 9 a.m.
    Results will be published on January 9 at 14:00.    Results will be published on January 9 at 17:00.
    Clinique de jour le 9 janvier à 9 h                 Clinique de jour le 9 janvier à 14 h

- Right: the page advances (SPEC.md, and rule 2). None of these says when the page was built or updated, and a
  "clinique de jour" is a day clinic. README.md's limits don't name them.
- Seen: the scan prints nothing. `show` gives the first as `Next update: [build time]`.

**9. The last page to drop a shared warning doesn't advance.** Each of the three pages in drugs/ has its own
advice, and `<div class="alert">Not for children under 12.</div>` in its `<main>`. Take the warning off a.html,
then b.html, and then c.html, with a scan after each.
- Right: each advances in its turn. NOTES.md says so of a page that drops such a block while the others stay as
  they are, and by then no other page had it.
- Seen: a.html and b.html are `changed`. The last scan prints nothing, and c.html stays `first seen`.
- It's the same for a plain paragraph that six pages drop one by one: the sixth keeps its date.

**10. A dose that moves to another column is missed, if the cells hold paragraphs.** Under the headings Vaccine,
2 months and 4 months, the first row becomes the second.

    <tr><td><p>Rotavirus</p></td><td><p>Dose 1</p></td><td><p></p></td>
    <tr><td><p>Rotavirus</p></td><td><p></p></td><td><p>Dose 1</p></td>

- Right: the page advances, as it does if the cells have no `<p>`. The dose is now due two months later.
- Seen: the scan prints nothing. Nor does it when a value changes column by `colspan`.

**11. A build of nothing but errors advances every page twice, if the error names the page.** Six pages have
about 50 words each. One build makes each of them this, with its own path, and the next build is as before.

    <html><body><h1>Error</h1><p>Could not render /fever.html: the connection to the database was refused.
    Please try again later, or contact the administrator.</body></html>

- Right: they're held and keep their dates (rule 5), as they do if the error has no path. README.md's limit is for
  an error that's on fewer than three pages.
- Seen: all six are `changed` on both nights.

**12. A shared footer's change advances every page, if its line also has something of the page's.** Each footer is
`<footer><span class="copyright">© 2026 Health</span> <span>Reviewed 2024-03-01</span></footer>`, with the page's
own review date. The year becomes 2027 on all six.
- Right: no date moves, since only shared text changed (SPEC.md, and rule 1). README.md's limits don't name this.
- Seen: all six are `changed`. It's the same for `<header>Questions about fever? Call 811</header>` with each
  page's topic, and for a banner in a layout table's cell, beside the cell that has the advice.

**13. Two busy pages keep the watcher from recording an edit on a small site.** Watch 12 pages with
`--settle 300ms --patience 2s`. Rewrite two more, as for wait times in two languages, every 0.7 seconds. Change a
dose on another page.
- Right: it's recorded once the patience is up. "A few pages that are rewritten all the time don't hold it up"
  (NOTES.md). It is recorded with one busy page, or with 40 ordinary ones.
- Seen: nothing is recorded and there's no warning, in 15 seconds. It's only recorded once the rewriting stops.

**14. A redirect that waits a few seconds counts as a change.** fever.html becomes a stub with
`<meta http-equiv="refresh" content="3; url=/flu.html">`, the title "Moved" and "This page has moved. You will be
redirected in 3 seconds." Then the page is put back as it was.
- Right: it vanishes and returns with its date. A page that only redirects counts as missing (NOTES.md, and rule 3).
- Seen: `changed fever.html` both times. If the page has moved instead, the stub is `added`, and listed as a page.

**15. A new page that's cut off in its first build is changed by the next.** mumps.html first appears without its
last paragraph or its `</html>`, which all the other pages have. The next build is whole.
- Right: it stays `first seen`, since a half-written build isn't taken for a change (rule 5).
- Seen: `changed mumps.html`, and its history has "Never over 4 doses." as added.

### For the owner to decide
README.md or NOTES.md allows each of these, or doesn't rule it out. I saw each.
- **A bilingual site's alert can advance every page.** One folder has six pages such as fever-en.html and six such
  as fever-fr.html, each with its language's `<div class="alert">` in `<main>`. Each alert is on just half of the
  pages, which isn't most. When the two alerts change, all twelve pages advance.
- **Some text that a reader sees is never read, and nothing says so.** A changed dose is missed after a
  `<div class="breadcrumb">` that's left open in `<main>`, and in a `<template shadowrootmode="open">`. So is a
  change of which `<option>` is selected.
- **Fixed file times give dates that can't be put right.** If the first build's files are all dated 1980, as a
  reproducible build's may be, the pages are "first seen" in 1980, and `backdate` refuses any later day.
- **The feed can pair the wrong lines.** "Adults: 500 mg" becomes 400, and a line is added above it. The feed says
  "Was: Adults: 500 mg", "Now: Infants: 40 mg" and "Added: Adults: 400 mg".
- **`dismiss` needs no `--numbers` for a number that only moves.** It dismissed `Dose | 500 |` becoming
  `Dose | | 500`, where the dose went from the adults' column to the children's.
