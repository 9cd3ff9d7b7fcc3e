# Reviews

## 2027-01-09, at 4e4e8b9
I ran the built program on small sites, a build for each night. I tried banners that repeat a page's text, 50
forms of stamp, several charsets, odd file names and file times, one document inside another, a spoiled ledger, a
linked dates.json, and 64,000 pages of random markup. For `prune` I tried bad values of N, the feed's refill and
ids, the last release's ledger, and several prunes at once beside a watcher whose site was being swapped. I didn't
move the clock, so the edge at N days rests on its proof.

Nothing panicked, and `prune` did as the ticket says. The slowest scan took 2 seconds, among a table of 50,000
changed rows, 10,000 pages that moved and changed, and 30,000 identical pages.

### Bugs, worst first
**1. A banner's change advances a page whose own text has the same line.** Scan these four pages, change the
header to `Call 812` on all four, and scan again.

    fever.html  <header>Call 811</header><main><h1>fever</h1><p>Rest.<p>Call 811</main>
    ticks.html  <header>Call 811</header><main><h1>ticks</h1><p>Use tweezers.</main>
    burns.html  <header>Call 811</header><main><h1>burns</h1><p>Cool it.</main>
    croup.html  <header>Call 811</header><main><h1>croup</h1><p>Sit up.</main>

- Right: no date moves, since only a shared banner changed (SPEC.md, and rule 1 in NOTES.md).
- Seen: `changed fever.html`. The feed says "Removed: Call 811", though the page's advice still has that line.
- It also happens when such a banner arrives or is withdrawn, and when it's in the footer or at the top of
  `<main>`. So a site-wide alert that quotes a page's sentence advances that page twice.

**2. Some build stamps advance every page, every night.** Give six pages a footer with one of these, with the
build's date, and a time or a duration that differs from page to page. Scan five nights' builds.

    Page générée en 0,312 s
    Last updated: 12:39 PM Eastern Time on January 9, 2027
    Last updated: 12:39 PM (ET) January 9, 2027
    Last updated 12:39 HNP le 9 janvier 2027
    Date: 2027-01-09 Time: 12:39:19
    Generated January 9, 2027; 12:39:19
    Generated 09 Jan 27 12:39:19
    Generated 09/Jan/2027:12:39:18 +0000
    Generated 2027-01-09 12:39:19 (312 ms)
    Page generation time: 0.312 seconds

- Right: no date moves, as with "Page generated in 0.312 seconds" (SPEC.md, and rule 1). README.md's limits name
  none of these forms.
- Seen: all six pages are `changed` on each of the four later nights, and it's never learned.

**3. A changed count is missed if it has a plus sign and follows a stamp's time.** One page has
`<p>Updated January 8, 2027, 2:00 p.m. +1200 doses given`. The next night it has January 9 and `+1350`.
- Right: the page advances, since its own number changed (SPEC.md, and rule 2). README.md's limit is about a
  figure that looks like a time of day, and this one comes after the time.
- Seen: the scan prints nothing, and `show` gives the line as `Updated [build time] doses given`.

**4. A cut-off page counts as a change if it has another document inside it.** Every page's header has a pasted
`<div><html><body><p>Call 811</p></body></html></div>`. One build's fever.html stops before its last paragraph,
`<p>Never over 4 doses.</p>`, and so has lost its own `</html>`. The next build is whole.
- Right: the page is held, and then keeps its date (rule 5).
- Seen: `changed fever.html` both nights. Its history has the warning as removed, and then as added.

**5. Renaming the site advances every page, for some titles.** Six pages have titles such as
`fever » Health Portal`, and the name becomes `Health Online` on all of them.
- Right: no date moves, as with `fever | Health Portal`. The name is shared text (rule 1).
- Seen: all six are `changed`. It's the same with `: `, ` • ` and ` / `.

**6. A ledger with one wrong byte is believed, and overwritten.** Scan a page with `Take 500 mg.`, change that
`500` to `100` in the file `ledger`, and scan the same site again.
- Right: "A damaged ledger is never overwritten" (NOTES.md). One that's cut short is refused.
- Seen: it exits 0 with `changed fever.html`, and the history has a change from 100 mg to 500 mg.

### For the owner to decide
README.md or NOTES.md allows each of these. I saw each, and each could mislead a reader.
- **A seasonal page can lose its date.** north.html, a clinic's page, vanishes. Later east.html, another clinic
  from the same template, comes and goes. Then north.html returns word for word, and gets a new date, against
  SPEC.md's last rule. NOTES.md takes this for a change back. README.md's limit only names the case in which the
  other page goes just as the first returns.
- **A new page can bring a pruned one's changes back.** Prune north.html, and then add east.html. It's reported
  as north.html moved and changed, and gets that clinic's history. The feed says "Was: North Clinic. Now: East
  Clinic", and again has the pruned page's entry, which links to /north.html. There's no time limit on this.
- **A number in a sidebar can change unnoticed.** Of ten clinics, five have `<aside>Fee for this clinic: $20`
  outside `<main>`, and five have `$30`. One goes from $20 to $30, and its date stays, since both are banners.
- **A date that's put off daily becomes a stamp.** "The clinic reopens January 9" is edited each night to give
  that day. The first two edits count, and the later ones don't.
