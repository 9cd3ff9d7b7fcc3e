import ./builds { Site, dates_after }

// The counts as NOTES.md gives them, for a block that `sharers` of a folder's `pages` have, and no
// other page of the `site` does.
pub fn is_banner(zone: Zone, sharers: Int, pages: Int, site: Int) -> Bool {
  if zone is :pinned { return false }
  if sharers == site { return site >= 2 }
  match zone {
    :frame => sharers >= 3
    :content => (sharers >= 3 and 3 * sharers > 2 * site)
      or (sharers >= 5 and 3 * sharers > 2 * pages and 3 * pages >= site)
    else => (sharers >= 3 and (2 * sharers > site or sharers == pages))
      or (sharers >= 5 and 2 * sharers > pages)
  }
}

test "a block is shared by just the counts that the notes give, in every site of up to 18 pages" {
  zone = each(Zone.all)
  sighting = Sighting { key: 1, zone }
  for site in 1..=18 {
    for pages in 1..=site {
      for sharers in 1..=pages {
        counted = Census.of(List.filled_by(site, at => {
          Entry {
            path: if at < pages { "x/{at}" } else { "y/{at}" },
            text: u64(at),
            sightings: if at < sharers { [sighting] } else { [] },
          }
        }))

        expect (sharers, pages, site, counted.is_shared("x/0", sighting))
          == (sharers, pages, site, is_banner(zone, sharers, pages, site))
      }
    }
  }
}

pub table Markup | zone: Zone | text: Str {
  sidebar        | :frame     | "<div class=sidebar>DOSE</div>"
  masthead       | :frame     | "<div id=masthead>DOSE</div>"
  footer         | :frame     | "<div role=contentinfo>DOSE</div>"
  paragraph      | :loose     | "<p>DOSE"
  notice         | :loose     | "<main><p class=notice>DOSE</main>"
  main           | :content   | "<main>DOSE</main>"
  own            | :pinned    | "<footer data-lastupdated=own>DOSE</footer>"
}

type Few = Int where 0 <= it <= 10

test "a dose that several pages change at once advances them all, unless it's a banner" (
  markup: Markup,
  sharers: Few,
  neighbors: Few,
  others: Few,
) {
  (pages, all) = (sharers + neighbors, sharers + neighbors + others)
  sites: List<Site> = ["5 mg", "6 mg"].map(dose => {
    List.filled_by(all, at => {
      shared = if at < sharers { markup.text.replace("DOSE", dose) } else { "" }
      (if at < pages { "x/{at}" } else { "y/{at}" }, "<article>Topic {at}</article>{shared}")
    })
  })

  advanced = dates_after(sites).count("=2")
  expect advanced == if is_banner(markup.zone, sharers, pages, all) { 0 } else { sharers }
}
