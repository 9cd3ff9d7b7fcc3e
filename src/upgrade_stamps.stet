// Reads the stamps again in the pages of a release that found them differently. It may have taken
// part of a stamp, such as a time of day after a mark, for the page's own text, or the end of a
// range or an announced time for a stamp.
//
// Release 1 didn't record whether a bar was written or stood between two cells. So a page is only
// read again once it has a next version, and a block only takes its new reading if that version
// bears it out.
part of upgrade

pub fn reread_stamps(edit known: [Page], build: [Found], sources: Sources) {
  claim every at, page in known { page.is_rereading_of((old known)[at]) }
  claim every at, page in known {
    if stamps.have_true_masks((old known)[at].blocks) { stamps.have_true_masks(page.blocks) }
  }

  // A page with today's stamps isn't touched, and nor is one that isn't in the build.
  claim every at, page in old known {
    if not page.recorded_by.has_old_stamps or not sources.has(at) { identical(known[at], page) }
  }

  var next_versions = Map<Size, Size>()
  for at, source in sources {
    invariant every stale, _ in next_versions {
      stale < known.size and known[stale].recorded_by.has_old_stamps and sources.has(stale)
    }

    if source is some(stale) and known[stale].recorded_by.has_old_stamps {
      next_versions[stale] = at
    }
  }

  var again = next_versions.map((stale, at) => unmarked(known[stale], build[at].document))
  stamps.mark(edit again, next_versions.map((stale, _) => stamp_days(known[stale].blocks)))
  _ = banners.mark(edit again)
  for at, stale in next_versions.keys() {
    invariant every i, page in known { page.is_rereading_of((old known)[i]) }
    invariant every i, page in known {
      if stamps.have_true_masks((old known)[i].blocks) { stamps.have_true_masks(page.blocks) }
    }

    invariant every i, page in old known {
      if not page.recorded_by.has_old_stamps or not sources.has(i) { identical(known[i], page) }
    }

    later = build[next_versions[stale]].document
    reread = reconciled(known[stale].blocks, again[at].document, later)
    known[stale].reread(reread)
  }
}

// The page as it was found. A row whose cells weren't recorded gets them if it hasn't changed
// since.
fn unmarked(page: Page, later: Document) -> Found {
  claim blocks.differ_only_in_marks(result.document.blocks, page.blocks)
    and stamps.have_true_masks(result.document.blocks)

  edges = Map.of(later.blocks, block => (block.text, block.cell_edges))
  bare = page.blocks.map(block => {
    cell_edges = copy (edges.get(block.text) else block.cell_edges)
    Block { ..block, is_shared: false, stampless: none, suspect: none, cell_edges }
  })

  document = Document { title: page.title, blocks: bare }
  Found { path: page.path, written: page.written, document }
}

// The days that were taken for the build's, which the page's file time may say nothing of.
fn stamp_days(recorded: [Block]) -> List<Date> {
  var masked = Map<Day, Int>()
  for block in recorded {
    if block.shape() == block.text { continue }
    for (text, step) in [(block.text[..], 1), (block.shape(), -1)] {
      for mention in times.find(text) {
        for day in mention.days { masked.get_or_insert(day, 0) += step }
      }
    }
  }

  // A day with no year matches any year's, and 2000 has them all.
  masked.filter_map((day, count) => {
    if count > 0 { Date.of(day.year else 2000, day.month, day.day) } else { none }
  })
}

// A block's shape, and how many times of day it has. Without the count, a row that has lost the
// cell after its stamp would match one whose cell was taken for the stamp's time.
data Reading { shape: Text, clocks: Int }

fn readings(document: Document) -> List<Reading> {
  mentions = lines.mentions(document)
  List.filled_by(mentions.size, at => {
    Reading {
      shape: document.blocks[at].shape(),
      clocks: mentions[at].count(mention => mention.has_clock),
    }
  })
}

fn reconciled(recorded: [Block], again: Document, later: Document) -> List<Block> {
  claim blocks.differ_only_in_marks(result, recorded)
  claim if blocks.differ_only_in_marks(again.blocks, recorded)
      and stamps.have_true_masks(again.blocks)
      and stamps.have_true_masks(recorded) {
    stamps.have_true_masks(result)
  }

  (before, after) = (readings(again), readings(later))
  var later_at = Map<Reading, Size>()
  for at, reading in after { later_at[reading] = at }
  later_texts = Set.of(later.blocks.map(block => block.text))
  later_wordings = Set.of(later.blocks.map(block => "{block.wording()}"))

  earlier_shapes =
    Set.of(before.map(reading => reading.shape) + recorded.map(block => "{block.shape()}"))
  has_new_banner = any at in 0..after.size {
    later.blocks[at].is_shared and after[at].clocks > 0 and not earlier_shapes.has(after[at].shape)
  }

  List.filled_by(recorded.size, at => {
    (block, fresh, clocks) = (recorded[at], again.blocks[at], before[at].clocks)
    was_right =
      block.shape() != fresh.shape() and later_at.has(Reading { shape: block.shape(), clocks })
    if was_right { return copy block }

    // A date that has lost its label, and stands still, was never learned to be a stamp.
    is_unlearned = not block.is_shared and block.suspect is none and fresh.suspect is not none
    if is_unlearned and later_wordings.has(fresh.wording()) {
      return Block { ..block, stampless: fresh.stampless, suspect: fresh.suspect }
    }

    if later_at.get(before[at]) is some(next) {
      return with_reading(block, fresh, is_certain: later.blocks[next].suspect is none)
    }

    if clocks == 0 { return copy block }
    if later_texts.has(block.text) { return with_reading(block, fresh, is_certain: false) }

    // A banner that has changed since may not have been known for one, if each page's copy of it
    // had a different time.
    Block { ..block, is_shared: block.is_shared or (fresh.is_shared and has_new_banner) }
  })
}

// What had been learned of the block's suspect is kept. `is_certain` says that it's a stamp.
fn with_reading(recorded: Block, fresh: Block, is_certain: Bool) -> Block {
  found = fresh.suspect else return Block { ..recorded, stampless: fresh.stampless, suspect: none }
  was_masked = recorded.stampless == recorded.shape()
  Block {
    ..recorded,
    stampless: if is_certain or was_masked { found.shape } else { fresh.stampless },
    suspect: Suspect { ..(recorded.suspect else found), shape: found.shape },
  }
}
