// Learns which times in a page merely carry the build's time.
//
// A date can only be a stamp if it's the day of the build. It is one if it's labeled as one or
// given to the second. Otherwise it's a suspect, which has to be on many pages, or to keep
// following the build on its own page. Only the time is masked, so a number beside it still counts.
import time { Date }
import ./blocks { Block, Suspect }
import ./census { Census, Entry }
import ./lines
import ./pages { Found }
import ./times { Mention }

// A page's time zone isn't known, and a build may take a while to write the page after stamping it.
const clock_behind = 14h
const clock_ahead = 14h

// A suspect that's on one page is a stamp once it has changed with the build on this many days
// running.
const days_to_learn = 2

type Verdict = own | suspect | stamp

// `known_days` may give each page more days that are known to be its build's.
pub fn mark(edit build: [Found], known_days: [List<Date>] = []) {
  claim pages.read_alike(build, old build)
  claim every at, found in build {
    are_only_masked(found.document.blocks, (old build)[at].document.blocks)
  }

  mentions = build.map(found => lines.mentions(found.document))
  site_days = days_most_pages_give(mentions)
  for page_at, edit found in build {
    days = build_days(found.written, site_days) + (known_days.get(page_at) else [])
    mark_page(edit found.document.blocks, mentions[page_at], days, found.written)
  }

  mask_shared_suspects(edit build)
}

// Each wording is its own block's text, with some stretches masked. A pinned block has no masks.
pub spec fn has_true_masks(block: Block) -> Bool {
  if block.zone is :pinned { return block.stampless is none and block.suspect is none }
  (if block.stampless is some(wording) { is_masking(wording, block.text) } else { true })
    and (if block.suspect is some(suspect) { is_masking(suspect.shape, block.text) } else { true })
}

pub spec fn have_true_masks(all: [Block]) -> Bool {
  every block in all { has_true_masks(block) }
}

spec fn is_masking(wording: [u8], text: [u8]) -> Bool {
  opaque
  any mentions: List<Mention> { wording == with_masks(text, mentions, text.size) }
}

pub spec fn is_only_masked(block: Block, was: Block) -> Bool {
  identical(block, Block { ..was, stampless: block.stampless, suspect: block.suspect })
    and (has_true_masks(block) or not has_true_masks(was))
}

pub spec fn are_only_masked(all: [Block], were: [Block]) -> Bool {
  all.size == were.size and every at in 0..all.size { is_only_masked(all[at], were[at]) }
}

fn mark_page(edit all: [Block], mentions: [List<Mention>], days: [Date], written: Moment) {
  claim are_only_masked(all, old all)

  for at, edit block in all {
    if block.zone is not :pinned { mark_block(edit block, mentions[at], days, written) }
  }
}

fn is_self_evident(mention: Mention) -> Bool {
  mention.has_seconds or (mention.label is :built | :updated and mention.role is :plain)
}

// A copy or a reproducible build may have file times that say nothing, so the pages are asked too.
fn days_most_pages_give(mentions: [List<List<Mention>>]) -> List<Date> {
  var counts = Map<Date, Int>()
  for page in mentions {
    var given = Set<Date>()
    for block in page {
      for mention in block {
        if is_self_evident(mention) { given.extend(mention.days.filter_map(day => day.date())) }
      }
    }

    for date in given { counts.increment(date) }
  }

  counts.filter_map((date, count) => if count >= 2 and count > mentions.size / 2 {
    date
  } else {
    none
  })
}

fn build_days(written: Moment, site_days: [Date]) -> List<Date> {
  [written - clock_behind, written, written + clock_ahead].map(moment => time.date(moment))
    + site_days
}

fn judge(mention: Mention, days: [Date]) -> Verdict {
  // A deadline is never masked, and nor is a date that isn't the build's. An announced date or a
  // range's end is only masked if it's given to the second.
  claim if mention.label is :deadline { result is :own }
  claim if mention.role is :announced | :range_end and not mention.has_seconds { result is :own }
  claim if not mention.days.is_empty() and result is not :own {
    any day in mention.days {
      any date in days {
        day.month == date.month and day.day == date.day and (day.year else date.year) == date.year
      }
    }
  }

  if mention.label is :deadline { return :own }
  if mention.role is not :plain and not mention.has_seconds { return :own }
  if mention.days.is_empty() {
    if mention.label is not :unlabeled and mention.has_seconds { return :stamp }
    return if mention.label is :built { :suspect } else { :own }
  }

  if not mention.days.any(day => days.any(date => day.is_on(date))) { return :own }
  if is_self_evident(mention) { :stamp } else { :suspect }
}

fn mark_block(edit block: Block, mentions: [Mention], days: [Date], written: Moment) {
  spec certain = mentions.filter(mention => judge(mention, days) is :stamp)
  spec possible = mentions.filter(mention => judge(mention, days) is not :own)

  proved require block.zone is not :pinned

  claim is_only_masked(block, old block)
  claim if certain.size == 0 {
    block.stampless == (old block).stampless
  } else {
    block.stampless is some(wording) and wording == with_masks(block.text, certain, block.text.size)
  }

  claim block.suspect == (old block).suspect
    or (block.suspect is some(suspect)
      and suspect.shape == with_masks(block.text, possible, block.text.size))

  stamps = mentions.filter(mention => judge(mention, days) is :stamp)
  if not stamps.is_empty() { block.stampless = masked(block.text, stamps) }

  with_suspects = mentions.filter(mention => judge(mention, days) is not :own)
  if with_suspects.size > stamps.size {
    block.suspect = Suspect { shape: masked(block.text, with_suspects), since: written }
  }
}

// The text up to `end`, with a mask in place of each mention, and every other byte as it was.
spec fn with_masks(text: [u8], mentions: [Mention], end: Int) -> [u8] {
  last = mentions.last() else return part(text, 0, end)
  with_masks(text, mentions[..mentions.size - 1], last.start)
    + blocks.stamp_mask
    + part(text, last.end, end)
}

spec fn part(text: [u8], start: Int, end: Int) -> [u8] {
  if 0 <= start <= end <= text.size { text[start..end] } else { [] }
}

spec fn are_apart(mentions: [Mention], end: Int) -> Bool {
  last = mentions.last() else return 0 <= end
  last.start <= last.end <= end and are_apart(mentions[..mentions.size - 1], last.start)
}

// Masking hides nothing but the mentions. Two texts that have them in the same places, and differ
// by so much as a digit anywhere else, still differ.
pub proof fn masks_hide_nothing_else(
  first: [u8],
  second: [u8],
  mentions: [Mention],
  end: Int,
  at: Int,
) {
  require 0 <= at < end, end <= first.size, end <= second.size, are_apart(mentions, end)
  require every mention in mentions { not (mention.start <= at < mention.end) }
  require first[at] != second[at]

  claim with_masks(first, mentions, end) != with_masks(second, mentions, end)
}

pub fn masked(text: Str, mentions: [Mention]) -> Text {
  claim result == with_masks(text, mentions, text.size)
  claim is_masking(result, text)

  var rest = "", done: Size = 0
  for at, mention in mentions {
    invariant every end in done..=text.size {
      with_masks(text, mentions[..at], end) == rest + text.bytes[done..end]
    }

    rest.add("{text[done..mention.start]}{blocks.stamp_mask}")
    done = mention.end
  }

  rest + text[done..]
}

fn mask_shared_suspects(edit build: [Found]) {
  claim pages.read_alike(build, old build)
  claim every at, found in build {
    are_only_masked(found.document.blocks, (old build)[at].document.blocks)
  }

  entries = build.map(found => {
    suspects = found.document.blocks.filter_map(block => {
      Block { text: (try block.suspect).shape, zone: block.zone, cell_edges: [], place: none }
    })

    text = blocks.fingerprint(found.document.blocks)
    Entry { path: found.path, text, sightings: census.sightings(suspects) }
  })

  counted = Census.of(entries)
  for at, edit found in build {
    is_shared = entries[at].sightings.map(sighting => counted.is_shared(found.path, sighting))
    mask_suspects(edit found.document.blocks, is_shared)
  }
}

// `is_stamp` has an item for each block that has a suspect.
fn mask_suspects(edit all: [Block], is_stamp: [Bool]) {
  claim are_only_masked(all, old all)

  var passed = 0
  for edit block in all {
    if block.suspect is none { continue }
    if is_stamp[passed] { block.stampless = block.suspect.take()?.shape }
    passed += 1
  }
}

// Passes on what has been learned of a page's stamps to its next version, which was `written` then.
pub fn carry_over(earlier: [Block], edit later: [Block], written: Moment) {
  claim blocks.differ_only_in_marks(later, old later)
  claim if have_true_masks(earlier) { are_only_masked(later, old later) }

  var settled = Map<Text, Text?>(), suspects = Map<Text, (read Block, Suspect)>()
  for block in earlier {
    invariant every shape, known in suspects { known.1.shape == shape }
    invariant if have_true_masks(earlier) {
      every text, stampless in settled {
        if stampless is some(wording) { is_masking(wording, text) }
      }
    }

    if block.suspect is some(suspect) { suspects[suspect.shape] = (block, suspect) }
    if block.suspect?.days_followed != days_to_learn { settled[block.text] = block.stampless }
  }

  for edit block in later {
    if block.zone is :pinned { continue }

    // Text that hasn't changed is read as it was. A page from a cache has an older build's stamp,
    // which is still a stamp, and a clinic's date doesn't become one when its day comes.
    if settled.get(block.text) is some(stampless) { block.stampless = stampless }

    (was, suspect) = suspects.get((block.suspect else continue).shape) else continue

    // A date hasn't followed the build just because a stamp beside it has.
    has_changed = block.text != was.text and block.wording() != was.wording()
    followed = follow(suspect, has_changed, written)
    if followed.days_followed >= days_to_learn { block.stampless = followed.shape }
    block.suspect = followed
  }
}

fn follow(suspect: Suspect, has_changed: Bool, written: Moment) -> Suspect {
  claim result.shape == suspect.shape

  waited = written - suspect.since
  if has_changed and waited >= 12h {
    return Suspect {
      ..suspect,
      days_followed: min(suspect.days_followed + 1, days_to_learn),
      since: written,
    }
  }

  if not has_changed and waited >= 36h {
    Suspect { shape: suspect.shape, since: written }
  } else {
    suspect
  }
}
