// Decides when a build is finished, from listings of the site that are taken one after another.
import ./site { Version }

// How long the site has to be quiet.
pub data Waits {
  settle: Duration,    // after a build that wrote nearly every page
  patience: Duration,  // after any other change, which may be a build that has stalled
}

pub type Step = take_in | look_again | sleep

// A page that changes at this many looks is rewritten all the time, as a list of wait times may be.
const restless_looks = 3

pub type Progress {
  taken_in: Map<Text, Version>,
  expected_pages: Size,
  needs_second_look: Bool,
  pub readonly latest: Map<Text, Version>,
  rewrites: Map<Text, Int> = Map(),
  quiet_since: MonotonicTime,
}

// `taken_in` is what the ledger was made from. It `needs_second_look` if a page was left undecided.
pub fn Progress.new(
  take taken_in: Map<Text, Version>,
  recent_pages: Size,
  needs_second_look: Bool,
  now: MonotonicTime,
) -> Progress {
  expected_pages = max(recent_pages, taken_in.size)
  Progress { latest: taken_in, taken_in, expected_pages, needs_second_look, quiet_since: now }
}

pub fn Progress.observe(edit self, take listing: Map<Text, Version>, now: MonotonicTime) {
  changed = site.differences(@latest, listing)
  if not @restless().has_all(changed) { @quiet_since = now }
  for path in changed { @rewrites.increment(path) }
  @latest = listing
}

// These pages don't keep the others waiting. They're at most a tenth of the site, and have changed
// more often than all the rest, which a build may have written several times too.
pub fn Progress.restless(self) -> Set<Text> {
  most_first = @rewrites.values().sorted_by(looks => -looks)
  ordinary = max(most_first.get(max(1, @latest.size / 10)) else 0, restless_looks - 1)
  Set.of(@rewrites.filter_map((path, looks) => if looks > ordinary { copy path } else { none }))
}

pub fn Progress.is_out_of_patience(self, waits: Waits, now: MonotonicTime) -> Bool {
  now - @quiet_since >= waits.patience
}

pub fn Progress.next_step(self, waits: Waits, now: MonotonicTime) -> Step {
  // A wiped site is never taken in, and nor is one that has just been written to.
  claim if result is :take_in {
    @latest.size > 0 and now - @quiet_since >= min(waits.settle, waits.patience)
  }

  // A change isn't left waiting for ever.
  claim if @latest.size > 0 and @latest != @taken_in and now - @quiet_since >= waits.patience {
    result is :take_in
  }

  if @latest.is_empty() { return :look_again }
  if @latest == @taken_in {
    return if @needs_second_look and @is_out_of_patience(waits, now) { :take_in } else { :sleep }
  }

  written_pages = @latest.count((path, version) => @taken_in.get(path) != version)
  is_whole = written_pages >= @expected_pages - @expected_pages / 10
  is_settled = is_whole and now - @quiet_since >= waits.settle
  if is_settled or @is_out_of_patience(waits, now) { :take_in } else { :look_again }
}
