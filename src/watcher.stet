// Follows the site, and takes in each build when it's finished.
//
// What happens is decided from listings alone. The kernel's events only say when to look, so it
// doesn't matter if some are lost, or describe a folder that has been swapped out.
import file_watch
import io
import system
import tasks
import unix
import ./progress { Progress, Waits }
import ./site { Leeway, Version }
import ./state { State, Turn }

// inotify doesn't report that a link was repointed, a parent was renamed or a disk was mounted.
const swap_check_interval = 2s

type Watcher { top: Path, waits: Waits, last_warning: Text = "" }

// Returns when the task is canceled. It only fails if the state can't be read or saved.
pub fn run(top: Path, waits: Waits, edit kept: State) {
  var watcher = Watcher { top, waits }
  first_turn = take_turn(edit kept) else return
  kept.republish(first_turn)

  // What was written while nobody was watching is known by its time.
  var unchanged = watcher.list()
  written = Set.of(kept.book.pages.map(page => (page.path, page.written)))
  unchanged.retain((path, version) => written.has((path, version.modified.moment())))
  var build = Progress.new(unchanged, kept.book.recent_pages(Clock.now()), true, Clock.monotonic())

  while not tasks.is_canceled() {
    build.observe(watcher.list(), Clock.monotonic())
    match build.next_step(waits, Clock.monotonic()) {
      :take_in => if not watcher.take_in(edit build, edit kept) { _ = tasks.sleep(waits.settle) }
      :look_again => _ = tasks.sleep(waits.settle)
      :sleep => watcher.wait_for_change(build.latest) catch e {
        watcher.warn("{e}, so the site is polled")
        _ = tasks.sleep(waits.settle)
      }
    }
  }
}

// Is none if the watcher is stopped while it waits.
fn take_turn(edit kept: State) -> Turn? {
  kept.take_turn() catch io.Error(failure) {
    if not tasks.is_canceled() { fail failure }
    none
  }
}

// A site that's missing is in the middle of a wipe or a swap.
fn Watcher.list(edit self) -> Map<Text, Version> {
  site.list(@top).pages catch e {
    @warn("waiting for the site: {e}")
    Map()
  }
}

// Returns false if the site couldn't be read, or turned out not to be finished.
fn Watcher.take_in(edit self, edit build: Progress, edit kept: State) -> Bool {
  turn = take_turn(edit kept) else return false
  skips_open_pages = build.is_out_of_patience(@waits, Clock.monotonic())
  reading = site.read_build(@top, Leeway { restless: build.restless(), skips_open_pages }) catch e {
    if e is io.Error(failure) { @warn("{failure}") }
    return false
  }

  build.observe(reading.listing.pages, Clock.monotonic())
  if build.next_step(@waits, Clock.monotonic()) is not :take_in { return false }

  events = kept.record(turn, take reading.build)
  for event in events { Console.line("{event}") }
  for problem in reading.problems { @warn(problem) }
  if reading.problems.is_empty() { @last_warning = "" }

  is_undecided = not reading.problems.is_empty() or events.any(event => event is :held(_, _))
  recent_pages = kept.book.recent_pages(Clock.now())
  build = Progress.new(take reading.listing.pages, recent_pages, is_undecided, Clock.monotonic())
  true
}

// It also returns when its patience is up, since a network disk may report nothing.
fn Watcher.wait_for_change(self, known: Map<Text, Version>) {
  watched = io.stat(@top) else return
  var watch = file_watch.watch_tree_filtered(@top, [], is_skipped)
  if site.list(@top).pages != known { return }

  deadline = Clock.monotonic() + @waits.patience
  while Clock.monotonic() < deadline and not tasks.is_canceled() {
    changes = tasks.limit_waits(swap_check_interval, () => watch.next_skipping(is_skipped))
    if changes is some(reported) and reported.any(change => may_matter(change)) { return }
    if not (io.stat(@top) else return).is_same_file(watched) { return }
  }
}

fn is_skipped(path: [u8], _is_folder: Bool) -> Bool {
  site.is_hidden(system.decode_file_name(path))
}

fn may_matter(change: unix.Change) -> Bool {
  change.is_folder or change.name.is_empty() or site.is_page(system.decode_file_name(change.name))
}

// Trouble that lasts is only reported once.
fn Watcher.warn(edit self, message: Str) {
  if message == @last_warning or tasks.is_canceled() { return }
  Log.line("lastupdated: {system.unquoted_line(message)}")
  @last_warning = message
}
