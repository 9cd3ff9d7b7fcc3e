// lastupdated watch SITE STATE [--url URL] [--settle DURATION] [--patience DURATION]
// lastupdated scan SITE STATE [--url URL]
// lastupdated show STATE [PAGE]
// lastupdated history STATE PAGE
// lastupdated backdate STATE FILE
// lastupdated dismiss STATE TEXT... [--page PAGE] [--since DAY] [--numbers]
// lastupdated restore STATE TEXT... [--page PAGE] [--since DAY]
// lastupdated prune STATE [--days N]
//
// Gives each page in the folder SITE the date when its own substance last changed.
import cli
import error
import io
import sockets
import system
import time { Date }
import zone { Zone }
import ./changes { Filter }
import ./corrections
import ./display
import ./progress { Waits }
import ./pruning { Days }
import ./site
import ./state { State }
import ./watcher

// The site is only ever read.
claim never uses files except [
  files.read,
  io.File.lock,
  State.open,
  State.take_turn,
  State.record,
  State.republish,
  state.correct,
]

// Gives each page of a regenerated site the date when its own substance last changed.
type Command =
  | watch(site: cli.File, state: cli.File, WatchOptions)  // follow the site until stopped
  | scan(site: cli.File, state: cli.File, ScanOptions)  // take in one finished build
  | show(state: cli.File, page: Text?)  // print the dates, or how one page was read
  | history(state: cli.File, page: Text)  // print a page's changes, newest first
  | backdate(state: cli.File, file: cli.File)  // give pages the dates in a file
  | dismiss(state: cli.File, text: Texts, DismissOptions)  // discount changes that only touch TEXT
  | restore(state: cli.File, text: Texts, RestoreOptions)  // count such changes again
  | prune(state: cli.File, PruneOptions)  // take long-gone pages off the list

data WatchOptions {
  url: Text = "/",       // the site's address, for the feed's links
  settle: Wait = 10s,    // how long the site has to be quiet after a whole build
  patience: Wait = 15m,  // and after any other change, which may be a stalled build
}

type Wait = Duration where it > 0s, "has to be more than 0s"

data ScanOptions {
  url: Text = "/",  // the site's address, for the feed's links
}

type Texts = List<Wording> where it.size > 0
type Wording = Text where not it.is_empty(), "can't be empty"

data DismissOptions {
  page: Text?,    // only this page's changes
  since: Date?,   // only those on this day or later
  numbers: Bool,  // the numbers in those passages aren't the page's own
}

data RestoreOptions {
  page: Text?,   // only this page's changes
  since: Date?,  // only those on this day or later
}

data PruneOptions {
  days: Days = 90,  // how long a page has to have been missing
}

Command is cli.Cli

WatchOptions is cli.Cli {
  url as "--url URL", settle as "--settle DURATION", patience as "--patience DURATION"
}

ScanOptions is cli.Cli { url as "--url URL" }
DismissOptions is cli.Cli { page as "--page PAGE", since as "--since DAY" }
RestoreOptions is cli.Cli { page as "--page PAGE", since as "--since DAY" }
PruneOptions is cli.Cli { days as "--days N" }

fn watch(top: Path, folder: Path, options: WatchOptions) -> u8 {
  var kept = State.open(folder, top, options.url)
  waits = Waits { settle: options.settle, patience: max(options.patience, options.settle) }
  _ = sockets.until_signal([:int, :term, :hup], 30s, () => watcher.run(top, waits, edit kept))
  0
}

fn scan(top: Path, folder: Path, options: ScanOptions) -> u8 {
  var kept = State.open(folder, top, options.url)
  turn = kept.take_turn()
  reading = site.read_build(top) catch site.BeingWritten(_) {
    fail error.other("the site is still being written, so nothing was recorded")
  }

  for event in kept.record(turn, reading.build) { Console.line("{event}") }
  for problem in reading.problems { Log.line("lastupdated: {system.unquoted_line(problem)}") }
  if reading.problems.is_empty() { 0 } else { 1 }
}

fn show(folder: Path, path: Text?) -> u8 {
  book = state.load(folder)
  local = zone.local(system.time_zone())
  io.write_stdout(
    if path is some(wanted) {
      display.explain(book.pages[book.listed_at(wanted)], local)
    } else {
      display.list(book.pages, local)
    }
  )
  0
}

fn history(folder: Path, path: Str) -> u8 {
  book = state.load_when_idle(folder)
  local = zone.local(system.time_zone())
  io.write_stdout(display.timeline(book.pages[book.listed_at(path)], local))
  0
}

fn backdate(folder: Path, file: Path) -> u8 {
  lines = io.read(file)
  outcomes = state.correct(folder, (edit book, local) => {
    corrections.backdate(edit book, lines, local)
  }) catch corrections.BadLines(bad) {
    for (number, fault) in bad.faults { Log.line("lastupdated: line {number}: {fault.message}") }
    return 1
  }

  io.write_stdout(corrections.report(outcomes))
  0
}

fn dismiss(folder: Path, texts: Texts, options: DismissOptions) -> u8 {
  outcomes = state.correct(folder, (edit book, local) => {
    filter = filter_for(texts, options.since, local)
    corrections.dismiss(edit book, options.page, filter, options.numbers)
  })

  io.write_stdout(corrections.report(outcomes))
  0
}

fn restore(folder: Path, texts: Texts, options: RestoreOptions) -> u8 {
  outcomes = state.correct(folder, (edit book, local) => {
    corrections.restore(edit book, options.page, filter_for(texts, options.since, local))
  })

  io.write_stdout(corrections.report(outcomes))
  0
}

fn prune(folder: Path, days: Days) -> u8 {
  outcomes = state.correct(folder, (edit book, _) => pruning.prune(edit book, days, Clock.now()))
  io.write_stdout(corrections.report(outcomes))
  0
}

fn filter_for(texts: Texts, since: Date?, local: Zone) -> Filter {
  Filter { texts: texts.map(text => "{text}"), since: since.map(day => local.start_of_day(day)) }
}

fn run(command: Command) -> u8 {
  match command {
    :watch(top, folder, options) => watch(top.path(), folder.path(), options)
    :scan(top, folder, options) => scan(top.path(), folder.path(), options)
    :show(folder, page) => show(folder.path(), page)
    :history(folder, page) => history(folder.path(), page)
    :backdate(folder, file) => backdate(folder.path(), file.path())
    :dismiss(folder, texts, options) => dismiss(folder.path(), texts, options)
    :restore(folder, texts, options) => restore(folder.path(), texts, options)
    :prune(folder, options) => prune(folder.path(), options.days)
  }
}

fn main() -> u8 {
  command = cli.read<Command>("lastupdated") catch e { return cli.report(e) }
  run(command) catch e { io.report(1, "lastupdated: {e}") }
}
