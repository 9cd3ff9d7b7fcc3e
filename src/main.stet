// lastupdated scan SITE STATE [--url URL]
//
// Gives each page in the folder SITE the date when its own substance last changed.
import cli
import error
import io
import system
import ./site
import ./state { State }

// The site is only ever read.
claim never uses files except [files.read, State.open, State.record]

// Gives each page of a regenerated site the date when its own substance last changed.
type Command =
  | scan(site: cli.File, state: cli.File, ScanOptions)  // take in one finished build

data ScanOptions {
  url: Text = "/",  // the site's address, for the feed's links
}

Command is cli.Cli
ScanOptions is cli.Cli { url as "--url URL" }

fn scan(top: Path, folder: Path, options: ScanOptions) -> u8 {
  var kept = State.open(folder, top, options.url)
  reading = site.read_build(top) catch site.BeingWritten(_) {
    fail error.other("the site is still being written, so nothing was recorded")
  }

  for event in kept.record(reading.build) { Console.line("{event}") }
  for problem in reading.problems { Log.line("lastupdated: {system.unquoted_line(problem)}") }
  if reading.problems.is_empty() { 0 } else { 1 }
}

fn run(command: Command) -> u8 {
  match command {
    :scan(top, folder, options) => scan(top.path(), folder.path(), options)
  }
}

fn main() -> u8 {
  command = cli.read<Command>("lastupdated") catch e { return cli.report(e) }
  run(command) catch e { io.report(1, "lastupdated: {e}") }
}
