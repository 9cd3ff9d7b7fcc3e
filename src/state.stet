// The folder that holds the ledger and what's published from it. Nothing else writes any file.
//
// One watch or scan has the folder for as long as it runs. Other commands may change the ledger
// between its builds, so each takes a turn, and reads the ledger again once it has one.
import bytes
import error
import io
import system
import tasks
import zone { Zone }
import ./date_list
import ./feed
import ./ledger { Event, Ledger }
import ./pages { Found }
import ./upgrade

pub type State {
  folder: Path,
  local: Zone,
  site_url: Text,
  pub readonly book: Ledger = Ledger {},  // as of the last turn
  _folder_lock: io.Lock,
  _runner_lock: io.File,
}

// No other command changes the ledger until this is dropped.
pub type Turn { _lock: io.File }

pub fn State.open(folder: Path, site: Path, site_url: Str) -> State {
  // Nothing is made until it's known to be outside the site.
  claim before io.make_folders(_, _) {
    every io.is_within(_, _) returned is_within { not is_within } and io.is_within.calls.size == 2
  }

  if io.is_within(folder, site) or io.is_within(site, folder) {
    fail error.other("the state folder has to be apart from the site, where a wipe can't reach it")
  }

  local = zone.local(system.time_zone())
  io.make_folders(folder)
  folder_lock = keep_out_earlier_releases(folder)
  runner = io.open_to_write("{folder}/runner.lock", durable: false)
  runner.lock(0s) catch io.Error { reason: :busy, .. } { fail in_use() }
  State { folder, local, site_url, _folder_lock: folder_lock, _runner_lock: runner }
}

// Releases 1 to 5 lock the whole folder and take no turns, so they would save over a correction.
fn keep_out_earlier_releases(folder: Path) -> io.Lock {
  opened = io.Folder.open_to_read(folder)
  opened.lock(0s, shared: true) catch io.Error { reason: :busy, .. } { fail in_use() }
}

fn in_use() -> error.Error { error.other("another lastupdated is using the state folder") }

fn wait_for_turn(folder: Path) -> Turn {
  claim if succeeds { io.File.lock(shared: false) returned _ }

  file = io.open_to_write("{folder}/ledger.lock", durable: false)
  file.lock()
  Turn { _lock: file }
}

pub fn State.take_turn(edit self) -> Turn {
  // The ledger is only read under the lock.
  claim before load(_) { wait_for_turn returned _ }
  claim never uses files except [files.read, wait_for_turn]

  turn = wait_for_turn(@folder)
  @book = load(@folder) catch io.Error { reason: :missing, .. } { return turn }
  turn
}

pub fn load(folder: Path) -> Ledger {
  saved = io.read("{folder}/ledger")
  bytes.try_decode<Ledger>(saved) else fail error.other("the ledger is damaged, or is too new")
}

// Waits for any build that's being taken in. It needs no right to write in the folder.
pub fn load_when_idle(folder: Path) -> Ledger {
  file = io.open("{folder}/ledger.lock") catch io.Error { reason: :missing, .. } {
    return load(folder)
  }

  file.lock(shared: true)
  load(folder)
}

pub fn State.record(edit self, take _turn: Turn, take build: List<Found>) -> List<Event> {
  claim if succeeds { save_all returned _ }
  claim never uses files except [save_all]

  events = @book.record(build, Clock.now())
  @book.site_url = @site_url
  save_all(@folder, @book, @local)
  events
}

// It saves even if nothing has changed, which finishes a correction that a crash cut off.
pub fn correct<R: Owned, E>(folder: Path, correction: fn(edit Ledger, Zone) -> R fails E) -> R {
  claim before load(_) { wait_for_turn returned _ }
  claim if succeeds { save_all returned _ }
  claim never uses files except [files.read, keep_out_earlier_releases, wait_for_turn, save_all]

  // Nothing is made in a folder that isn't a state's, as the site's may be by mistake.
  if not io.exists("{folder}/ledger") and not io.exists("{folder}/ledger.lock") {
    fail io.error("{folder}/ledger", :missing)
  }

  local = zone.local(system.time_zone())
  _folder_lock = keep_out_earlier_releases(folder)
  _turn = wait_for_turn(folder)
  var book = load(folder)
  answer = correction(edit book, local)
  save_all(folder, book, local)
  answer
}

// Writes the list and the feed again, since a crash may have come after the ledger was saved.
pub fn State.republish(edit self, take _turn: Turn) {
  claim never uses files except [save_all, publish]

  is_new_url = @book.site_url != @site_url and not @book.pages.is_empty()
  @book.site_url = @site_url
  if is_new_url { save_all(@folder, @book, @local) } else { publish(@folder, @book, @local) }
}

// The ledger is saved first, since the other files can be made again from it.
fn save_all(folder: Path, book: Ledger, local: Zone) {
  claim before publish(_, _, _) { save(name: "ledger") returned _ }
  claim if succeeds { publish returned _ }

  // Each file is replaced whole, so a crash leaves the old one or the new one.
  claim never uses files except [files.read, io.save]

  save(folder, "ledger", bytes.encode(book))
  publish(folder, book, local)
}

fn publish(folder: Path, book: Ledger, local: Zone) {
  claim never uses files except [files.read, io.save]

  save(folder, "dates.json", date_list.render(book.pages, local))
  site_url = book.site_url else upgrade.published_url(folder) else return
  save(folder, "feed.atom", feed.render(book.entries(), site_url))
}

// A signal lets the saves finish.
fn save(folder: Path, name: Str, contents: [u8]) {
  tasks.uncanceled(forever, () => io.save("{folder}/{name}", contents))
}
