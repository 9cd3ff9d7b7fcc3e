// The folder that holds the ledger and what's published from it. Nothing else writes any file.
import bytes
import error
import io
import system
import tasks
import zone { Zone }
import ./date_list
import ./feed
import ./ledger { Event, Ledger }
import ./pages { Found }

pub type State {
  folder: Path,
  local: Zone,
  site_url: Text,
  pub readonly book: Ledger,
  _lock: io.Lock,
}

pub fn State.open(folder: Path, site: Path, site_url: Str) -> State {
  // The ledger is only read under the lock, and nothing is made until it's known to be outside the
  // site.
  claim before load(_) { io.lock returned _ }
  claim before io.make_folders(_, _) {
    every io.is_within(_, _) returned is_within { not is_within } and io.is_within.calls.size == 2
  }

  if io.is_within(folder, site) or io.is_within(site, folder) {
    fail error.other("the state folder has to be apart from the site, where a wipe can't reach it")
  }

  local = zone.local(system.time_zone())
  io.make_folders(folder)
  lock = io.lock("{folder}/", 0s) catch io.Error { reason: :busy, .. } {
    fail error.other("another lastupdated is using the state folder")
  }

  book = load(folder) catch io.Error { reason: :missing, .. } { Ledger {} }
  State { folder, local, site_url, book, _lock: lock }
}

pub fn load(folder: Path) -> Ledger {
  saved = io.read("{folder}/ledger")
  bytes.try_decode<Ledger>(saved) else fail error.other("the ledger is damaged, or is too new")
}

// The ledger is saved first, since the other files can be made again from it.
pub fn State.record(edit self, take build: List<Found>) -> List<Event> {
  claim before State.publish(_) { State.save(name: "ledger") returned _ }
  claim if succeeds { State.publish returned _ }

  // Each file is replaced whole, so a crash leaves the old one or the new one.
  claim never uses files except [io.save]

  events = @book.record(build, Clock.now())
  @save("ledger", bytes.encode(@book))
  @publish()
  events
}

pub fn State.publish(self) {
  claim never uses files except [io.save]

  @save("dates.json", date_list.render(@book.pages, @local))
  @save("feed.atom", feed.render(@book.entries(), @site_url))
}

// A signal lets the saves finish.
fn State.save(self, name: Str, contents: [u8]) {
  tasks.uncanceled(forever, () => io.save("{@folder}/{name}", contents))
}
