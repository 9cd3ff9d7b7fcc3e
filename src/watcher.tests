// These tests run the watcher on a simulated machine, with its usual waits of 10 s and 15 min.
import io
import server/scenarios {
  HostProcess, main_host, read_file, run_command, start_command, wait, write_file,
}
import ./commands { with_program }

const names = ["a", "b", "c", "d"]

fn on_disk(change: fn() fails io.Error) {
  main_host().run_function(() => change() catch e { panic("{e}") })
}

fn write_page(folder: Str, name: Str, build: Int, dose: Int = 5) {
  write_file("{folder}/{name}.html", "<p>Build {build}<p>For {name}, take {dose} mg.")
}

// Page a gets `dose`.
fn write_site(folder: Str, build: Int, dose: Int = 5) {
  for name in names {
    write_page(folder, name, build, if name == "a" { dose } else { 5 })
  }
}

// Runs `scene` once the first build has been taken in, and expects the watcher to print `expected`
// from then on.
fn watching(expected: Str, scene: fn(HostProcess)) {
  with_program(() => {
    write_site("site", 1)
    watcher = start_command("watch site state")
    wait(1m)
    added = "added a.html\nadded b.html\nadded c.html\nadded d.html\n"
    expect watcher.stdout() == added

    scene(watcher)
    expect watcher.stdout().trim_prefix(added) == expected
    watcher.signal(:term)
    expect watcher.wait_for_exit(10s) is not none
  })
}

test "a wipe and a rebuild change only the page whose number changed" with scenarios {
  watching("changed a.html\n", _ => {
    on_disk(() => io.remove_tree("site"))
    wait(1h)
    write_site("site", 2, dose: 6)
    wait(30s)
  })
}

test "each new folder is followed after a swap" with scenarios {
  watching("changed a.html\nchanged a.html\n", _ => {
    write_site("next", 2, dose: 6)
    on_disk(() => {
      io.rename("site", "old")
      io.rename("next", "site")
    })

    wait(30s)
    write_site("old", 3, dose: 9)
    wait(30s)
    write_site("site", 4, dose: 7)
    wait(30s)
  })
}

test "a build that stalls after its first page isn't taken in" with scenarios {
  watching("", _ => {
    if each(true, false) { on_disk(() => io.remove_tree("site")) }
    write_page("site", "a", 2)
    wait(10m)
    for name in names[1..] { write_page("site", name, 2) }
    wait(20m)
  })
}

test "one page's edit is taken in when the watcher's patience is up" with scenarios {
  watching("changed b.html\n", watcher => {
    write_page("site", "b", 1, dose: 6)
    wait(14m)
    expect not watcher.stdout().contains("changed")
    wait(2m)
  })
}

test "a page that's rewritten all the time doesn't hold up the others" with scenarios {
  watching("changed a.html\n", _ => {
    write_site("site", 2, dose: 6)
    for _ in 0..20 {
      write_page("site", "d", 2)
      wait(4s)
    }
  })
}

test "nor does it once a build has written every page several times" with scenarios {
  watching("changed a.html\n", _ => {
    for second in 0..120 {
      if second < 40 { write_site("site", 2, dose: 6) }
      write_page("site", "d", 2)
      wait(1s)
    }
  })
}

test "a held page is decided after three days, though nothing more is written" with scenarios {
  expected = "held a.html, since it stops before its </html>\nchanged a.html\n"
  with_program(() => {
    write_file("site/a.html", "<html>5 mg</html>")
    watcher = start_command("watch site state --settle 1m --patience 73h")
    wait(5m)
    write_file("site/a.html", "6 mg")
    wait(5m)
    expect watcher.stdout().ends_with("since it stops before its </html>\n")
    wait(74h)
    expect watcher.stdout().ends_with(expected)
    watcher.signal(:kill)
  })
}

test "a second copy is refused, and a restart takes in what it missed" with scenarios {
  watching("", watcher => {
    expect run_command("scan site state").stderr
      == "lastupdated: another lastupdated is using the state folder\n"

    watcher.signal(:kill)
    wait(24h)
    write_site("site", 2, dose: 6)
    wait(48h)
    next = start_command("watch site state")
    wait(30s)
    expect next.stdout() == "changed a.html\n"
    expect (read_file("state/dates.json") else "").contains(`"date":"2027-03-02"`)
    next.signal(:kill)
  })
}

// Stands for another command, which keeps its turn with the ledger for as long as `scene` takes.
fn during_a_turn(scene: fn()) {
  _turn = main_host().run_function(() => io.lock("state/ledger.lock") catch e { panic("{e}") })
  scene()
}

test "history works while the watcher runs, and both wait their turn" with scenarios {
  watching("changed a.html\n", watcher => {
    expect run_command("history state a.html").stdout == "2027-03-01  first seen\n"

    var reader: HostProcess? = none
    during_a_turn(() => {
      reader = start_command("history state a.html")
      write_site("site", 2, dose: 6)
      wait(1m)
      expect reader?.exit_code() is none and not watcher.stdout().contains("changed")
    })

    wait(1m)
    expect reader?.exit_code() == 0
  })
}

test "a watcher that's waiting its turn stops at a signal" with scenarios {
  watching("", watcher => during_a_turn(() => {
    write_site("site", 2, dose: 6)
    wait(1m)
    watcher.signal(:term)
    expect watcher.wait_for_exit(1s) == 0
  }))
}

test "a watcher whose ledger is removed still has the dates" with scenarios {
  watching("changed a.html\n", _ => {
    on_disk(() => io.remove("state/ledger"))
    write_site("site", 2, dose: 6)
    wait(30s)
  })
}
