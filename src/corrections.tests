// These tests run the real main on a simulated machine, whose clock starts on 2027-03-01.
import io
import sim
import server/scenarios {
  CommandResult, check_all_or_nothing, check_concurrent, main_host, read_file, read_file_bytes,
  remove_file, run_command, start_command, wait, wait_for, write_file,
}
import ./commands { output_of, published, refusal, scanned, with_program }
import ./feed
import ./old_ledgers

const with_url = "--url https://health.example"

fn write_page(name: Str, related: Str, dose: Int = 500) {
  write_file(
    "site/{name}.html",
    "<html><h1>{name}</h1><p>For {name}, take {dose} mg.<p>Related: {related}</html>",
  )
}

// The pages were first seen on March 1, and flu's "Related:" line changed on March 2.
fn with_state(scene: fn()) {
  with_program(() => {
    write_page("flu", "Chills")
    write_page("gout", "Bunions")
    write_page("head lice", "Scabies")
    _ = scanned(with_url)
    wait(24h)
    write_page("flu", "Coughs")
    wait(1m)
    expect scanned(with_url) == "changed flu.html\n"
    scene()
  })
}

test "a given date is listed unless a change outranks it, and a later one replaces it"
    with scenarios {
  with_state(() => {
    atom = published("feed.atom")
    write_file("known", "\u{feff}2019-03-04 head lice.html\r\n \r\n2027-03-01 flu.html")
    expect output_of("backdate state known")
      == "dated head lice.html\nkept flu.html, since it has changed\n"
    expect published("dates.json")
      .contains(`"date":"2019-03-04","time":"2019-03-04T00:00:00.000Z","basis":"given"`)
    expect published("feed.atom") == atom
    expect output_of("history state flu.html").ends_with("Coughs\n2027-03-01  given\n")

    remove_file("site/head lice.html")
    _ = scanned(with_url)
    write_file("known", "2020-02-29 head lice.html\n")
    expect output_of("backdate state known") == "dated head lice.html\n"
    expect output_of("show state") == """
      2027-03-02  changed     flu.html
      2027-03-01  first seen  gout.html
      2020-02-29  given       head lice.html (missing)

      """
  })
}

test "a file with bad lines is refused whole, and each is named" with scenarios {
  with_state(() => {
    ledger = read_file_bytes("state/ledger")
    write_file(
      "known",
      """
        2019-03-04 gout.html

        2019-02-30 flu.html
        2019-3-4 flu.html
        2019-03-04
        2019-03-04 mumps.html
        2019-03-04 gout.html
        2027-03-02 flu.html
        """,
    )
    malformed = "expected a day, a space and a path, as in 2019-03-04 fever.html"
    expect run_command("backdate state known") == CommandResult {
      exit_code: 1,
      stderr: """
        lastupdated: line 3: {malformed}
        lastupdated: line 4: {malformed}
        lastupdated: line 5: {malformed}
        lastupdated: line 6: no page is listed at that path
        lastupdated: line 7: that path has already been given a day
        lastupdated: line 8: that day is after the page was first seen

        """,
    }

    expect read_file_bytes("state/ledger") == ledger
  })
}

test "a dismissed change leaves the list and the feed, until it's restored" with scenarios {
  with_state(() => {
    (list, atom) = (published("dates.json"), published("feed.atom"))
    for narrowed in [
      "related:",
      "Coughs",
      "Related: --page gout.html",
      "Related: --since 2027-03-03",
    ] {
      expect output_of("dismiss state {narrowed}") == ""
    }

    expect output_of("dismiss state Chills Coughs --since 2027-03-02") == "dismissed flu.html\n"
    expect output_of("dismiss state Related:") == "" and scanned(with_url) == ""
    expect not published("dates.json").contains("changed")
    expect not published("feed.atom").contains("<entry>")
    expect output_of("history state flu.html") == """
      2027-03-02  dismissed
        - Related: Chills
        + Related: Coughs
      2027-03-01  first seen

      """

    expect output_of("restore state Coughs") == ""
    expect output_of("restore state Related:") == "restored flu.html\n"
    expect published("dates.json") == list and published("feed.atom") == atom
  })
}

test "a changed number is only dismissed with --numbers, and a real edit never is" with scenarios {
  with_state(() => {
    wait(24h)
    write_page("flu", "COVID-19")
    write_page("gout", "Arthritis", dose: 400)
    _ = scanned(with_url)
    expect output_of("dismiss state Related:")
      == "dismissed flu.html\nkept flu.html, since a number changed\n"
    expect output_of("dismiss state Related: --numbers") == "dismissed flu.html\n"
    expect output_of("dismiss state Related:") == ""
    expect output_of("show state")
      .starts_with("2027-03-01  first seen  flu.html\n2027-03-03  changed")
    expect output_of("restore state Related: --since 2027-03-03") == "restored flu.html\n"
  })
}

test "an unlisted page exits with 1, and an empty text or a bad day with 2" with scenarios {
  with_state(() => {
    verb = each("dismiss", "restore")
    expect run_command("{verb} state a --page x.html") == refusal("no page has been seen at x.html")
    for wrong in ["", "''", "a ''", "a --since 2027-02-30", "a --since 2027-3-1"] {
      expect run_command("{verb} state {wrong}").exit_code == 2
    }

    expect run_command("restore state a --numbers").exit_code == 2
  })
}

test "a folder with no ledger is refused, and nothing is made in it" with scenarios {
  with_state(() => {
    write_file("known", "")
    verb = each("backdate", "dismiss", "restore", "history")
    expect run_command("{verb} {each("site", "nowhere")} known").exit_code == 1
    expect read_file("site/ledger.lock") is none and read_file("site/ledger") is none
  })
}

fn with_old_state(ledger: [u8], atom: [u8], scene: fn()) {
  with_program(() => {
    write_file("state/ledger", ledger)
    write_file("state/feed.atom", atom)
    write_file("known", "2019-03-04 flu.html\n2018-05-06 gout.html\n")
    scene()
  })
}

test "release 5's pages can be given dates, and its feed keeps its links" with scenarios {
  with_old_state(old_ledgers.flu, old_ledgers.flu_feed, () => {
    expect output_of("history state flu.html") == "2027-01-03  changed\n"
    expect output_of("history state gout.html") == "2027-01-01  first seen\n"
    expect output_of("backdate state known")
      == "kept flu.html, since it has changed\ndated gout.html\n"
    expect output_of("history state flu.html") == "2027-01-03  changed\n2019-03-04  given\n"
    expect published("feed.atom") == old_ledgers.flu_feed
  })
}

test "release 5's change is never dismissed, though a later one is" with scenarios {
  with_old_state(old_ledgers.flu, old_ledgers.flu_feed, () => {
    expect output_of("dismiss state Related: --numbers") == ""
    write_file("site/flu.html", "<title>Flu</title><p>Take 500 mg.<p>Related: Fever")
    expect scanned(with_url) == "changed flu.html\nvanished gout.html\n"
    expect output_of("dismiss state Related:") == "dismissed flu.html\n"
    expect output_of("history state flu.html").ends_with("Fever\n2027-01-03  changed\n")
    expect output_of("show state").starts_with("2027-01-03  changed     flu.html\n")
    expect published("feed.atom") == old_ledgers.flu_feed
  })
}

test "a prune shows in release 5's feed, whose other entries stay as they were" with scenarios {
  with_old_state(old_ledgers.gone, old_ledgers.gone_feed, () => {
    was = published("feed.atom")
    expect output_of("prune state") == "" and published("feed.atom") == was
    expect output_of("prune state --days 30").count("pruned") == 3
    atom = published("feed.atom")
    expect atom.count("<entry>") == 3 and not atom.contains("flu")
    for entry in atom.trim_suffix("</feed>\n").split_text("<entry>").list()[1..] {
      expect was.contains(entry)
    }
  })
}

test "it also shows if that feed's address had a character that spoiled its links" with scenarios {
  with_old_state(old_ledgers.gone, old_ledgers.gone_feed, () => {
    entry = feed.Entry { path: "flu.html", title: "", date: Clock.now(), excerpts: [], left_out: 0 }
    write_file("state/feed.atom", feed.render([entry], "\u{7}"))
    expect output_of("prune state --days 0").count("pruned") == 4
    atom = published("feed.atom")
    expect atom.contains(`href="/bites.html"`) and not atom.contains("flu")
  })
}

test "a correction is refused while a release from before histories has the folder" with scenarios {
  with_old_state(old_ledgers.flu, old_ledgers.flu_feed, () => {
    _lock = main_host().run_function(() => io.lock("state/") catch e { panic("{e}") })
    expect run_command("backdate state known").stderr
      == "lastupdated: another lastupdated is using the state folder\n"
  })
}

const corrections_to_try: [Str] = [
  "backdate state known",
  "dismiss state Related:",
  "restore state Related:",
]

// Each of those has something to do.
fn with_work(scene: fn()) {
  with_state(() => {
    write_file("known", "2019-03-04 gout.html\n2020-05-06 head lice.html\n")
    _ = output_of("dismiss state Related:")
    wait(24h)
    write_page("flu", "Colds")
    write_page("gout", "Arthritis")
    _ = scanned(with_url)
    scene()
  })
}

const reads: List<Text> = ["show state", "history state flu.html", "history state gout.html"]

test "whatever fails, a correction is saved whole or not at all" with scenarios {
  set_time_limit(120s)
  command = each(corrections_to_try)
  with_work(() => check_all_or_nothing(command, reads: reads))
}

test "a correction and another command at once act as if one ran after the other" with scenarios {
  (first, second) = each(
    ("scan site state", "dismiss state Related:"),
    ("dismiss state Related:", "scan site state"),
    ("backdate state known", "dismiss state Related:"),
    ("restore state Related:", "history state flu.html"),
  )
  with_work(() => {
    wait(24h)
    write_page("gout", "Diet")
    check_concurrent(first, second, reads: reads)
  })
}

test "a watcher keeps a correction, whenever that comes in its build" with scenarios {
  with_state(() => {
    watcher = start_command("watch site state --url https://sante.example --patience 10s")
    wait(1m)
    write_page("gout", "Bunions", dose: 400)
    operation = each(1..=120)
    (_, correction) = sim.pause_at_file_operation(
      operation,
      1m,
      () => wait_for(1m, () => not watcher.stdout().is_empty()),
      _ => {
        started = start_command("dismiss state Related:")
        wait(1s)
        started
      },
    )

    // So no operation was left out.
    if operation == 120 { expect correction is none }
    dismissal = correction else start_command("dismiss state Related:")
    expect dismissal.wait_for_exit(1m) == 0 and dismissal.stdout() == "dismissed flu.html\n"
    expect not published("feed.atom").contains("flu")

    write_page("head lice", "Scabies", dose: 400)
    wait(1m)
    expect watcher.stdout() == "changed gout.html\nchanged \"head lice.html\"\n"
    expect published("dates.json").count("first_seen") == 1
    expect published("feed.atom").count("https://sante.example/") == 2
    watcher.signal(:kill)
  })
}

test "a correction keeps the address of a watcher that hasn't yet taken in a build" with scenarios {
  with_state(() => {
    watcher = start_command("watch site state --url https://sante.example")
    wait(1s)
    atom = published("feed.atom")
    expect atom.contains("https://sante.example/flu.html")
    expect output_of("dismiss state Nothing") == "" and published("feed.atom") == atom
    watcher.signal(:kill)
  })
}

// Flu and head lice have gone.
fn with_missing_pages(scene: fn()) {
  with_state(() => {
    for name in ["flu", "head lice"] { remove_file("site/{name}.html") }
    expect scanned(with_url).count("vanished") == 2
    wait(24h)
    scene()
  })
}

test "whatever fails, a prune is saved whole or not at all" with scenarios {
  set_time_limit(120s)
  if each(true, false) {
    with_missing_pages(() => check_all_or_nothing("prune state --days 1", reads: ["show state"]))
  } else {
    with_old_state(old_ledgers.gone, old_ledgers.gone_feed, () => {
      check_all_or_nothing("prune state --days 0", reads: ["show state"])
    })
  }
}

test "a prune and another command at once act as if one ran after the other" with scenarios {
  other = each("scan site state", "prune state --days 0", "dismiss state Related:")
  with_missing_pages(() => {
    write_page("flu", "Coughs")
    check_concurrent("prune state --days 1", other, reads: reads)
  })
}

test "a prune shows at once while a watcher runs, and its next build keeps it" with scenarios {
  with_missing_pages(() => {
    watcher = start_command("watch site state --patience 10s")
    wait(1m)
    expect published("feed.atom").contains("flu")
    expect output_of("prune state --days 1") == "pruned flu.html\npruned head lice.html\n"
    expect not published("dates.json").contains("flu")
      and not published("feed.atom").contains("flu")

    write_page("gout", "Bunions", dose: 400)
    wait(1m)
    expect watcher.stdout() == "changed gout.html\n"
    expect published("dates.json").count("path") == 1 and not published("feed.atom").contains("flu")
    watcher.signal(:kill)
  })
}
