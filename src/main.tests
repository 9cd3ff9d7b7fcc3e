// These tests run the real main on a simulated machine, whose clock starts on 2027-03-01.
import file_details
import sim
import server/scenarios {
  CommandResult, check_all_or_nothing, check_concurrent, main_host, read_file, remove_file,
  run_command, wait, write_file,
}
import ./commands { output_of, published, refusal, scanned, with_program }

fn with_site(scene: fn()) {
  with_program(() => {
    write_file("site/flu.html", "<title>Flu</title><p>Take 500 mg.")
    write_file("site/kids/fever.html", "<title>Fever</title><p>Rest 2 days.")
    scene()
  })
}

fn listed(path: Str) -> Text {
  list = published("dates.json")
  copy (list.lines().first_where(line => line.contains("\"{path}\"")) else "")
}

fn has_date(path: Str, date: Str) -> Bool { listed(path).contains("\"date\":\"{date}\"") }

test "a scan lists each page's date" with scenarios {
  with_site(() => {
    for other in ["site/.next/a.html", "site/a.css"] { write_file(other, "text") }
    write_file("site/empty.html", "<html></html>")
    expect scanned() == "added flu.html\nadded kids/fever.html\n"
    expect listed("flu.html").contains(`"title":"Flu","date":"2027-03-01"`)
    expect listed("flu.html").contains(`"basis":"first_seen","status":"present"`)

    wait(48h)
    write_file("site/flu.html", "<title>Flu</title><p>Take 400 mg.")
    remove_file("site/kids/fever.html")
    expect scanned() == "changed flu.html\nvanished kids/fever.html\n"
    expect has_date("flu.html", "2027-03-03") and listed("flu.html").contains(`"basis":"changed"`)
    expect has_date("kids/fever.html", "2027-03-01")
    expect listed("kids/fever.html").contains(`"status":"missing"`)
    expect scanned() == ""

    expect run_command("scan site state --url https://health.example").exit_code == 0
    atom = published("feed.atom")
    expect atom.count("<entry>") == 1 and atom.contains("https://health.example/flu.html")
    expect atom.contains("Now: Take <ins>400</ins> mg.")
  })
}

test "a missing site, a state inside the site and a damaged ledger are refused" with scenarios {
  with_site(() => {
    expect run_command("scan nowhere state") == refusal(`"nowhere": no such file or folder`)
    expect run_command("scan site site/state")
      == refusal("the state folder has to be apart from the site, where a wipe can't reach it")
    expect run_command("scan site").exit_code == 2

    write_file("state/ledger", "rubbish")
    expect run_command("scan site state") == refusal("the ledger is damaged, or is too new")
    expect read_file("state/ledger") == "rubbish"
  })
}

test "a page that may not be read is reported, and the others are dated" with scenarios {
  with_site(() => {
    main_host().run_function(() => file_details.chmod("site/flu.html", 0) catch e { panic("{e}") })
    run = run_command("scan site state")
    expect run.exit_code == 1 and run.stdout == "added kids/fever.html\n"
    expect run.stderr.contains("flu.html")
  })
}

test "show prints the dates, and how a page was read" with scenarios {
  with_site(() => {
    write_file("site/flu.html", "<p>Call 811<p>Take 400 mg, as of March 1, 2027.")
    write_file("site/kids/fever.html", "<p>Call 811<p>Rest 2 days.")
    _ = scanned()
    expect output_of("show state flu.html") == """
      2027-03-01  first seen  flu.html
        banner  Call 811
        own     Take 400 mg, as of [build time].

      """

    wait(24h)
    write_file("site/flu.html", "<p>Call 811<p>Take 300 mg, as of March 2, 2027.")
    remove_file("site/kids/fever.html")
    _ = scanned()
    expect output_of("show state") == """
      2027-03-02  changed     flu.html
      2027-03-01  first seen  kids/fever.html (missing)

      """
    expect run_command("show state x.html") == refusal("no page has been seen at x.html")
  })
}

test "history prints a page's changes, newest first, wherever it has moved" with scenarios {
  with_site(() => {
    expect run_command("history state flu.html").exit_code == 1
    _ = scanned()
    expect output_of("history state flu.html") == "2027-03-01  first seen\n"

    wait(24h)
    write_file("site/flu.html", "<p>Stay home.<p>Take 400 mg.<p>Drink water.")
    _ = scanned()
    wait(24h)
    remove_file("site/flu.html")
    write_file("site/grippe.html", "<p>Stay home.<p>Take 400 mg.<p>Drink water.<p>Rest.")
    _ = scanned()
    expect output_of("history state grippe.html") == """
      2027-03-03  changed
        + Rest.
      2027-03-02  changed
        - Flu
        - Take 500 mg.
        + Stay home.
        + Take 400 mg.
        + Drink water.
      2027-03-01  first seen

      """
    expect run_command("history state x.html") == refusal("no page has been seen at x.html")
  })
}

// The site has changed since the last scan.
fn with_news(scene: fn()) {
  with_site(() => {
    _ = scanned()
    wait(24h)
    write_file("site/flu.html", "<title>Flu</title><p>Take 400 mg.")
    wait(1m)
    scene()
  })
}

test "whatever fails in a scan, the dates are the old ones or the new ones" with scenarios {
  // The ledger is compared through show, since it also has the time of the scan.
  with_news(() => check_all_or_nothing("scan site state", reads: ["show state"], ignored_files: [
    "state/ledger",
  ]))
}

test "two commands at once act as if one ran after the other" with scenarios {
  other = each("scan site state", "show state")
  with_news(() => {
    check_concurrent("scan site state", other, reads: ["show state"], busy: ["another lastupdated"])
  })
}

fn write_alert(level: Int) {
  for name in ["a", "b"] {
    write_file("site/{name}.html", "<p>Alert {level}<p>About {name}.")
  }
}

test "a scan never takes in a mix of two builds, whenever the next one is written" with scenarios {
  with_program(() => {
    write_alert(1)
    _ = scanned()
    wait(24h)
    write_alert(2)
    operation = each(1..=80)
    (run, rebuilt) = sim.pause_at_file_operation(
      operation,
      1m,
      () => run_command("scan site state"),
      _ => write_alert(3),
    )

    if operation == 80 { expect rebuilt is none }  // So no operation was left out.
    expect run == CommandResult { exit_code: 0 }
      or run == refusal("the site is still being written, so nothing was recorded")
    expect scanned() == ""
  })
}

// Builds these pages in a new folder a day later, and scans it. Each is a name and its body.
fn scanned_night(number: Int, site: List<(Text, Text)>) -> Text {
  wait(24h)
  for (name, body) in site {
    write_file("night{number}/{name}.html", "<html>{body}</html>\n")
  }

  wait(1m)
  output_of("scan night{number} state")
}

// The figures are different on the third night.
fn stamped_site(night: Int) -> List<(Text, Text)> {
  (date, minute) = ("March {night + 2}, 2025", night * 7 + 3)
  (opens, hours, dose, lab) = if night < 3 { (9, 2, 500, 15) } else { (8, 3, 400, 45) }
  site: List<(Text, Text)> = [
    ("burns", "<p>Last updated: {date} – 02:{minute}<p>Cool the skin for 20 minutes."),
    ("clinic", "<p>Hours updated {date} – {opens}:00 to 17:00<p>Bring your health card."),
    ("croup", "<p>Updated {date} (2:{minute + 1} a.m.)<p>Sit your child upright."),
    ("emergency", "<p>Wait as of {date} – {hours}:30<p>The sickest are seen first."),
    ("fever", "<p>Last updated: {date} | 2:{minute + 2} AM<p>Take {dose} mg."),
    ("lab", "<table><tr><td>Updated {date}<td>1:{lab}</table><p>Fast before a blood test."),
    ("ticks", "<p>Generated 2025-03-0{night + 2} · 02:{minute + 3}:{minute + 20}<p>Use tweezers."),
  ]

  site.map(((name, body)) => (name, "<main><h1>{name}</h1>{body}</main>"))
}

test "a stamp's time of day changes no page, though a figure beside it does" with scenarios {
  with_program(() => {
    expect scanned_night(1, stamped_site(1)).count("added") == 7
    expect scanned_night(2, stamped_site(2)) == ""
    expect scanned_night(3, stamped_site(3))
      == "changed clinic.html\nchanged emergency.html\nchanged fever.html\nchanged lab.html\n"
  })
}

fn warned_site(names: Str, days: Int, dose: Int) -> List<(Text, Text)> {
  names.words().map(name => {
    advice = if name == "fever" { "Take {dose} mg with a glass of water." } else { "About {name}." }
    ("{name}", "<div>Heat warning for {days} days.</div><main><h1>{name}</h1><p>{advice}</main>")
  })
}

test "a page that returns with a new dose, after the banner has changed, isn't held"
    with scenarios {
  with_program(() => {
    most = "asthma burns croup gout mumps"
    expect scanned_night(1, warned_site("{most} fever lice ticks", 2, 500)).count("added") == 8
    expect scanned_night(2, warned_site(most, 3, 500))
      == "vanished fever.html\nvanished lice.html\nvanished ticks.html\n"
    expect scanned_night(3, warned_site("{most} fever", 3, 400))
      == "returned fever.html\nchanged fever.html\n"
    expect scanned_night(4, warned_site("{most} fever lice ticks", 4, 400))
      == "returned lice.html\nreturned ticks.html\n"

    expect has_date("fever.html", "2027-03-04") and has_date("lice.html", "2027-03-02")
    atom = published("feed.atom")
    expect atom.count("<entry>") == 1 and atom.contains("Now: Take <ins>400</ins> mg with")
    expect not atom.contains("Heat")
  })
}

test "a dose in an XHTML page counts, after an empty element or in a CDATA section" with scenarios {
  body = each("<script src='a.js'/><p>Take DOSE mg</p>", "<p><![CDATA[Take DOSE mg]]></p>")
  with_program(() => {
    for (dose, event) in [("5", "added"), ("6", "changed")] {
      write_file("site/a.xhtml", "<html><title>Flu</title>{body.replace("DOSE", dose)}</html>")
      expect scanned() == "{event} a.xhtml\n"
    }
  })
}

// Markup in which a reader sees the DOSE, and no 0.
table Passed   | is_xhtml: Bool | text: Str {
  script       | false          | "<script>b = '<p>0'</script><p>DOSE"
  menu         | false          | "<nav><ul><li>0</ul></nav><p>DOSE"
  comment      | false          | "<!-- <![CDATA[ 0 --><p>DOSE"
  crumb        | false          | "<p class=breadcrumb><a href=a><b>0<p>DOSE"
  crumb_item   | false          | "<ul><li class=breadcrumb><span>0<li>DOSE</ul>"
  crumb_cell   | false          | "<table><tr><td class=breadcrumb><i>0<td>DOSE</table>"
  head         | false          | "<table><thead data-lastupdated=ignore><tr><th>0<tbody><tr><td>DOSE</table>"
  body         | false          | "<table><tbody data-lastupdated=ignore><tr><td>0<tfoot><tr><td>DOSE</table>"
  caption      | false          | "<table><caption data-lastupdated=ignore>0<tr><td>DOSE</table>"
  anchor       | false          | "<div id=navigation>0</div><section id=navigation>DOSE</section>"
  empty_script | true           | "<script src='a>0.js'/><p>DOSE</p>"
  empty_style  | true           | "<style /><p>DOSE</p>"
  empty_menu   | true           | "<div><div class='breadcrumb'/>DOSE</div>"
  inner_empty  | true           | "<div class='breadcrumb'><div/>0</div><p>DOSE</p>"
  cdata        | true           | "<p><![CDATA[Under <a DOSE > b]]></p>"
  cdata_script | true           | "<script><![CDATA[ a = '</script>0' ]]></script><p>DOSE</p>"
}

type Passages = List<Passed> where it.size <= 6

test "the numbers that are read are just those that a reader sees" (passages: Passages)
    with scenarios {
  var source = "", seen = ""
  for at, passage in passages {
    source.add(passage.text.replace("DOSE", "{at + 1}"))
    seen.add("{at + 1}")
  }

  name = if passages.any(passage => passage.is_xhtml) { "a.xhtml" } else { "a.html" }
  with_program(() => {
    write_file("site/{name}", "<main><h1>Doses</h1>{source}</main>")
    _ = scanned()
    shown = output_of("show state {name}")
    (_, blocks) = shown.cut('\n')
    expect (blocks else "").bytes.filter(byte => byte.is_digit()) == seen.bytes
  })
}

const heat = "<p>Heat warning: stay indoors.</p>"

fn write_advice(name: Str, top: Str, more: Str = "") {
  advice = match name {
    "Burns" => "Cool the skin for 20 minutes."
    "Croup" => "Sit your child upright."
    "Fever" => if top == "" { "Take 500 mg." } else { "Take 400 mg." }
    "Gout" => "Rest the sore joint."
    "Lice" => "Comb the hair while wet."
    else => "Use fine tweezers."
  }

  write_file(
    "site/{name.lower_ascii()}.html",
    "<html><main><h1>{name}</h1>{top}<p>{advice}</p>{more}</main></html>\n",
  )
}

test "an alert in a build that dies changes no page, though a dose or a new line does"
    with scenarios {
  with_program(() => {
    names: [Str] = ["Burns", "Croup", "Fever", "Gout", "Lice", "Ticks"]
    for name in names { write_advice(name, "") }
    expect scanned().count("added") == 6

    wait(24h)
    for name in names[..3] { write_advice(name, heat) }
    expect scanned() == """
      held burns.html, since its new text may be a banner, and the build didn't finish
      held croup.html, since its new text may be a banner, and the build didn't finish
      changed fever.html

      """

    wait(24h)
    for name in names[..5] { write_advice(name, heat) }
    write_advice("Ticks", heat, "<p>Keep the tick in a jar.</p>")
    expect scanned() == "changed ticks.html\n"

    wait(1h)
    write_advice("Gout", heat, "<p>Drink plenty of water.</p>")
    expect scanned() == "changed gout.html\n"
    expect has_date("burns.html", "2027-03-01") and has_date("lice.html", "2027-03-01")
  })
}

const croup = """
  <h1>Croup</h1><p>Croup is a viral infection that swells the windpipe and gives young children a
  barking cough.<p>Sit your child upright, keep them calm, and offer small drinks often through the
  night.<p>Go to emergency if their lips turn blue or they struggle for each breath.
  """

const fever = """
  <h1>Fever</h1><p>Take 500 mg with water, and rest in a cool room.<p>See a doctor if it lasts over
  three days.
  """

const gout =
  "<h1>Gout</h1><p>Rest the sore joint, raise it on a pillow, and put ice on it for 20 minutes."

const diet =
  "<p>Beer, shellfish and sweet drinks can all bring on another attack within a day or so."

const lice = """
  <h1>Lice</h1><p>Head lice are tiny insects that live on the scalp and spread when heads touch.
  <p>Comb the hair while wet, from the roots to the ends, and repeat this every third day.
  <p>Wash pillowcases and hats in hot water, and check everyone else who lives in the home.
  """

const zika = """
  <h1>Zika</h1><p>Mosquitoes spread this virus in warm countries.<p>Put off travel there while
  pregnant, and wear long sleeves.
  """

// The clinic's closure is extended to each night's build.
fn scanned_with_clinic(night: Int, others: List<(Text, Text)>) -> Text {
  date = "March {night + 2}, 2025"
  clinic = "<h1>Clinic</h1><p>We are closed from March 1 to {date}.<p>Bring your health card."
  scanned_night(night, (others + [("clinic", clinic)]).map(((name, body)) => {
    (name, "<main>{body}</main><footer><p>Updated {date}</footer>")
  }))
}

test "a page that fails or gives way keeps its date, and an extended closure doesn't"
    with scenarios {
  with_program(() => {
    steady: List<(Text, Text)> = [("gout", gout + diet), ("lice", lice)]
    expect scanned_with_clinic(1, steady + [("croup", croup), ("fever", fever)]).count("added") == 5

    failed = "<h1>Croup</h1><p>Sorry, Croup failed to load."
    expect scanned_with_clinic(2, steady + [("croup", failed), ("topic", zika)]) == """
      added topic.html
      changed clinic.html
      held croup.html, since most of its text is gone
      vanished fever.html

      """

    expect scanned_with_clinic(3, steady + [("croup", croup), ("topic", fever)])
      == "changed clinic.html\nmoved fever.html to topic.html\nvanished topic.html\n"

    cut: List<(Text, Text)> = [("gout", gout), ("lice", "<h1>Lice</h1><p>Ask your pharmacist.")]
    expect scanned_with_clinic(4, cut + [("croup", croup), ("topic", fever), ("zika", zika)]) == """
      changed clinic.html
      changed gout.html
      held lice.html, since most of its text is gone
      moved topic.html to zika.html

      """

    expect has_date("croup.html", "2027-03-02") and has_date("zika.html", "2027-03-03")
    expect not published("feed.atom").contains("croup")
  })
}

const ticks = """
  Use fine tweezers to pull the tick straight out.</p><p>Wash the bite with soap and water, and keep
  the tick in a jar.
  """

// The "Related:" lines rotate on the second night, when ticks moves and fever's dose changes.
fn related_site(night: Int) -> List<(Text, Text)> {
  (is_first, rest) = (night == 1, if night == 3 { " for 2 days" } else { "" })
  site: List<(Text, Text, Text, Text)> = [
    ("Burns", "Cool the skin for 20 minutes.", "Blisters", "Sunburn"),
    ("Croup", "Sit your child upright.", "Coughs", "COVID-19"),
    ("Fever", if is_first { "Take 500 mg." } else { "Take 400 mg." }, "Chills", "Flu"),
    ("Gout", "Rest the sore joint{rest}.", "Arthritis", "Bunions"),
    ("Lice", "Comb the hair while wet.", "Scabies", "Scabies"),
    ("Ticks", ticks, "Lyme disease", "Rashes"),
  ]

  site.map(((title, advice, first, later)) => {
    name = if title == "Ticks" and not is_first { "bites" } else { title.lower_ascii() }
    related = if is_first { first } else { later }
    (name, "<main><h1>{title}</h1><p>{advice}</p><p>Related: {related}</p></main>")
  })
}

test "a template's slip is repaired, and the known dates come back" with scenarios {
  with_program(() => {
    expect scanned_night(1, related_site(1)).count("added") == 6
    write_file(
      "known.txt",
      "2019-03-04 ticks.html\r\n\r\n2021-11-30 fever.html\r\n2016-02-29 burns.html\r\n",
    )
    expect output_of("backdate state known.txt")
      == "dated ticks.html\ndated fever.html\ndated burns.html\n"

    expect scanned_night(2, related_site(2)) == """
      moved ticks.html to bites.html
      changed bites.html
      changed burns.html
      changed croup.html
      changed fever.html
      changed gout.html

      """
    expect output_of("dismiss state Related:") == """
      dismissed bites.html
      dismissed burns.html
      kept croup.html, since a number changed
      dismissed gout.html

      """

    write_file("bad.txt", "2010-01-01 bites.html\n2019-02-30 lice.html\n")
    refused = run_command("backdate state bad.txt")
    expect refused.exit_code == 1 and refused.stdout == "" and refused.stderr.contains("line 2")

    expect scanned_night(3, related_site(3)) == "changed gout.html\n"
    expect output_of("show state bites.html") == """
      2019-03-04  given       bites.html
        own     Ticks
        own     Use fine tweezers to pull the tick straight out.
        own     Wash the bite with soap and water, and keep the tick in a jar.
        own     Related: Rashes

      """
    expect output_of("restore state Related: --page burns.html --since 2020-01-01")
      == "restored burns.html\n"
  })
}

table Leaflet | path: Str         | title: Str                 | advice: Str {
  burns       | "burns"           | "Burns"                    | "Cool the burn under running water for 20 minutes, and cover it loosely."
  croup       | "croup"           | "Croup"                    | "Keep the child calm and upright, and seek care if breathing is hard."
  fever       | "fever"           | "Fever"                    | "Take 500 mg every six hours, and drink plenty of fluids."
  lice        | "lice"            | "Head lice"                | "Comb wet hair with a fine comb, and repeat after a week."
  ticks       | "ticks"           | "Ticks"                    | "Pull the tick straight out with tweezers, and wash the bite."
  clinic      | "clinics/harbour" | "Harbour Street clinic"    | "Walk in on weekdays for travel vaccines, with your passport and itinerary."
  campaign    | "walk"            | "Autumn walking challenge" | "Join your neighbours on the river trail, and log your steps to win a prize."
}

fn leaflet_site(shown: [Leaflet]) -> List<(Text, Text)> {
  shown.map(each => {
    content = "<main><h1>{each.title}</h1><p>{each.advice}</p></main>"
    ("{each.path}", "<body><header>Health line: call 811</header>{content}</body>")
  })
}

test "a closed clinic and a past campaign are pruned, and keep their dates if they return"
    with scenarios {
  with_program(() => {
    expect scanned_night(1, leaflet_site(Leaflet.all)).count("added") == 7
    write_file(
      "known.txt",
      """
        2016-02-29 burns.html
        2014-05-01 clinics/harbour.html
        2018-11-20 croup.html
        2019-03-04 fever.html
        2012-09-10 lice.html
        2021-06-15 ticks.html
        2017-10-02 walk.html
        """,
    )
    expect output_of("backdate state known.txt").count("dated") == 7

    rest = leaflet_site(Leaflet.all[..5])
    expect scanned_night(2, rest) == "vanished clinics/harbour.html\nvanished walk.html\n"
    expect output_of("prune state") == ""
    expect output_of("prune state --days 0") == "pruned clinics/harbour.html\npruned walk.html\n"
    expect listed("walk.html") == "" and scanned_night(3, rest) == ""
    expect output_of("show state") == """
      2016-02-29  given       burns.html
      2018-11-20  given       croup.html
      2019-03-04  given       fever.html
      2012-09-10  given       lice.html
      2021-06-15  given       ticks.html

      """
    for verb in ["history", "show"] {
      expect run_command("{verb} state walk.html") == refusal("no page has been seen at walk.html")
    }

    expect scanned_night(4, rest + leaflet_site([:campaign])) == "returned walk.html\n"
    expect has_date("walk.html", "2017-10-02") and listed("clinics/harbour.html") == ""
  })
}

test "prune waits 90 days unless it's told, and needs a ledger and a whole number" with scenarios {
  with_site(() => {
    for folder in ["state", "site"] { expect run_command("prune {folder}").exit_code == 1 }
    expect read_file("site/ledger.lock") is none

    _ = scanned()
    remove_file("site/flu.html")
    wait(240h)
    _ = scanned()
    for wrong in ["-1", "1.5", "1e2", "90d", "ten", "''", ""] {
      expect run_command("prune state --days {wrong}").exit_code == 2
    }

    wait(24h * 90 - 1m)
    expect output_of("prune state") == ""
    wait(1m)
    expect output_of("prune state --days 91") == ""
    expect output_of("prune state") == "pruned flu.html\n"
  })
}

table Remedy | title: Str | advice: Str {
  burns      | "Burns"    | "Cool the skin under running water for 20 minutes.</p><p>Cover it loosely, and never use butter or ice."
  croup      | "Croup"    | "Sit your child upright and keep them calm.</p><p>Cold night air often settles the barking cough."
  fever      | "Fever"    | "Give plenty of fluids in a cool room.</p><p>Take DOSE mg every six hours if needed."
  gout       | "Gout"     | "Rest and raise the sore joint.</p><p>Attacks usually pass inside two weeks."
}

const flu_shots = """
  <p>Our nurses give flu shots to anyone over six months old.</p><p>Bring your health card and wear
  short sleeves for the visit.</p>
  """

fn seasonal_pages(night: Int) -> List<(Text, Text)> {
  flu = "<h1>Flu</h1><p>Get your shot each autumn at any pharmacy.</p>"
  heat_advice = "<h1>Heat</h1><p>Stay indoors and check on older neighbours.</p>"
  all: List<(Bool, Text, Text)> = [
    (night is 1 | 6, "north", "<h1>North Clinic</h1>{flu_shots}<p>Find us behind the arena.</p>"),
    (night == 3, "east", "<h1>East Clinic</h1>{flu_shots}<p>Find us upstairs at the library.</p>"),
    (night == 1, "season", flu),
    (night >= 3, "season", heat_advice),
    (night >= 4, "flu", flu),
  ]

  all.filter_map(((is_built, name, body)) => if is_built { (name, body) } else { none })
}

fn edited_pages(night: Int) -> List<(Text, Text)> {
  (day, announced) = (night + 2, min(night + 2, 4))
  (dose, french_hour, hour) = if night == 1 {
    ("<td><p>Dose 1</p></td><td><p></p></td>", 9, 2)
  } else {
    ("<td><p></p></td><td><p>Dose 1</p></td>", 14, 6)
  }

  polio = if night < 4 {
    "<td>Polio<td colspan=2>Booster"
  } else {
    "<td colspan=2>Polio<td>Booster"
  }

  warnings = [2, 3, 4].map(dropped => {
    if night < dropped { "<div class=alert>Not for children under 12.</div>" } else { "" }
  })

  [
    ("drugs/a", "<h1>Drug A</h1><p>Swallow whole with food.</p>{warnings[0]}"),
    ("drugs/b", "<h1>Drug B</h1><p>Shake the bottle first.</p>{warnings[1]}"),
    ("drugs/c", "<h1>Drug C</h1><p>Keep it in the fridge.</p>{warnings[2]}"),
    (
      "jour",
      """
        <h1>Vaccination</h1><p>Mis à jour le {day} mars 2025 à 2 h 1{night}</p>
        <p>Clinique de jour le {announced} mars 2025 à {french_hour} h</p>
        """,
    ),
    (
      "outbreak",
      """
        <h1>Outbreak</h1><p>Measles is spreading in the valley.</p><p>Last updated March {day}, 2025
        at 2:1{night} a.m.</p><p>Next update: March {announced}, 2025 at {hour} p.m.</p>
        """,
    ),
    (
      "shots",
      """
        <h1>Shots</h1><table><tr><th>Vaccine</th><th>2 months</th><th>4 months</th></tr>
        <tr><td><p>Rotavirus</p></td>{dose}</tr><tr>{polio}</tr></table>
        """,
    ),
  ]
}

// Three pages are errors on the fifth night, and fever's dose changes on the sixth.
fn scanned_with_seasons(night: Int) -> Text {
  remedies = Remedy.all.map(each => {
    advice = each.advice.replace("DOSE", if night < 6 { "500" } else { "400" })
    ("{each.name}", "<h1>{each.title}</h1><p>{advice}</p>")
  })

  scanned_night(
    night,
    (remedies + seasonal_pages(night) + edited_pages(night)).map(((name, body)) => {
      (
        name,
        if night == 5 and name is "burns" | "croup" | "fever" {
          "<h1>Error</h1><p>Could not render /{name}.html: the connection to the database was refused."
        } else {
          "<main>{body}</main><footer><p>Updated March {night + 2}, 2025</p></footer>"
        },
      )
    }),
  )
}

test "columns, last warnings and announced times count, and errors and returning pages don't"
    with scenarios {
  with_program(() => {
    expect scanned_with_seasons(1).count("added") == 12
    write_file("known.txt", "2019-03-04 north.html\n")
    expect output_of("backdate state known.txt") == "dated north.html\n"

    expect scanned_with_seasons(2) == """
      changed drugs/a.html
      changed jour.html
      changed outbreak.html
      changed shots.html
      vanished north.html
      vanished season.html

      """
    expect scanned_with_seasons(3) == """
      changed drugs/b.html
      moved north.html to east.html
      changed east.html
      returned season.html
      changed season.html

      """
    expect scanned_with_seasons(4) == """
      changed drugs/c.html
      moved season.html to flu.html
      changed shots.html
      vanished east.html

      """
    expect scanned_with_seasons(5)
      == ["burns", "croup", "fever"]
        .map(name => {
          "held {name}.html, since it and other pages have all become the same text\n"
        })
        .join("")
    expect scanned_with_seasons(6) == "changed fever.html\nreturned north.html\n"
    expect output_of("history state north.html") == "2019-03-04  given\n"
    expect has_date("flu.html", "2027-03-02")
  })
}
