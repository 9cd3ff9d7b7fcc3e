// These tests run the real main on a simulated machine, whose clock starts on 2027-03-01.
import file_details
import sim
import server/scenarios {
  CommandResult, check_all_or_nothing, check_concurrent, main_host, read_file, remove_file,
  run_command, wait, write_file,
}
import ./builds { Site }
import ./commands { output_of, published, refusal, scanned, with_program }
import ./leaflets {
  Leaflet, burns, croup, fever, footer, gout, leaflet, lice, milder_fever, mumps, scanned_night,
  site_of, stamp_day, ticks, write_site, zika,
}

fn with_site(scene: fn()) {
  with_program(() => {
    write_file("site/flu.html", "<title>Flu</title><p>Take 500 mg.")
    write_file("site/kids/fever.html", "<title>Fever</title><p>Rest 2 days.")
    scene()
  })
}

fn listed(path: Str) -> Text {
  list = published("dates.json")
  copy (list.lines().first_where(line => line.contains("\"{path}\"")) else "")
}

fn has_date(path: Str, date: Str) -> Bool { listed(path).contains("\"date\":\"{date}\"") }

test "a scan lists each page's date" with scenarios {
  with_site(() => {
    for other in ["site/.next/a.html", "site/a.css"] { write_file(other, "text") }
    write_file("site/empty.html", "<html></html>")
    expect scanned() == "added flu.html\nadded kids/fever.html\n"
    expect listed("flu.html").contains(`"title":"Flu","date":"2027-03-01"`)
    expect listed("flu.html").contains(`"basis":"first_seen","status":"present"`)

    wait(48h)
    write_file("site/flu.html", "<title>Flu</title><p>Take 400 mg.")
    remove_file("site/kids/fever.html")
    expect scanned() == "changed flu.html\nvanished kids/fever.html\n"
    expect has_date("flu.html", "2027-03-03") and listed("flu.html").contains(`"basis":"changed"`)
    expect has_date("kids/fever.html", "2027-03-01")
    expect listed("kids/fever.html").contains(`"status":"missing"`)
    expect scanned() == ""

    expect run_command("scan site state --url https://health.example").exit_code == 0
    atom = published("feed.atom")
    expect atom.count("<entry>") == 1 and atom.contains("https://health.example/flu.html")
    expect atom.contains("Now: Take <ins>400</ins> mg.")
  })
}

test "a missing site, a state inside the site and a damaged ledger are refused" with scenarios {
  with_site(() => {
    expect run_command("scan nowhere state") == refusal(`"nowhere": no such file or folder`)
    expect run_command("scan site site/state")
      == refusal("the state folder has to be apart from the site, where a wipe can't reach it")
    expect run_command("scan site").exit_code == 2

    write_file("state/ledger", "rubbish")
    expect run_command("scan site state") == refusal("the ledger is damaged, or is too new")
    expect read_file("state/ledger") == "rubbish"
  })
}

test "a page that may not be read is reported, and the others are dated" with scenarios {
  with_site(() => {
    main_host().run_function(() => file_details.chmod("site/flu.html", 0) catch e { panic("{e}") })
    run = run_command("scan site state")
    expect run.exit_code == 1 and run.stdout == "added kids/fever.html\n"
    expect run.stderr.contains("flu.html")
  })
}

test "show prints the dates, and how a page was read" with scenarios {
  with_site(() => {
    write_file("site/flu.html", "<p>Call 811<p>Take 400 mg, as of March 1, 2027.")
    write_file("site/kids/fever.html", "<p>Call 811<p>Rest 2 days.")
    _ = scanned()
    expect output_of("show state flu.html") == """
      2027-03-01  first seen  flu.html
        banner  Call 811
        own     Take 400 mg, as of [build time].

      """

    wait(24h)
    write_file("site/flu.html", "<p>Call 811<p>Take 300 mg, as of March 2, 2027.")
    remove_file("site/kids/fever.html")
    _ = scanned()
    expect output_of("show state") == """
      2027-03-02  changed     flu.html
      2027-03-01  first seen  kids/fever.html (missing)

      """
    expect run_command("show state x.html") == refusal("no page has been seen at x.html")
  })
}

test "history prints a page's changes, newest first, wherever it has moved" with scenarios {
  with_site(() => {
    expect run_command("history state flu.html").exit_code == 1
    _ = scanned()
    expect output_of("history state flu.html") == "2027-03-01  first seen\n"

    wait(24h)
    write_file("site/flu.html", "<p>Stay home.<p>Take 400 mg.<p>Drink water.")
    _ = scanned()
    wait(24h)
    remove_file("site/flu.html")
    write_file("site/grippe.html", "<p>Stay home.<p>Take 400 mg.<p>Drink water.<p>Rest.")
    _ = scanned()
    expect output_of("history state grippe.html") == """
      2027-03-03  changed
        + Rest.
      2027-03-02  changed
        - Flu
        - Take 500 mg.
        + Stay home.
        + Take 400 mg.
        + Drink water.
      2027-03-01  first seen

      """
    expect run_command("history state x.html") == refusal("no page has been seen at x.html")
  })
}

// The site has changed since the last scan.
fn with_news(scene: fn()) {
  with_site(() => {
    _ = scanned()
    wait(24h)
    write_file("site/flu.html", "<title>Flu</title><p>Take 400 mg.")
    wait(1m)
    scene()
  })
}

test "whatever fails in a scan, the dates are the old ones or the new ones" with scenarios {
  // The ledger is compared through show, since it also has the time of the scan.
  with_news(() => check_all_or_nothing("scan site state", reads: ["show state"], ignored_files: [
    "state/ledger",
  ]))
}

test "two commands at once act as if one ran after the other" with scenarios {
  other = each("scan site state", "show state")
  with_news(() => {
    check_concurrent("scan site state", other, reads: ["show state"], busy: ["another lastupdated"])
  })
}

fn write_alert(level: Int) {
  for name in ["a", "b"] {
    write_file("site/{name}.html", "<p>Alert {level}<p>About {name}.")
  }
}

test "a scan never takes in a mix of two builds, whenever the next one is written" with scenarios {
  with_program(() => {
    write_alert(1)
    _ = scanned()
    wait(24h)
    write_alert(2)
    operation = each(1..=80)
    (run, rebuilt) = sim.pause_at_file_operation(
      operation,
      1m,
      () => run_command("scan site state"),
      _ => write_alert(3),
    )

    if operation == 80 { expect rebuilt is none }  // So no operation was left out.
    expect run == CommandResult { exit_code: 0 }
      or run == refusal("the site is still being written, so nothing was recorded")
    expect scanned() == ""
  })
}

// The figures are different on the third night.
fn stamped_site(night: Int) -> Site {
  (date, minute) = (stamp_day(night), night * 7 + 3)
  (opens, hours, dose, lab) = if night < 3 { (9, 2, 500, 15) } else { (8, 3, 400, 45) }
  site_of([
    leaflet("Burns", ["Last updated: {date} – 02:{minute}", "Cool the skin for 20 minutes."]),
    leaflet("Clinic", ["Hours updated {date} – {opens}:00 to 17:00", "Bring your health card."]),
    leaflet("Croup", ["Updated {date} (2:{minute + 1} a.m.)", "Sit your child upright."]),
    leaflet("Emergency", ["Wait as of {date} – {hours}:30", "The sickest are seen first."]),
    leaflet("Fever", ["Last updated: {date} | 2:{minute + 2} AM", "Take {dose} mg."]),
    leaflet("Lab", ["Fast before a blood test."])
      .with_markup("<table><tr><td>Updated {date}<td>1:{lab}</table>"),
    leaflet("Ticks", [
      "Generated 2025-03-0{night + 2} · 02:{minute + 3}:{minute + 20}",
      "Use tweezers.",
    ]),
  ])
}

test "a stamp's time of day changes no page, though a figure beside it does" with scenarios {
  with_program(() => {
    expect scanned_night(1, stamped_site(1)).count("added") == 7
    expect scanned_night(2, stamped_site(2)) == ""
    expect scanned_night(3, stamped_site(3))
      == "changed clinic.html\nchanged emergency.html\nchanged fever.html\nchanged lab.html\n"
  })
}

fn heat_warning(days: Int) -> Text { "<div>Heat warning for {days} days.</div>" }

test "a page that returns with a new dose, after the banner has changed, isn't held"
    with scenarios {
  with_program(() => {
    most: List<Leaflet> = [burns, croup, gout, mumps, zika]
    expect scanned_night(1, site_of(most + [fever, lice, ticks], heat_warning(2))).count("added")
      == 8
    expect scanned_night(2, site_of(most, heat_warning(3)))
      == "vanished fever.html\nvanished lice.html\nvanished ticks.html\n"
    expect scanned_night(3, site_of(most + [milder_fever], heat_warning(3)))
      == "returned fever.html\nchanged fever.html\n"
    expect scanned_night(4, site_of(most + [milder_fever, lice, ticks], heat_warning(4)))
      == "returned lice.html\nreturned ticks.html\n"

    expect has_date("fever.html", "2027-03-04") and has_date("lice.html", "2027-03-02")
    atom = published("feed.atom")
    expect atom.count("<entry>") == 1 and atom.contains("Now: Take <ins>400</ins> mg every")
    expect not atom.contains("Heat")
  })
}

test "a dose in an XHTML page counts, after an empty element or in a CDATA section" with scenarios {
  body = each("<script src='a.js'/><p>Take DOSE mg</p>", "<p><![CDATA[Take DOSE mg]]></p>")
  with_program(() => {
    for (dose, event) in [("5", "added"), ("6", "changed")] {
      write_file("site/a.xhtml", "<html><title>Flu</title>{body.replace("DOSE", dose)}</html>")
      expect scanned() == "{event} a.xhtml\n"
    }
  })
}

// Markup in which a reader sees the DOSE, and no 0.
table Passed   | is_xhtml: Bool | text: Str {
  script       | false          | "<script>b = '<p>0'</script><p>DOSE"
  menu         | false          | "<nav><ul><li>0</ul></nav><p>DOSE"
  comment      | false          | "<!-- <![CDATA[ 0 --><p>DOSE"
  crumb        | false          | "<p class=breadcrumb><a href=a><b>0<p>DOSE"
  crumb_item   | false          | "<ul><li class=breadcrumb><span>0<li>DOSE</ul>"
  crumb_cell   | false          | "<table><tr><td class=breadcrumb><i>0<td>DOSE</table>"
  head         | false          | "<table><thead data-lastupdated=ignore><tr><th>0<tbody><tr><td>DOSE</table>"
  body         | false          | "<table><tbody data-lastupdated=ignore><tr><td>0<tfoot><tr><td>DOSE</table>"
  caption      | false          | "<table><caption data-lastupdated=ignore>0<tr><td>DOSE</table>"
  anchor       | false          | "<div id=navigation>0</div><section id=navigation>DOSE</section>"
  empty_script | true           | "<script src='a>0.js'/><p>DOSE</p>"
  empty_style  | true           | "<style /><p>DOSE</p>"
  empty_menu   | true           | "<div><div class='breadcrumb'/>DOSE</div>"
  inner_empty  | true           | "<div class='breadcrumb'><div/>0</div><p>DOSE</p>"
  cdata        | true           | "<p><![CDATA[Under <a DOSE > b]]></p>"
  cdata_script | true           | "<script><![CDATA[ a = '</script>0' ]]></script><p>DOSE</p>"
}

type Passages = List<Passed> where it.size <= 6

test "the numbers that are read are just those that a reader sees" (passages: Passages)
    with scenarios {
  var source = "", seen = ""
  for at, passage in passages {
    source.add(passage.text.replace("DOSE", "{at + 1}"))
    seen.add("{at + 1}")
  }

  name = if passages.any(passage => passage.is_xhtml) { "a.xhtml" } else { "a.html" }
  with_program(() => {
    write_file("site/{name}", "<main><h1>Doses</h1>{source}</main>")
    _ = scanned()
    shown = output_of("show state {name}")
    (_, blocks) = shown.cut('\n')
    expect (blocks else "").bytes.filter(byte => byte.is_digit()) == seen.bytes
  })
}

fn with_alert(pages: [Leaflet]) -> Site {
  site_of(pages.map(page => page.replace("</h1>", "</h1><p>Heat warning: stay indoors.</p>")))
}

test "an alert in a build that dies changes no page, though a dose or a new line does"
    with scenarios {
  with_program(() => {
    write_site("site", site_of([burns, croup, fever, gout, lice, ticks]))
    expect scanned().count("added") == 6

    wait(24h)
    write_site("site", with_alert([burns, croup, milder_fever]))
    expect scanned() == """
      held burns.html, since its new text may be a banner, and the build didn't finish
      held croup.html, since its new text may be a banner, and the build didn't finish
      changed fever.html

      """

    wait(24h)
    write_site("site", with_alert([burns, croup, milder_fever, gout, lice]))
    write_site("site", with_alert([ticks.plus(["Keep the tick in a jar."])]))
    expect scanned() == "changed ticks.html\n"

    wait(1h)
    write_site("site", with_alert([gout.plus(["Drink plenty of water."])]))
    expect scanned() == "changed gout.html\n"
    expect has_date("burns.html", "2027-03-01") and has_date("lice.html", "2027-03-01")
  })
}

// The clinic's closure is extended to each night's build.
fn site_with_closure(night: Int, others: List<Leaflet>) -> Site {
  closure = "We are closed from March 1 to {stamp_day(night)}."
  site_of(others + [leaflet("Clinic", [closure, "Bring your health card."])], below: footer(night))
}

test "a page that fails or gives way keeps its date, and an extended closure doesn't"
    with scenarios {
  with_program(() => {
    full_croup =
      croup.plus(["Go to emergency if their lips turn blue or they struggle for each breath."])
    steady: List<Leaflet> = [
      gout.plus([
        "Beer, shellfish and sweet drinks can all bring on another attack within a day or so.",
      ]),
      lice.plus(["Wash pillowcases and hats in hot water, and check everyone else in the home."]),
    ]
    expect scanned_night(1, site_with_closure(1, steady + [full_croup, fever])).count("added") == 5

    failed = leaflet("Croup", ["Sorry, Croup failed to load."])
    expect scanned_night(2, site_with_closure(2, steady + [failed, zika.at("topic")])) == """
      added topic.html
      changed clinic.html
      held croup.html, since most of its text is gone
      vanished fever.html

      """

    expect scanned_night(3, site_with_closure(3, steady + [full_croup, fever.at("topic")]))
      == "changed clinic.html\nmoved fever.html to topic.html\nvanished topic.html\n"

    cut: List<Leaflet> = [gout, leaflet("Lice", ["Ask your pharmacist."])]
    expect scanned_night(4, site_with_closure(4, cut + [full_croup, fever.at("topic"), zika]))
      == """
        changed clinic.html
        changed gout.html
        held lice.html, since most of its text is gone
        moved topic.html to zika.html

        """

    expect has_date("croup.html", "2027-03-02") and has_date("zika.html", "2027-03-03")
    expect not published("feed.atom").contains("croup")
  })
}

// The "Related:" lines rotate on the second night, when ticks moves and fever's dose changes.
// Gout's advice changes on the third.
fn related_site(night: Int) -> Site {
  is_first = night == 1
  pages: List<(Leaflet, Text, Text)> = [
    (burns, "Blisters", "Sunburn"),
    (croup, "Coughs", "COVID-19"),
    (if is_first { fever } else { milder_fever }, "Chills", "Flu"),
    (
      if night < 3 { gout } else { gout.replace("joint", "joint for 2 days") },
      "Arthritis",
      "Bunions",
    ),
    (lice, "Scabies", "Scabies"),
    (if is_first { ticks } else { ticks.at("bites") }, "Lyme disease", "Rashes"),
  ]

  site_of(pages.map(((page, first, later)) => {
    page.plus(["Related: {if is_first { first } else { later }}"])
  }))
}

test "a template's slip is repaired, and the known dates come back" with scenarios {
  with_program(() => {
    expect scanned_night(1, related_site(1)).count("added") == 6
    write_file(
      "known.txt",
      "2019-03-04 ticks.html\r\n\r\n2021-11-30 fever.html\r\n2016-02-29 burns.html\r\n",
    )
    expect output_of("backdate state known.txt")
      == "dated ticks.html\ndated fever.html\ndated burns.html\n"

    expect scanned_night(2, related_site(2)) == """
      moved ticks.html to bites.html
      changed bites.html
      changed burns.html
      changed croup.html
      changed fever.html
      changed gout.html

      """
    expect output_of("dismiss state Related:") == """
      dismissed bites.html
      dismissed burns.html
      kept croup.html, since a number changed
      dismissed gout.html

      """

    write_file("bad.txt", "2010-01-01 bites.html\n2019-02-30 lice.html\n")
    refused = run_command("backdate state bad.txt")
    expect refused.exit_code == 1 and refused.stdout == "" and refused.stderr.contains("line 2")

    expect scanned_night(3, related_site(3)) == "changed gout.html\n"
    expect output_of("show state bites.html") == """
      2019-03-04  given       bites.html
        own     Ticks
        own     Pull straight out with fine tweezers.
        own     Wash each bite with soap afterwards.
        own     Related: Rashes

      """
    expect output_of("restore state Related: --page burns.html --since 2020-01-01")
      == "restored burns.html\n"
  })
}

const health_line = "<header>Health line: call 811</header>"

test "a closed clinic and a past campaign are pruned, and keep their dates if they return"
    with scenarios {
  with_program(() => {
    clinic = leaflet("Harbour Street clinic", ["Walk in on weekdays for travel vaccines."])
    campaign = leaflet("Autumn walking challenge", ["Log your steps to win a prize."])
    rest = site_of([burns, croup, fever, lice, ticks], health_line)
    going = site_of([clinic.at("clinics/harbour"), campaign.at("walk")], health_line)
    expect scanned_night(1, rest + going).count("added") == 7
    write_file(
      "known.txt",
      """
        2016-02-29 burns.html
        2014-05-01 clinics/harbour.html
        2018-11-20 croup.html
        2019-03-04 fever.html
        2012-09-10 lice.html
        2021-06-15 ticks.html
        2017-10-02 walk.html
        """,
    )
    expect output_of("backdate state known.txt").count("dated") == 7

    expect scanned_night(2, rest) == "vanished clinics/harbour.html\nvanished walk.html\n"
    expect output_of("prune state") == ""
    expect output_of("prune state --days 0") == "pruned clinics/harbour.html\npruned walk.html\n"
    expect listed("walk.html") == "" and scanned_night(3, rest) == ""
    expect output_of("show state") == """
      2016-02-29  given       burns.html
      2018-11-20  given       croup.html
      2019-03-04  given       fever.html
      2012-09-10  given       lice.html
      2021-06-15  given       ticks.html

      """
    for verb in ["history", "show"] {
      expect run_command("{verb} state walk.html") == refusal("no page has been seen at walk.html")
    }

    expect scanned_night(4, rest + [going[1]]) == "returned walk.html\n"
    expect has_date("walk.html", "2017-10-02") and listed("clinics/harbour.html") == ""
  })
}

test "prune waits 90 days unless it's told, and needs a ledger and a whole number" with scenarios {
  with_site(() => {
    for folder in ["state", "site"] { expect run_command("prune {folder}").exit_code == 1 }
    expect read_file("site/ledger.lock") is none

    _ = scanned()
    remove_file("site/flu.html")
    wait(240h)
    _ = scanned()
    for wrong in ["-1", "1.5", "1e2", "90d", "ten", "''", ""] {
      expect run_command("prune state --days {wrong}").exit_code == 2
    }

    wait(24h * 90 - 1m)
    expect output_of("prune state") == ""
    wait(1m)
    expect output_of("prune state --days 91") == ""
    expect output_of("prune state") == "pruned flu.html\n"
  })
}

fn flu_clinic(name: Str, address: Str) -> Leaflet {
  leaflet("{name} Clinic", [
    "Our nurses give flu shots to anyone over six months old.",
    "Bring your health card and wear short sleeves for the visit.",
    "Find us {address}.",
  ]).at(name.lower_ascii())
}

fn seasonal_pages(night: Int) -> List<Leaflet> {
  flu = leaflet("Flu", ["Get your shot each autumn at any pharmacy."])
  heat = leaflet("Heat", ["Stay indoors and check on older neighbours."])
  all: List<(Bool, Leaflet)> = [
    (night is 1 | 6, flu_clinic("North", "behind the arena")),
    (night == 3, flu_clinic("East", "upstairs at the library")),
    (night == 1, flu.at("season")),
    (night >= 3, heat.at("season")),
    (night >= 4, flu),
  ]

  all.filter_map(((is_built, page)) => if is_built { page } else { none })
}

// They drop their warning one by one, from the second night on.
fn drugs(night: Int) -> List<Leaflet> {
  all = [
    leaflet("Drug A", ["Swallow whole with food."]).at("drugs/a"),
    leaflet("Drug B", ["Shake the bottle first."]).at("drugs/b"),
    leaflet("Drug C", ["Keep it in the fridge."]).at("drugs/c"),
  ]

  warning = "<div class=alert>Not for children under 12.</div>"
  List.filled_by(all.size, at => all[at].with_markup(if night < at + 2 { warning } else { "" }))
}

// Their announced times change on the second night.
fn announcements(night: Int) -> List<Leaflet> {
  (day, announced) = (night + 2, min(night + 2, 4))
  (french_hour, hour) = if night == 1 { (9, 2) } else { (14, 6) }
  [
    leaflet("Vaccination", [
      "Mis à jour le {day} mars 2025 à 2 h 1{night}",
      "Clinique de jour le {announced} mars 2025 à {french_hour} h",
    ]).at("jour"),
    leaflet("Outbreak", [
      "Measles is spreading in the valley.",
      "Last updated {stamp_day(night)} at 2:1{night} a.m.",
      "Next update: March {announced}, 2025 at {hour} p.m.",
    ]),
  ]
}

// A dose changes column on the second night, and a booster on the fourth.
fn shots(night: Int) -> Leaflet {
  (dose, blank) = ("<td><p>Dose 1</p></td>", "<td><p></p></td>")
  rotavirus = if night == 1 { "{dose}{blank}" } else { "{blank}{dose}" }
  polio = if night < 4 {
    "<td>Polio<td colspan=2>Booster"
  } else {
    "<td colspan=2>Polio<td>Booster"
  }

  leaflet("Shots", []).with_markup("""
    <table><tr><th>Vaccine</th><th>2 months</th><th>4 months</th></tr>
    <tr><td><p>Rotavirus</p></td>{rotavirus}</tr><tr>{polio}</tr></table>
    """)
}

// Three pages are errors on the fifth night, and fever's dose changes on the sixth.
fn seasonal_site(night: Int) -> Site {
  remedies: List<Leaflet> = [burns, croup, if night < 6 { fever } else { milder_fever }, gout]
  pages = remedies + seasonal_pages(night) + drugs(night) + announcements(night) + [shots(night)]
  var site = site_of(pages, below: footer(night))
  if night == 5 {
    for edit page in site[..3] {
      problem = "Could not render /{page.0}: the connection to the database was refused."
      page.1 = "<html><h1>Error</h1><p>{problem}</html>"
    }
  }

  site
}

test "columns, last warnings and announced times count, and errors and returning pages don't"
    with scenarios {
  with_program(() => {
    expect scanned_night(1, seasonal_site(1)).count("added") == 12
    write_file("known.txt", "2019-03-04 north.html\n")
    expect output_of("backdate state known.txt") == "dated north.html\n"

    expect scanned_night(2, seasonal_site(2)) == """
      changed drugs/a.html
      changed jour.html
      changed outbreak.html
      changed shots.html
      vanished north.html
      vanished season.html

      """
    expect scanned_night(3, seasonal_site(3)) == """
      changed drugs/b.html
      moved north.html to east.html
      changed east.html
      returned season.html
      changed season.html

      """
    expect scanned_night(4, seasonal_site(4)) == """
      changed drugs/c.html
      moved season.html to flu.html
      changed shots.html
      vanished east.html

      """
    expect scanned_night(5, seasonal_site(5))
      == ["burns", "croup", "fever"]
        .map(name => {
          "held {name}.html, since it and other pages have all become the same text\n"
        })
        .join("")
    expect scanned_night(6, seasonal_site(6)) == "changed fever.html\nreturned north.html\n"
    expect output_of("history state north.html") == "2019-03-04  given\n"
    expect has_date("flu.html", "2027-03-02")
  })
}

// The pages in `priced` have a fee, which is marked as their own. Fever's render time is ignored.
fn marked_site(night: Int, priced: [Leaflet], others: [Leaflet]) -> Site {
  header = "<header>Call {if night < 3 { 811 } else { 812 }}</header>"
  fee = "<aside data-lastupdated=own>Fee: ${if night == 1 { 20 } else { 25 }}</aside>"
  render_time = "<p data-lastupdated=ignore>Render time: {11 + 3 * night} ms</p>"
  timed = others.map(page => page.replace("if needed.</p>", "if needed.</p>{render_time}"))
  site_of(priced, header, fee + footer(night)) + site_of(timed, header, footer(night))
}

test "a marked fee counts, and a cut-off page, a redirect, a copy and a swap change nothing"
    with scenarios {
  with_program(() => {
    not_pages: Site = [(".draft.html", "<p>Not ready yet."), ("style.css", "p \{ margin: 0 }")]
    first = marked_site(1, [burns, croup, ticks], [fever, gout, lice, mumps])
    expect scanned_night(1, first + not_pages)
      == "burns croup fever gout lice mumps ticks".words()
        .map(name => "added {name}.html\n")
        .join("")
    write_file("known.txt", "2019-03-04 fever.html\n")
    expect output_of("backdate state known.txt") == "dated fever.html\n"

    others: List<Leaflet> = [fever, mumps, lice.at("nits"), fever.at("print/fever")]
    redirect =
      ("lice.html", "<meta http-equiv=refresh content='0; url=nits.html'><p>This page has moved.")
    cut_off = (
      "gout.html",
      "<html><header>Call 811</header><main><h1>Gout</h1><p>Rest and raise the sore joint.",
    )
    expect scanned_night(2, marked_site(2, [burns, croup, ticks], others) + [redirect, cut_off])
      == """
        changed burns.html
        changed croup.html
        held gout.html, since it stops before its </html>
        moved lice.html to nits.html
        moved fever.html to print/fever.html
        changed ticks.html

        """
    expect output_of("show state print/fever.html") == """
      2019-03-04  given       print/fever.html
        banner  Call 811
        own     Fever
        own     Take 500 mg every six hours if needed.
        banner  Updated [build time]

      """
    expect output_of("dismiss state Fee: --numbers --page croup.html") == "dismissed croup.html\n"

    swapped = marked_site(3, [ticks.at("burns"), croup, burns.at("ticks")], others + [gout])
    expect scanned_night(3, swapped + [redirect])
      == "moved ticks.html to burns.html\nmoved burns.html to ticks.html\n"
    expect output_of("dismiss state Fee:")
      == "kept burns.html, since a number changed\nkept ticks.html, since a number changed\n"
    expect run_command("scan night3 night3/state")
      == refusal("the state folder has to be apart from the site, where a wipe can't reach it")
  })
}
