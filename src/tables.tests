import ./builds { Site, build, dates_after, printed, with_content, with_text }
import ./feed
import ./ledger { Ledger }

fn schedule(row: Str) -> Text {
  "<table><tr><th>Vaccine<th>2 months<th>4 months<tr>{row}</table>"
}

const early = "<td><p>Rotavirus</p><td><p>Dose 1</p><td><p></p>"
const late = "<td><p>Rotavirus</p><td><p></p><td><p>Dose 1</p>"

test "a dose that moves to another column is a change, and the history shows it" {
  (before, after, passage) = each(
    (early, late, "Dose 1"),
    ("<td>Polio<td colspan=2>Booster", "<td colspan=2>Polio<td>Booster", "Polio | Booster"),
  )

  var book = Ledger {}
  _ = build(edit book, 1, [("a", "<h1>Shots</h1>{schedule(before)}")])
  expect printed(build(edit book, 2, [("a", "<h1>Shots</h1>{schedule(after)}")])) == "changed a"
  change = book.pages[0].history.changes[0]
  expect change.removed() == [passage] and change.added() == [passage]
  expect feed.render(book.entries(), "/").contains("Moved to another column: {passage}<")
}

// What a cell may hold.
table Filling | text: Str {
  plain       | "TEXT"
  paragraph   | "<p>TEXT</p>"
  open_block  | "<div>TEXT"
  list        | "<ul><li>TEXT</ul>"
  line        | "TEXT<br>"
  heading     | "<h3>TEXT</h3>"
  definition  | "<dl><dt>TEXT<dd>due</dl>"
  image       | "<p><img alt='TEXT'>"
  inner_table | "<table><tr><td>TEXT</table>"
}

type Span = Int where 0 <= it <= 3
type Position = Int where 0 <= it < 9

data Spans { columns: Span = 1, rows: Span = 1, has_gap: Bool = false }

// Three rows of three texts, each of which may have an empty cell before it.
data Chart { spans: [Spans; 9], filling: Filling, has_head: Bool }

// Where a cell holds bare text, an empty one beside it is part of the row's text.
fn Chart.has_gap(self, at: Int) -> Bool { @spans[at].has_gap and @filling is not :plain }

fn Chart.source(self) -> Text {
  var source = if @has_head { "<table><thead>" } else { "<table>" }
  for at, spans in @spans {
    if at == 3 and @has_head { source.add("</thead><tbody>") }
    if at % 3 == 0 { source.add("<tr>") }
    if @has_gap(at) { source.add("<td></td>") }
    content = @filling.text.replace("TEXT", "Dose {at}")
    source.add("<td colspan={spans.columns} rowspan={spans.rows}>{content}</td>")
  }

  source + "</table>"
}

// The column that a browser starts each text in, found by filling in the table's slots.
fn Chart.columns(self) -> List<Int> {
  var filled = Set<(Int, Int)>(), found = List<Int>()
  for at, spans in @spans {
    row = at / 3
    var column = 0
    while filled.has((row, column)) { column += 1 }
    if @has_gap(at) { filled.add((row, column)) }
    while filled.has((row, column)) { column += 1 }
    found.push(column)

    group_end = if @has_head and row == 0 { 1 } else { 3 }
    end = if spans.rows == 0 { group_end } else { min(row + spans.rows, group_end) }
    for down in row..end {
      for across in 0..max(spans.columns, 1) { filled.add((down, column + across)) }
    }
  }

  found
}

// Where a CHART may stand. The first cell's span changes along with it.
table Setting | text: Str                          | is_layout: Bool {
  alone       | "<h1>Shots</h1>CHART"              | false
  in_main     | "<main><h1>Shots</h1>CHART</main>" | false
  by_heading  | "<table><tr><td colspan=SPAN><td><h1>Shots</h1>CHART</table>" | false
  by_main     | "<table><tr><td colspan=SPAN><td>CHART<tr><td><main>Shots</main></table>" | false
  in_layout   | "<table><tr><td colspan=SPAN><td role=main>CHART</table>" | false
  as_layout   | "CHART"                            | true
}

test "a page has changed just if a browser puts some of its text in another column" (
  chart: Chart,
  at: Position,
  spans: Spans,
  setting: Setting,
) {
  var edited = chart
  edited.spans[at] = spans
  dated = dates_after([(chart, "1"), (edited, "2")].map(((shown, span)) => {
    var source = setting.text.replace("CHART", shown.source()).replace("SPAN", span)
    if setting.is_layout {
      source = source.trim_suffix("</table>") + "<tr><td><h1>Shots</h1>"
    }

    [("a", source)]
  }))

  has_moved = chart.columns() != edited.columns() and not setting.is_layout
  expect dated == if has_moved { "a=2" } else { "a=1" }
}

// Whether a dose is in the same column after each of these starts of a table.
fn stays(first: Str, second: Str) -> Bool {
  dates_after([first, second].map(start => [("a", "<table>{start}<td><p>Dose 1</table>")])) == "a=1"
}

test stays {
  "<tr><td colspan=2>", "<tr><td colspan=' +2px'>"                 => true
  "<tr><td>", "<tr><td colspan=-2>"                                => true
  "<tr><td colspan=1000>", "<tr><td colspan=99999999999999999999>" => true
  "<tr><td colspan=1000>", "<tr><td colspan=999>"                  => false
  "<tr><td>", "<tr><td></tr><td>"                                  => true
  "<tr><td>", "<tr><td></td><template><td></td></template>"        => true
  "<tr><td>", "<tr><td><table><tr><td><td></table>"                => true
  "<tr><td rowspan=9><tr>", "<tr><td rowspan=9><tbody><tr>"        => false
}

// Each page has a row of its own, with BANNER before it or after it.
fn with_banner(banner: Str, row: Str) -> Site {
  ["a", "b", "c", "d"].map(path => {
    own = "<td><p>Dose for {path}<td><table><tr><td>Booster for {path}</table>"
    table_row = row.replace("OWN", own).replace("BANNER", banner)
    ("{path}", "<h1>{path}</h1><table><tr>{table_row}<tr><td><p>Rest for {path}</table>")
  })
}

test "a banner in a table may change, move, arrive or go, even with a cell of its own" {
  rows = each(
    ["<td><p>BANNER</td>OWN", "<td><p>BANNER</td>OWN"],
    ["OWN<td><p>BANNER", "OWN<td><td><p>BANNER"],
    ["<td></td>OWN", "<td><p>BANNER</td>OWN"],
    ["OWN", "<td><p>BANNER</td>OWN"],
    ["OWN", "<td colspan=2 rowspan=2><p>BANNER</td>OWN"],
  )

  (first, second) = each((0, 1), (1, 0))
  expect dates_after([
    with_banner("Call 811", rows[first]),
    with_banner(each("Call 811", "Call 812"), rows[second]),
  ]) == "a=1 b=1 c=1 d=1"
}

test "a dose's move counts on the night that a banner beside it changes" {
  moved = with_banner("Call 812", "<td><p>BANNER<td></td>OWN")
  expect dates_after([
    with_banner("Call 811", "<td><p>BANNER</td>OWN"),
    with_banner("Call 812", "<td><p>BANNER</td>OWN")[..3] + moved[3..],
  ]) == "a=1 b=1 c=1 d=2"
}

test "a common dose has moved on the page that moves it alone, unless it's in a footer" {
  (start, date) = each(("", 2), ("<footer>", 1))
  expect dates_after([
    with_text("a b c d", start + schedule(early)),
    with_text("a b c", start + schedule(early)) + with_text("d", start + schedule(late)),
  ]) == "a=1 b=1 c=1 d={date}"
}

test "a page that was away may catch up with a banner's new column" {
  expect dates_after([
    with_content("a b c d", schedule(early)),
    with_content("a b c", schedule(late)),
    with_content("a b c d", schedule(late)),
  ]) == "a=1 b=1 c=1 d=1"
}

test "text may be put into a table, or taken out of one" {
  forms = [
    "<p>Rotavirus<p>Dose 1",
    "<table><tr>{early}</table>",
    "<table><tr><td><td><table><tr>{early}</table></table>",
  ]

  expect dates_after([[("a", each(forms))], [("a", each(forms))]]) == "a=1"
}
