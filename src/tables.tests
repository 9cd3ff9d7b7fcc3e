import ./builds { build, printed }
import ./ledger { Ledger }

fn schedule(row: Str) -> Text {
  "<table><tr><th>Vaccine<th>2 months<th>4 months<tr>{row}</table>"
}

const early = "<td><p>Rotavirus</p><td><p>Dose 1</p><td><p></p>"
const late = "<td><p>Rotavirus</p><td><p></p><td><p>Dose 1</p>"

test "a dose that moves to another column is a change, and the history shows it" {
  (before, after, passage) = each(
    (early, late, "Dose 1"),
    ("<td>Polio<td colspan=2>Booster", "<td colspan=2>Polio<td>Booster", "Polio | Booster"),
  )

  var book = Ledger {}
  _ = build(edit book, 1, [("a", "<h1>Shots</h1>{schedule(before)}")])
  expect printed(build(edit book, 2, [("a", "<h1>Shots</h1>{schedule(after)}")])) == "changed a"
  change = book.pages[0].history.changes[0]
  expect change.removed() == [passage] and change.added() == [passage]
}
