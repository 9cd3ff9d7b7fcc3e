// The times that were found in each block.
fn spans(source: Str) -> Text {
  document = documents.parse(source)
  found = mentions(document)
  List
    .filled_by(found.size, at => {
      found[at].map(each => document.blocks[at].text[each.start..each.end]).join(" + ")
    })
    .join(" / ")
}

test spans {
  "<tr><td>Flu<td>Jan 9, 2:03<td><td>1:15"              => "Jan 9, 2:03 + 1:15"
  "<tr><td>Jan 9 | 2:03<td>Jan 9<td>1:15"               => "Jan 9 | 2:03 + Jan 9 + 1:15"
  "<title>Built Jan 9 | 2:03 | Health</title>"          => "Jan 9 / 2:03 / "
  "<title>COVID-19 - March 3 :: Health</title>On Jan 9" => " / March 3 /  / Jan 9"
  "<title>Jan 9 | - Jan 9 - | 2:03</title>"             => "Jan 9 / Jan 9 / 2:03"
}

table Piece | text: Str {
  date      | "Jan 9"
  clock     | "2:03"
  space     | " "
  bar       | "|"
  hyphen    | "-"
  dash      | "–"
  colons    | "::"
  title     | "<title>"
  end_title | "</title>"
  cell      | "<td>"
  banner    | "<b class=banner>"
}

test "each block's times are in order, apart and inside it" (pieces: List<Piece>) {
  document = documents.parse(pieces.map(piece => piece.text).join(each("", " ")))
  found = mentions(document)
  expect found.size == document.blocks.size
  for at, block in document.blocks {
    var reached = 0
    for mention in found[at] {
      expect reached <= mention.start < mention.end <= block.text.size
      reached = mention.end
    }
  }
}
