// The list of true update dates, as dates.json has it.
import json { Json }
import time
import zone { Zone }
import ./pages { Page }

type Basis = changed | first_seen

data Row is Json {
  path: Text,
  title: Text,
  date: time.Date,  // in the machine's time zone
  time: Text,
  basis: Basis,
  status: Text,
}

// One page is on each line, so that the list suits grep and diff too.
pub fn render(all: [Page], local: Zone) -> Text {
  lines = by_path(all).map(page => "  {json.encode(row(page, local))}")
  "[\n{lines.join(",\n")}\n]\n"
}

// The latest page at each path.
pub fn by_path(all: [Page]) -> List<read Page> {
  var listed = List<read Page>()
  for page in all { listed.push(page) }
  listed.sort_by(page => page.path[..])
  listed.dedup_by(page => page.path[..])
  listed
}

fn row(page: Page, local: Zone) -> Row {
  Row {
    path: page.path,
    title: page.title,
    date: local.to_local(page.date).date,
    time: time.format(page.date),
    basis: if page.has_changed { :changed } else { :first_seen },
    status: page.status(),
  }
}
