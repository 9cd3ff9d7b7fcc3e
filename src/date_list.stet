// The list of true update dates, as dates.json has it.
import json { Json }
import time
import zone { Zone }
import ./pages { Page }

type Basis = changed | given | first_seen

data Row is Json {
  path: Text,
  title: Text,
  date: time.Date,  // in the machine's time zone
  time: Text,
  basis: Basis,
  status: Text,
}

// One page is on each line, so that the list suits grep and diff too.
pub fn render(all: [Page], local: Zone) -> Text {
  lines = by_path(all).map(page => "  {json.encode(row(page, local))}")
  "[\n{lines.join(",\n")}\n]\n"
}

// The latest page at each path, unless it has been pruned.
pub fn by_path(all: [Page]) -> List<read Page> {
  claim every listed in result { is_latest(listed, all) and not listed.is_pruned }
  claim every at, page in all {
    if is_listed(all, at) {
      any listed in result { identical(listed, page) }
    }
  }

  latest_by_path(all).filter(page => not page.is_pruned)
}

fn latest_by_path(all: [Page]) -> List<read Page> {
  claim every page in all {
    any listed in result { listed.path == page.path }
  }

  claim every listed in result { is_latest(listed, all) }

  var listed = List<read Page>(), seen = Set<Text>()
  for at, page in all {
    invariant every each in listed { is_latest(each, all) }
    invariant every i in 0..at { seen.has(all[i].path) }
    invariant every path in seen {
      any each in listed { each.path == path }
    }

    if seen.add(page.path) { listed.push(page) }
  }

  listed.sort_by(page => page.path[..])
  listed
}

// The ledger has the latest page at a path before any others.
spec fn is_latest(page: Page, all: [Page]) -> Bool {
  any at, each in all {
    identical(each, page) and every i in 0..at { all[i].path != page.path }
  }
}

pub spec fn is_listed(all: [Page], at: Int) -> Bool {
  all.get(at) is some(page) and not page.is_pruned and every i in 0..at { all[i].path != page.path }
}

fn row(page: Page, local: Zone) -> Row {
  claim result.path == page.path and result.time == time.format(page.dated().moment(local))

  dated = page.dated()
  Row {
    path: page.path,
    title: page.title,
    date: dated.day(local),
    time: time.format(dated.moment(local)),
    basis: match dated {
      :changed(_) => :changed
      :given(_) => :given
      :first_seen(_) => :first_seen
    },
    status: page.status(),
  }
}
