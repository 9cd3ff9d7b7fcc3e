// The editors' corrections. They only touch the pages' histories, which decide nothing in a build.
import printf
import system
import time { Date }
import zone { Zone }
import ./changes { Filter }
import ./ledger { Ledger }
import ./pages { Page }

pub table Verdict | verb: Str   | reason: Str {
  dated           | "dated"     | ""
  outranked       | "kept"      | ", since it has changed"
  dismissed       | "dismissed" | ""
  has_numbers     | "kept"      | ", since a number changed"
  restored        | "restored"  | ""
  pruned          | "pruned"    | ""
}

// What a correction or a prune did to a page.
pub data Outcome { path: Text, verdict: Verdict }

pub fn report(outcomes: [Outcome]) -> Text {
  outcomes
    .map(each => {
      "{each.verdict.verb} {printf.replace_control_chars(each.path)}{each.verdict.reason}\n"
    })
    .join("")
}

// Nothing differs but given dates, and which changes are dismissed.
spec fn is_correction_of(book: Ledger, was: Ledger) -> Bool {
  identical(book, Ledger { ..was, pages: book.pages })
    and book.pages.size == was.pages.size
    and every at, page in book.pages { page.is_correction_of(was.pages[at]) }
}

// With no `path`, it covers every listed page.
pub fn dismiss(
  edit book: Ledger,
  path: Text?,
  filter: Filter,
  includes_numbers: Bool,
) -> List<Outcome> {
  claim is_correction_of(book, old book)
  claim every at, page in book.pages {
    page.history.hides_only((old book).pages[at].history, filter, includes_numbers)
  }

  var outcomes = List<Outcome>()
  for at in chosen(book, path) {
    edit page = book.pages[at]
    dismissal = page.history.dismiss(filter, includes_numbers)
    if dismissal.has_dismissed {
      outcomes.push(Outcome { path: page.path, verdict: :dismissed })
    }

    if dismissal.has_kept {
      outcomes.push(Outcome { path: page.path, verdict: :has_numbers })
    }
  }

  outcomes
}

pub fn restore(edit book: Ledger, path: Text?, filter: Filter) -> List<Outcome> {
  claim is_correction_of(book, old book)

  var outcomes = List<Outcome>()
  for at in chosen(book, path) {
    edit page = book.pages[at]
    if page.history.restore(filter) {
      outcomes.push(Outcome { path: page.path, verdict: :restored })
    }
  }

  outcomes
}

// The pages' positions in the ledger, in path order.
fn chosen(book: Ledger, path: Text?) -> List<Size> {
  if path is some(wanted) { return [book.listed_at(wanted)] }
  positions(book.pages).values().sorted_by(at => book.pages[at].path[..])
}

pub table Fault | message: LogLine {
  malformed     | "expected a day, a space and a path, as in 2019-03-04 fever.html"
  unlisted      | "no page is listed at that path"
  repeated      | "that path has already been given a day"
  too_late      | "that day is after the page was first seen"
}

// Each faulty line's number, from 1.
pub data BadLines { faults: List<(Int, Fault)> }

// `file` has lines such as "2019-03-04 fever.html".
pub fn backdate(edit book: Ledger, file: [u8], local: Zone) -> List<Outcome> {
  claim is_correction_of(book, old book)
  claim if fails { identical(book, old book) }

  var outcomes = List<Outcome>()
  for (at, day) in known_days(book, file, local) {
    edit page = book.pages[at]
    page.history.give(day)
    verdict: Verdict = if page.dated() is :given(_) { :dated } else { :outranked }
    outcomes.push(Outcome { path: page.path, verdict })
  }

  outcomes
}

// Each line's day, with its page's position in the ledger.
fn known_days(book: Ledger, file: [u8], local: Zone) -> List<(Size, Date)> {
  listed = positions(book.pages)
  var days = List<(Size, Date)>(), faults = List<(Int, Fault)>(), seen = Set<Size>()
  for index, line in system.decode_file_name(file).trim_prefix("\u{feff}").lines() {
    if line.is_blank() { continue }
    (at, day) = read_line(line, listed) catch Fault(fault) {
      faults.push((index + 1, fault))
      continue
    }

    if not seen.add(at) {
      faults.push((index + 1, :repeated))
    } else if day > local.to_local(book.pages[at].origin().date).date {
      faults.push((index + 1, :too_late))
    } else {
      days.push((at, day))
    }
  }

  if not faults.is_empty() { fail BadLines { faults } }
  days
}

fn read_line(line: Str, listed: Map<Text, Size>) -> (Size, Date) {
  (start, some(path)) = line.cut(' ') else fail Fault.malformed
  day = Date.parse(start) else fail Fault.malformed
  (listed.get(path) else fail Fault.unlisted, day)
}

// Where each listed page is in the ledger, which has the latest at a path before any others.
fn positions(all: [Page]) -> Map<Text, Size> {
  var listed = Map<Text, Size>()
  for at, page in all {
    if not listed.has(page.path) { listed[page.path] = at }
  }

  listed.retain((_, at) => not all[at].is_pruned)
  listed
}
