// What the show and history commands print: the list of dates, or what's known of one page.
import printf
import zone { Zone }
import ./blocks { Block }
import ./date_list
import ./pages { Page }

pub fn list(all: [Page], local: Zone) -> Text {
  date_list.by_path(all).map(page => summary(page, local)).join("")
}

pub fn explain(page: Page, local: Zone) -> Text {
  summary(page, local) + page.blocks.map(block => line(block)).join("")
}

pub fn timeline(page: Page, local: Zone) -> Text {
  var text = ""
  for change in reverse page.history.changes {
    standing = if change.is_dismissed { "dismissed" } else { "changed" }
    text.add("{local.to_local(change.date).date}  {standing}\n")
    for passage in change.removed() { text.add("  - {printf.replace_control_chars(passage)}\n") }
    for passage in change.added() { text.add("  + {printf.replace_control_chars(passage)}\n") }
  }

  origin = page.origin()
  if origin.is_change { text.add("{local.to_local(origin.date).date}  changed\n") }
  if page.history.given is some(day) {
    text.add("{day}  given\n")
  } else if not origin.is_change {
    text.add("{local.to_local(origin.date).date}  first seen\n")
  }

  text
}

fn summary(page: Page, local: Zone) -> Text {
  dated = page.dated()
  basis = match dated {
    :changed(_) => "changed   "
    :given(_) => "given     "
    :first_seen(_) => "first seen"
  }

  status = if page.presence is :present { "" } else { " ({page.status()})" }
  "{dated.day(local)}  {basis}  {printf.replace_control_chars(page.path)}{status}\n"
}

fn line(block: Block) -> Text {
  role = if block.is_shared { "banner" } else { "own   " }
  wording = block.wording().replace(blocks.stamp_mask, "[build time]")
  "  {role}  {printf.replace_control_chars(wording)}\n"
}
