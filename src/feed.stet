// The short feed of the passages that changed, and its form as an Atom file.
import diff
import markup
import system
import time
import xxh
import ./changes { Change, Excerpt }
import ./pages { Page }

pub const max_entries = 50
pub const max_excerpts = 10
const context_bytes = 150

pub data Entry {
  path: Text,
  title: Text,
  date: Moment,
  excerpts: List<Excerpt>,
  left_out: Int,  // how many more passages changed
}

fn Entry.of(change: Change) -> Entry {
  excerpts = copy change.excerpts.first_items(max_excerpts)
  left_out = change.excerpts.size - excerpts.size
  Entry { path: change.path, title: change.title, date: change.date, left_out, excerpts }
}

// The latest changes that count, newest first, along with any entries that no history has.
pub fn latest(all: [Page], others: [Entry]) -> List<Entry> {
  claim result.size
    == min(others.size + made_by(all).count(change => not change.is_dismissed), max_entries)

  counted = made_by(all).filter(change => not change.is_dismissed)
  newest = counted.sorted_by(change => (-change.date.micros(), change.path[..]))
  var entries = others + newest.first_items(max_entries).map(change => Entry.of(change))
  entries.sort_by(entry => -entry.date.micros())
  entries.truncate(max_entries)
  entries
}

// Each change once, as the page that made it has it, unless that page has been pruned.
fn made_by(all: [Page]) -> List<read Change> {
  var made = Map<(Str, Moment), (read Page, read Change)>()
  for page in all {
    if page.is_outgrown() { continue }
    for change in page.history.own_changes() {
      // An outgrown version that has returned shares its changes with the page that it had seemed
      // to become.
      key = (change.path[..], change.date)
      if made.get(key) is some((other, _)) and rank(other, change) >= rank(page, change) {
        continue
      }

      made[key] = (page, change)
    }
  }

  made.filter_map((_, (maker, change)) => if maker.is_pruned { none } else { change })
}

fn rank(page: Page, change: Change) -> (Moment, Bool) {
  (page.lineage.came_back else Moment.epoch(), page.path == change.path)
}

// `site_url` is what a page's path is added to, for its link.
pub fn render(entries: [Entry], site_url: Str) -> Text {
  base = site_url.trim_suffix("/")
  """
    <?xml version="1.0" encoding="utf-8"?>
    <feed xmlns="http://www.w3.org/2005/Atom">
    <id>{id_for(base)}</id>
    <title>Passages that changed</title>
    <author><name>lastupdated</name></author>
    <updated>{time.format(entries.first()?.date else Moment.epoch())}</updated>
    {entries.map(entry => entry.render(base)).join("")}</feed>

    """
}

const kept_in_links =
  ascii_set_where(c => c.is_letter() or c.is_digit() or c is '/' | '.' | '-' | '_')

fn Entry.render(self, base: Str) -> Text {
  link = "{base}/{system.raw_name_bytes(@path).percent_encode(kept_in_links)}"
  var content = @excerpts.map(excerpt => excerpt_html(excerpt))
  if @left_out > 0 {
    content.push("<p>And {@left_out.with_noun("more passage", "more passages")}.</p>")
  }

  """
    <entry>
      <id>{id_for("{link} {@date}")}</id>
      <title>{escaped(if @title.is_empty() { @path } else { @title })}</title>
      <link href="{escaped(link)}"/>
      <updated>{time.format(@date)}</updated>
      <content type="xhtml"><div xmlns="http://www.w3.org/1999/xhtml">
        {content.map(part => part.xml()).join("\n    ")}
      </div></content>
    </entry>

    """
}

// The two texts are given apart, so that a reader which drops the marks doesn't run two numbers
// together.
fn excerpt_html(excerpt: Excerpt) -> Html {
  if excerpt.before.is_empty() { return "<p>Added: <ins>{excerpt.after}</ins></p>" }
  if excerpt.after.is_empty() { return "<p>Removed: <del>{excerpt.before}</del></p>" }
  if excerpt.before == excerpt.after { return "<p>Moved to another column: {excerpt.after}</p>" }

  var was = List<Html>(), now = List<Html>()
  for segment in diff.words(excerpt.before, excerpt.after) {
    if segment.kind is :removed {
      was.push("<del>{segment.text}</del>")
    } else if segment.kind is :added {
      now.push("<ins>{segment.text}</ins>")
    } else {
      was.push("{shortened(segment.text)}")
      now.push("{shortened(segment.text)}")
    }
  }

  "<p>Was: {was}</p><p>Now: {now}</p>"
}

// Leaves out the middle of a long stretch that didn't change. It cuts at spaces, so never in a
// number.
fn shortened(text: Str) -> Text {
  if text.size <= 3 * context_bytes { return text }
  (start, _) = text.first_bytes(context_bytes).cut_last(' ')
  (_, end) = text.last_bytes(context_bytes).cut(' ')
  "{start} … {end else ""}"
}

fn escaped(text: Str) -> Text {
  html: Html = "{text}"
  html.xml()
}

pub fn id_for(name: Str) -> Text { "urn:lastupdated:{xxh.xxh64(name).hex(16)}" }
