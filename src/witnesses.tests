import ./builds { Site, build, build_over, dates, dates_after, with_text }
import ./ledger { Ledger }

test "a build that dies as it writes over the last one doesn't advance the pages that it reached" {
  var book = Ledger {}
  _ = build(edit book, 1, with_text("a b c d e f g h", "<p>Alert 1"))
  _ = build_over(
    edit book,
    2,
    with_text("a b c", "<p>Alert 2"),
    with_text("d e f g h", "<p>Alert 1"),
  )
  _ = build(edit book, 3, with_text("a b c d e f g h", "<p>Alert 2"))
  expect dates(book).count("=1") == 8
}

test "nor does one that loses its database after two pages" {
  errors: Site = with_text("c d e f", "").map(((path, _)) => (path, "Can't reach the database"))
  expect dates_after([
    with_text("a b c d e f", "<p>Alert 1"),
    with_text("a b", "<p>Alert 2") + errors,
    with_text("a b c d e f", "<p>Alert 2"),
  ]).count("=1") == 6
}

test "a small section's new notice changes no date, though some of its pages are cut off or lost" {
  others = with_text("y/a y/b y/c y/d y/e y/f", "")
  broken = each(
    with_text("x/a x/b x/c", "<p>Level 2</html>") + with_text("x/d", ""),
    with_text("x/a x/b", "<p>Level 2</html>"),
  )

  expect dates_after([
    others + with_text("x/a x/b x/c x/d", "<p>Level 1</html>"),
    others + broken,
    others + with_text("x/a x/b x/c x/d", "<p>Level 2</html>"),
  ]).count("=1") == 10
}

// What a broken build does with a page.
type Fate = written | left | lost | error | cut_off | shell

type Section = List<Fate> where 3 <= it.size <= 7
type Sections = List<Section> where 1 <= it.size <= 3

table Layout | text: Str {
  bare       | "OWN<p>ALERT<p>NOTICE"
  on_top     | "<p>ALERT<p>NOTICEOWN"
  framed     | "<main>OWN</main><footer><p>ALERT<p>NOTICE</footer>"
  in_content | "<main>OWN<p>ALERT<aside>NOTICE</aside></main>"
}

table Revision | text: Str {
  same         | "Level 1 in PLACE"
  changed      | "Level 2 in PLACE"
  withdrawn    | ""
}

data Template { layout: Layout, alert: Revision = :same, notice: Revision = :same }

// It's over four times as long as the rest of its page.
fn advice(path: Str) -> Text { "<p>All about {path}.{" Rest.".repeat(45)}" }

fn Template.page(self, section: Int, at: Int) -> (Text, Text) {
  path = "{section}/{at}"
  body = @layout.text
    .replace("OWN", "<h1>{path}</h1>{advice(path)}")
    .replace("ALERT", @alert.text.replace("PLACE", "the province"))
    .replace("NOTICE", @notice.text.replace("PLACE", "section {section}"))
  (path, "<html>{body}</html>")
}

fn Template.site(self, sections: [Section]) -> Site {
  List
    .filled_by(sections.size, section => {
      List.filled_by(sections[section].size, at => @page(section, at))
    })
    .join([])
}

// Leaves out what no program could tell from a page's own edit: an error on fewer than three pages,
// and a section that has one new page among those that were left.
fn is_recognizable(sections: [Section]) -> Bool {
  sections.sum(fates => fates.count(fate => fate is :error)) is not 1 | 2
    and sections.all(fates => fates.count(fate => fate is :written) != 1 or not fates.has(:left))
}

fn check(sections: [Section], after: Template, before: Template = Template { layout: :bare }) {
  var book = Ledger {}, written = Site(), left = Site()
  _ = build(edit book, 1, before.site(sections))
  for section, fates in sections {
    for at, fate in fates {
      (path, source) = after.page(section, at)
      match fate {
        :written => written.push((path, source))
        :left => left.push(before.page(section, at))
        :lost => {}
        :error => written.push((path, "<html>Can't reach the database</html>"))
        :cut_off => written.push((path, "{source.cut_text("about").0}"))
        :shell => written.push((path, source.replace(advice(path), "")))
      }
    }
  }

  // The watcher looks again at a build that it has held.
  for _ in 0..2 { _ = build_over(edit book, 2, written, left) }
  events = build(edit book, 3, after.site(sections))
  expect events.all(event => event is :returned(_))
  expect dates(book).count("=1") == sections.sum(fates => fates.size)
}

test "a banner's change advances no page, whatever a broken build does with each" (
  sections: Sections,
  after: Template,
  first_layout: Layout,
) {
  if is_recognizable(sections) { check(sections, after, Template { layout: first_layout }) }
}

test "nor does its arrival" (sections: Sections, after: Template, first_layout: Layout) {
  // An alert that's added to just one page is taken for an edit by hand, wherever the others were
  // left.
  if sections.sum(fates => fates.count(fate => fate is :written)) == 1
      and sections.any(fates => fates.has(:left)) {
    return
  }

  (alert, notice) =
    each((Revision.withdrawn, Revision.same), (:same, :withdrawn), (:withdrawn, :withdrawn))
  if is_recognizable(sections) {
    check(sections, after, Template { layout: first_layout, alert, notice })
  }
}

test "that goes for every build of a section of four pages" {
  section: Section = [each(Fate.all), each(Fate.all), each(Fate.all), each(Fate.all)]
  sections: Sections = [section, List.filled(5, Fate.written)]
  if is_recognizable(sections) {
    before = Template { layout: :bare, notice: each(Revision.same, Revision.withdrawn) }
    check(sections, Template { layout: :bare, notice: :changed }, before)
  }
}

test "and for one whose new notice only counts as a banner because its errors count as one page" {
  sections: Sections = [
    [:written, :error, :left, :written, :written, :written],
    [:error, :error, :error, :lost, :lost],
    [:error, :lost, :error, :lost],
  ]

  check(sections, Template { layout: :bare, alert: :withdrawn, notice: :changed })
}

test "a page's own change in such a build counts at once" {
  var book = Ledger {}
  _ = build(
    edit book,
    1,
    with_text("a b c d e f", "<p>Alert 1") + with_text("g", "<p>5 mg<p>Alert 1"),
  )
  own = each("<p>6 mg", "<p>5 mg<p>Not with alcohol", "<p>")
  written = with_text("a b", "<p>Alert 2") + with_text("g", "{own}<p>Alert 2")
  events = build_over(edit book, 2, written, with_text("c d e f", "<p>Alert 1"))
  expect events == [:held("a", :unfinished), :held("b", :unfinished), :changed("g")]
}

test "so does one page's edit of a common line, when nothing else is written" {
  var book = Ledger {}
  _ = build(edit book, 1, with_text("a b c d", "<p>Open to 5"))
  left = with_text("b c d", "<p>Open to 5")
  expect build_over(edit book, 2, with_text("a", "<p>Open to 4"), left) == [:changed("a")]
}

test "and two pages' edit of it, if the files' times never move on" {
  var book = Ledger {}
  _ = build(edit book, 1, with_text("a b c d e", "<p>Open to 5"))
  site = with_text("a b", "<p>Open to 4") + with_text("c d e", "<p>Open to 5")
  expect build_over(edit book, 2, [], site) == [:changed("a"), :changed("b")]
}

test "and a new warning on a page that returns before the others that went with it" {
  expect dates_after([
    with_text("a b c d e f", "<p>Alert 1"),
    with_text("a b c d", "<p>Alert 2"),
    with_text("a b c d", "<p>Alert 2") + with_text("e", "<p>Not with alcohol<p>Alert 2"),
  ]) == "a=1 b=1 c=1 d=1 e=3"
}
