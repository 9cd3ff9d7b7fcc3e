import ./builds { Site, build, dates, dates_after, printed, prose, with_text }
import ./ledger { Event, Ledger }

test "a build that dies after one page doesn't pass off its new banner as that page's change" {
  var book = Ledger {}
  _ = build(edit book, 1, with_text("a b c d", "<p>Build 1"))
  expect build(edit book, 2, with_text("a", "<p>Build 2")).has(:held("a", :few_pages))
  _ = build(edit book, 3, with_text("a", "<p>Build 3"))
  _ = build(edit book, 4, with_text("a b c d", "<p>Build 4"))
  expect dates(book) == "a=1 b=1 c=1 d=1"
}

test "a real change in such a build is dated when the site is back" {
  expect dates_after([
    with_text("a", "<p>5 mg<p>Build 1") + with_text("b c", "<p>Build 1"),
    with_text("a", "<p>6 mg<p>Build 2"),
    with_text("a", "<p>6 mg<p>Build 3") + with_text("b c", "<p>Build 3"),
  ]) == "a=3 b=1 c=1"
}

test "a change isn't held just because other pages are missing" {
  expect dates_after([
    with_text("a", "<p>5 mg<p>Call 811") + with_text("b c", "<p>Call 811"),
    with_text("a", "<p>6 mg<p>Call 811"),
  ]) == "a=2"
}

test "a maintenance page, or an error in place of every page, changes no date" {
  site = with_text("a b c", "<p>Call 811")
  errors: Site = site.map(((path, _)) => (path, "Can't reach the database"))
  expect dates_after([site, [("a", "Down for maintenance")], site]) == "a=1 b=1 c=1"
  expect dates_after([site, errors, errors, site]) == "a=1 b=1 c=1"
}

test "a page that was cut off keeps its date if it returns whole" {
  whole = "<html><p>Take 500 mg a day</p></html>"
  expect dates_after([[("a", whole)], [("a", whole[..each(10..30)])], [("a", whole)]]) == "a=1"
}

test "a change that's still there after three days counts" {
  var book = Ledger {}
  _ = build(edit book, 1, [("a", "<html>5 mg</html>")])
  for number in 2..=4 {
    expect build(edit book, number, [("a", "6 mg")]) == [:held("a", :cut_short)]
  }

  expect build(edit book, 5, [("a", "6 mg")]) == [:changed("a")]
}

// A build of a portal with eight pages, which knows every banner that each of them has shown.
data Night { is_built: [Bool; 8], has_new_banner: Bool }

type Recent = List<Night> where it.size <= 2
type Past = List<Night> where it.size <= 7
type PageNumber = Int where 0 <= it < 8

data Portal {
  others: Site,  // pages that are always there, and never have the banner
  book: Ledger = Ledger {},
  night: Int = 0,
  banner: Int = 0,
  shown: List<List<Int>> = List.filled(8, List<Int>()),
}

// `dosed` is the page that has a new dose.
fn Portal.publish(edit self, night: Night, dosed: PageNumber? = none) -> List<Event> {
  @night += 1
  if night.has_new_banner { @banner += 1 }
  var site = copy @others
  for at, is_built in night.is_built {
    if not is_built { continue }
    dose = if dosed == at { 400 } else { 500 }
    site.push(
      ("{at}", "<p>Level {@banner}<main><h1>Topic {at}</h1>For {at}, take {dose} mg.</main>")
    )
    @shown[at].push(@banner)
  }

  build(edit @book, @night, site)
}

// Its first build is whole, and each later one has enough pages to show what the banner is.
fn portal_after(nights: [Night], others: Site) -> Portal {
  var portal = Portal { others }
  _ = portal.publish(Night { is_built: [true; 8], has_new_banner: false })
  for night in nights {
    var sound = night
    for at in 5..8 { sound.is_built[at] = true }
    expect not portal.publish(sound).any(event => event is :changed(_) | :held(_, _))
  }

  portal
}

test "a new dose is held just when its banner has changed and most pages that had it are missing" (
  nights: Recent,
  last: Night,
  page: PageNumber,
  has_others: Bool,
) {
  var portal =
    portal_after(nights, with_text(if has_others { "a b c d e f g h i" } else { "" }, ""))
  banner = portal.shown[page].last() else panic("the first build is whole")
  var night = last
  night.is_built[page] = true
  events = portal.publish(night, dosed: page)

  var present = 0, missing = 0
  for at, banners in portal.shown {
    if not banners.has(banner) { continue }
    if night.is_built[at] { present += 1 } else { missing += 1 }
  }

  is_doubtful = banner != portal.banner and missing > present
  expect events.has(:held("{page}", :few_pages)) == is_doubtful
  expect events.has(:changed("{page}")) == not is_doubtful
  expect portal.book.entries().any(entry => entry.path == "{page}") == not is_doubtful
}

test "a new dose counts at once if half the pages are there, however long its page was away" (
  nights: Past,
  last: Night,
) {
  var portal = portal_after(nights, []), night = last
  for at in [0, 5, 6, 7] { night.is_built[at] = true }
  expect portal.publish(night, dosed: 0).has(:changed("0"))
}

test "the same goes for a ledger that was recorded without the pages' former banners" {
  most = [false, false, false, true, true, true, true, true]
  var portal = portal_after([Night { is_built: most, has_new_banner: true }], [])
  for edit page in portal.book.pages { page.losses.banners.clear() }

  // Another page's return mustn't make it look like the only one that had the banner.
  var night = Night { is_built: most, has_new_banner: false }
  night.is_built[1] = each(false, true)
  _ = portal.publish(night)
  night.is_built[0] = true
  night.is_built[1] = false
  expect portal.publish(night, dosed: 0).has(:changed("0"))
}

test "former banners aren't kept once no recent page has them" {
  nights = List.filled(7, Night { is_built: [false; 8], has_new_banner: true })
  expect portal_after(nights, []).book.pages.all(page => page.losses.banners.size <= 1)
}

test "builds that die after their first page change no date, however long that page was away" (
  nights: Past,
  page: PageNumber,
  has_new_banner: Bool,
) {
  var portal = portal_after(nights, []), is_built = [false; 8]
  is_built[page] = true
  for _ in 0..2 { _ = portal.publish(Night { is_built, has_new_banner }) }
  _ = portal.publish(Night { is_built: [true; 8], has_new_banner })
  expect dates(portal.book) == "0=1 1=1 2=1 3=1 4=1 5=1 6=1 7=1"
}

test "a page that's cut off in its footer one night, and in its text the next, keeps its date" {
  (whole, others) = (with_text("a", "<footer>Call 811</footer></html>"), "<footer>Call 811</html>")
  nights = [whole, with_text("a", ""), [("a", "<h1>a</h1><p>All ab")], whole]
  expect dates_after(nights.map(page => page + with_text("b c", others))) == "a=1 b=1 c=1"
}

const leaflet = """
  <html><header>Call 811</header><main><h1>NAME</h1><p>For NAME, take 500 mg.<p>Ask a nurse.</main>
  <footer>Health portal</footer><script>count()</script></html>
  """

// Where a page is cut off. It has its first words by then, or it would count as missing.
type Cut = Int where 20 <= it < leaflet.size - 6
type Cuts = List<[Cut?; 4]> where it.size <= 3

test "pages keep their dates, wherever they're cut off on each of three nights" (nights: Cuts) {
  whole: Site = ["a", "b", "c", "d"].map(name => ("{name}", leaflet.replace("NAME", name)))
  broken = nights.map(cuts => {
    List.filled_by(4, at => (whole[at].0, "{whole[at].1.first_bytes(cuts[at] else leaflet.size)}"))
  })

  expect dates_after([whole] + broken + [whole]) == "a=1 b=1 c=1 d=1"
}

test "a page that has done without its </html> for three days isn't held for that" {
  (unchanged_nights, date) = each((3, "a=1"), (4, "a=6"))
  unclosed: List<Site> = List.filled(unchanged_nights, [("a", "5 mg")])
  expect dates_after([[("a", "<html>5 mg</html>")]] + unclosed + [[("a", "6 mg")]]) == date
}

test "a page that was cut off in its footer doesn't gain it when few others have it" {
  whole = with_text("a b c d", "<footer>Call 811</html>")
  first = with_text("a", "<footer>Call 811</html>") + with_text("b c d", each("", "<footer>Ca"))
  second = whole[..2] + with_text("c d", "")
  expect dates_after([whole, first, second, whole]) == "a=1 b=1 c=1 d=1"
}

const croup = """
  <h1>Croup</h1><p>Croup is a viral infection that swells the windpipe and gives young children a
  barking cough.<p>Sit your child upright, keep them calm, and offer small drinks through the night.
  """

test "a page that's an error or an empty shell for a night keeps its date" {
  failed = each("<h1>Croup</h1><p>Sorry, Croup failed to load.", "")
  var book = Ledger {}
  for at, body in [croup, failed, croup] {
    page: Site = [("croup", "<main>{body}</main><footer>Call 811")]
    _ = build(edit book, at + 1, page + with_text("a b c", "<footer>Call 811"))
  }

  expect dates(book) == "a=1 b=1 c=1 croup=1" and book.entries().is_empty()
}

// How a page's own words are laid out. GAP is between every two of them.
table Layout | start: Str        | gap: Str {
  paragraph  | "<p>"             | " "
  list       | "<ul><li>"        | "<li>"
  row        | "<table><tr><td>" | "<td>"
}

type Length = Int where 1 <= it <= 24
type Remains = Int where 0 <= it <= 6

// A page whose own text has `before` words, and then has `after` words for some nights.
data Lapse { layout: Layout, before: Length, after: Remains, is_reworded: Bool, keeps_notice: Bool }

// The banners have more words than any page has of its own.
fn Lapse.site(self, has_lapsed: Bool) -> Site {
  (notice, footer) = ("<p>{prose("notice", 30)}</p>", "<footer>{prose("footer", 30)}</footer>")
  word = if has_lapsed and @is_reworded { "sorry" } else { "advice" }
  own = prose(word, if has_lapsed { @after } else { @before }).replace(" ", @layout.gap)
  top = if has_lapsed and not @keeps_notice { "" } else { notice }
  with_text("a b c", notice + footer) + [("page", "{top}<div>{@layout.start}{own}</div>{footer}")]
}

test "a change is held for three days just when under a quarter of the page's own words are left" (
  lapse: Lapse,
) {
  if lapse.before == lapse.after { return }
  var book = Ledger {}
  _ = build(edit book, 1, lapse.site(has_lapsed: false))
  is_held = 4 * lapse.after < lapse.before
  last_night = each(2, 4, 5)
  for number in 2..=last_night {
    expect printed(build(edit book, number, lapse.site(has_lapsed: true)))
      == match (is_held, number) {
        (true, 2..=4) => "held page, since most of its text is gone"
        (true, 5) | (false, 2) => "changed page"
        else => ""
      }
  }

  _ = build(edit book, last_night + 1, lapse.site(has_lapsed: false))
  keeps_date = is_held and last_night < 5
  expect dates(book).ends_with("page=1") == keeps_date and book.entries().is_empty() == keeps_date
}

test "an older reason for holding a page comes before its loss of text" {
  var book = Ledger {}
  site = with_text("a b c d", "<p>Alert 1</html>") + [("croup", "{croup}<p>Alert 1</html>")]
  _ = build(edit book, 1, site)
  (source, doubt) = each(("<h1>Cr", Doubt.cut_short), ("<p>Sorry</html>", Doubt.few_pages))
  expect build(edit book, 2, [("croup", source)]).has(:held("croup", doubt))
}

test "a page hasn't lost its text just because that has turned out to be a banner" {
  footer = "<footer>{prose("word", 40)}"
  expect dates_after([
    with_text("a", "<p>5 mg{footer}"),
    with_text("a", "<p>6 mg{footer}") + with_text("b c", footer),
  ]) == "a=2 b=2 c=2"
}

test "a night of errors that each name their page changes no date" {
  site: Site = ["burns", "croup", "fever", "gout", "lice", "ticks"].map(name => {
    ("{name}.html", "<h1>{name}</h1><p>{prose(name, 50)}")
  })

  errors: Site = site.map(((path, _)) => {
    (
      path,
      """
        <h1>Error</h1><p>Could not render /{path}: the connection to the database was refused. Please
        try again later, or contact the administrator.
        """,
    )
  })

  expect dates_after([site, errors, site]).count("=1") == 6
}

// How a page may give its PATH.
table Naming | text: Str {
  bare       | "PATH"
  slash      | "/PATH"
  address    | "https://health.example/PATH"
  with_port  | "http://127.0.0.1:8080/portal/PATH"
  encoded    | "//health.example/ENCODED"
}

// Each also has enough words not to be held for their lack.
table Apology | text: Str {
  plain       | "<h1>Error</h1><p>Could not render NAME: no database."
  quoted      | "<p>No database for “NAME” (NAME?retry=1)"
  in_title    | "<title>Error at NAME | Health</title><p>No database."
  in_cell     | "<table><tr><td>Page<td>NAME<tr><td>Cause<td>No database</table>"
  to_home     | "<p>Could not render NAME. Go back to /index.html."
  from_home   | "<p>From index.html, NAME failed. See site-a.html or a.html5."
}

const named_paths: [Str] = [
  "index.html", "a.html", "kids/index.html", "fr/fièvre.html", "sore throat.htm",
]

fn naming(path: Str, form: Naming) -> Text {
  encoded = path.split('/').map(name => name.percent_encode()).join("/")
  form.text.replace("PATH", path).replace("ENCODED", encoded)
}

test "pages that become alike but for their paths are held just if three of them were different" (
  apology: Apology,
  forms: [Naming; 5],
  fails_tonight: [Bool; 5],
) {
  sound: Site = named_paths.map(path => ("{path}", "<p>{prose("w{path.size}{path[0]}", 8)}"))
  broken = List.filled_by(5, at => {
    (path, source) = sound[at]
    (
      path,
      if fails_tonight[at] {
        apology.text.replace("NAME", naming(path, forms[at]))
      } else {
        source
      },
    )
  })

  var book = Ledger {}
  _ = build(edit book, 1, sound)
  failed = sound.filter(page => not broken.has(page)).map(page => page.0)
  is_held = failed.size >= 3
  for number in 2..=3 {
    events = build(edit book, number, broken)
    if is_held {
      expect events == failed.map(path => Event.held(path, :placeholder))
    }
  }

  _ = build(edit book, 4, sound)
  expect dates(book).count("=4") == if is_held { 0 } else { failed.size }
}

test "pages that were already alike but for their paths have changed at once" (forms: [Naming; 5]) {
  others = with_text("b c d e f g", "")
  dated = dates_after(["500", "400"].map(dose => {
    others + List.filled_by(5, at => {
      ("{named_paths[at]}", "<p>Take {dose} mg, says {naming(named_paths[at], forms[at])}.")
    })
  }))

  expect dated.count("=2") == 5
}

test "so have pages that each give another's path, or a number of their own beside theirs" {
  line = each("Now at /OTHER", "Now at /oldPATH", "Now at /PATH for NUMBER days")
  paths = ["a.html", "b.html", "c.html"]
  moved = List.filled_by(3, at => {
    text = line.replace("OTHER", paths[(at + 1) % 3]).replace("PATH", paths[at])
    ("{paths[at]}", text.replace("NUMBER", "{at}"))
  })

  first: Site = [("a.html", "Rest"), ("b.html", "Wash"), ("c.html", "Walk")]
  expect dates_after([first, moved]).count("=2") == 3
}

test "a page that moves on a night of errors that name their page keeps its date" {
  site: Site = ["a", "b", "c", "y"].map(name => ("{name}.html", "<p>{prose(name, 3)}"))
  errors: Site = site.map(((path, _)) => (path, "No database for /{path}"))
  expect dates_after([site[..3] + [("x.html", site[3].1)], errors, site]).count("=1") == 4
}

test "pages that come to differ only in their topics have changed, though those name their files" {
  ending = each("", ".html")
  dated = dates_after([[4, 6, 8], [5, 5, 5]].map(doses => {
    List.filled_by(3, at => {
      topic = ["flu", "gout", "lice"][at]
      ("{topic}{ending}", "<p>For {topic}, take {doses[at]} mg.")
    })
  }))

  expect dated.count("=2") == 3
}
