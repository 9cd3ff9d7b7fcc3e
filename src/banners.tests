import ./builds { Site, build, dates_after, with_content, with_text }
import ./ledger { Ledger }

test "a banner may appear, change and go" {
  banners = ["", "<p>Call 811", "<p>Call 812<p>Masks on", ""]
  expect dates_after(banners.map(banner => with_text("a b c", banner))) == "a=1 b=1 c=1"
  expect dates_after(banners.map(banner => with_text("a b", banner))) == "a=1 b=1"
  expect dates_after(banners.map(banner => with_content("a b c", banner))) == "a=1 b=1 c=1"
}

test "a number that changes on the same night as the banner still counts" {
  expect dates_after([
    with_text("a b", "<p>Call 811") + with_text("c", "<p>5 mg<p>Call 811"),
    with_text("a b", "<p>Call 812") + with_text("c", "<p>6 mg<p>Call 812"),
  ]) == "a=1 b=1 c=2"
}

test "the site's name in the titles is a banner" {
  expect dates_after(["Health 2026", "Santé"].map(name => {
    ["a", "b"].map(path => ("{path}", "<title>{path} | {name}</title><p>About {path}"))
  })) == "a=1 b=1"
}

test "advice that a few pages give is each one's own" {
  expect dates_after(["<p>5 mg", "<p>6 mg"].map(dose => {
    with_text("a b c", dose) + with_text("d e f", "")
  })) == "a=2 b=2 c=2 d=1 e=1 f=1"
}

test "a footer only needs three pages" {
  expect dates_after(["<footer>Call 811", "<footer>Call 812"].map(footer => {
    with_text("a b c", footer) + with_text("d e f g", "")
  })) == "a=1 b=1 c=1 d=1 e=1 f=1 g=1"
}

test "a section may have a banner, but its pages' content isn't one" {
  expect dates_after(["1", "2"].map(level => {
    with_text("x/a x/b x/c", "<p>Alert {level}") + with_content("y/a y/b y/c", "<p>{level} mg")
  })) == "x/a=1 x/b=1 x/c=1 y/a=2 y/b=2 y/c=2"
}

test "the pages at the top of the site may have a banner of their own" {
  dated = dates_after(["<p>Alert 1", "<p>Alert 2"].map(alert => {
    with_text("a b c", alert) + with_text("x/a x/b x/c x/d", "")
  }))

  expect not dated.contains("=2")
}

test "each language's half of the site may have a banner in its content" {
  dates = dates_after(["811", "812"].map(number => {
    with_content("en/a en/b en/c en/d en/e", "<p>Call {number}")
      + with_content("fr/a fr/b fr/c fr/d fr/e", "<p>Composez le {number}")
  }))

  expect not dates.contains("=2")
}

test "copies and variants of a page don't make its text a banner" {
  expect dates_after(["5 mg", "6 mg"].map(dose => {
    ["a", "b", "c"].map(path => ("{path}", "<p>{dose}")) + with_text("d", "")
  })) == "a=2 b=2 c=2 d=1"

  expect dates_after(["5 mg", "6 mg"].map(dose => {
    ["x/a", "x/b", "x/c"].map(path => ("{path}", "<h1>{path}</h1>{dose}")) + with_text("d e f", "")
  })) == "d=1 e=1 f=1 x/a=2 x/b=2 x/c=2"
}

test "a page's own text stays its own when a banner quotes it" {
  expect dates_after(["12 cases", "13 cases"].map(news => {
    with_text("a b c", "<p>{news}") + with_text("d", "<p>{news}<p>{news}")
  })) == "a=1 b=1 c=1 d=2"

  expect dates_after(["12 cases", "13 cases"].map(news => {
    with_text("a b c", "<aside>{news}") + with_content("d", "<p>{news}")
  })) == "a=1 b=1 c=1 d=2"
}

test "a page doesn't change when other pages take up its text or drop it" {
  alone = with_text("a", "<p>Rest") + with_text("b c", "")
  expect dates_after([alone, with_text("a b c", "<p>Rest"), alone]).starts_with("a=1 ")
}

test "text that's marked as the page's own is never a banner" {
  marked = ["5 mg", "6 mg"].map(dose => with_text("a b c", "<p data-lastupdated=own>{dose}"))
  expect dates_after(marked) == "a=2 b=2 c=2"
  expect dates_after([with_text("a b c", "<p>5 mg"), marked[0]]) == "a=1 b=1 c=1"
}

test "nor is a title that's marked so" {
  expect dates_after(["5 mg", "6 mg"].map(dose => {
    with_text("a b c", "<title data-lastupdated=own>Take {dose}</title>")
  })) == "a=2 b=2 c=2"
}

test "a page may return to a banner that changed while it was away" {
  expect dates_after([
    with_text("a b c d", "<p>Call 811"),
    with_text("a b c", "<p>Call 812"),
    with_text("a b c d", "<p>Call 813"),
    with_text("a b c", "<p>Call 813"),
    with_text("a b c", "<p>Call 814"),
    with_text("a b c d", "<p>Call 814"),
  ]) == "a=1 b=1 c=1 d=1"
}

test "a page that's also published outside its section shares the section's notice in both places" {
  alias = each("a", "z")
  dated = dates_after(["<p>Level 1", "<p>Level 2"].map(notice => {
    section = with_text("x/a x/b x/c", notice)
    section + [(alias, section[0].1)] + with_text("y/a y/b y/c y/d y/e y/f", "")
  }))

  expect not dated.contains("=2")
}

test "a page's copies don't make its own edit or its own date look like the site's" {
  others = with_text("a b c d e", "<p>Not under 12")
  (before, after) = each(("<p>Not under 12", ""), ("<p>Clinic on Jan 1", "<p>Clinic on Jan 2"))
  dated = dates_after([before, after].map(line => {
    others + ["x/a", "x/b", "x/c"].map(path => ("{path}", "<h1>Fever</h1><p>Rest.{line}"))
  }))

  expect dated.ends_with("x/a=2 x/b=2 x/c=2")
}

// The first four pages are in a section with a notice, and the rest in one without.
type Leaflet = Int where 0 <= it < 10

table Place  | folder: Str {
  beside     | "HOME/"
  top        | ""
  sorts_last | "z/"
  mirror     | "old/HOME/"
}

type Copies = List<(Leaflet, Place)> where it.size <= 12

table OwnEdit   | before: Str          | after: Str {
  nothing       | "<p>Not under 12"    | "<p>Not under 12"
  dose          | "<p>5 mg"            | "<p>6 mg"
  drops_warning | "<p>Not under 12"    | ""
  adds_warning  | ""                   | "<p>Not under 12"
  clinic        | "<p>Clinic on Jan 1" | "<p>Clinic on Jan 2"
}

test "a page and its copies advance by its own edit alone, wherever they're published" (
  copies: Copies,
  edited: Leaflet,
  own: OwnEdit,
) {
  var book = Ledger {}
  for (night, line) in [(1, own.before), (2, own.after)] {
    site: Site = List.filled_by(10, at => {
      (folder, notice) = if at < 4 { ("x", "<p>Level {night}") } else { ("y", "") }
      advice = if at == edited { line } else { "<p>Not under 12" }
      ("{folder}/{at}", "<title>{at}</title><p>All about {at}.{advice}{notice}")
    })

    _ = build(
      edit book,
      night,
      site + List.filled_by(copies.size, at => {
        (path, source) = site[copies[at].0]
        ("{copies[at].1.folder.replace("HOME", path[..1])}copy{at}", source)
      }),
    )
  }

  for page in book.pages {
    expect page.has_changed() == (page.title == "{edited}" and own is not :nothing)
  }
}

test "a section's notice is a banner on its index too, though that has only a heading and a menu" {
  dated = dates_after(["<p>Level 1", "<p>Level 2"].map(notice => {
    with_text("x/a x/b x/c", notice)
      + [("x/index", "<h1>Kids</h1><nav>a, b, c</nav>{notice}")]
      + with_text("y/a y/b y/c y/d y/e y/f", "")
  }))

  expect not dated.contains("=2")
}

type FewPages = Int where 0 <= it <= 5

// Pages that are nearly all headings and one common line are variants of that line.
test "a section's common line advances its bare pages just when they're variants of it" (
  leaflets: FewPages,
  bare: FewPages,
  has_main: Bool,
) {
  if leaflets + bare < 3 { return }
  dated = dates_after(["5 mg", "6 mg"].map(line => {
    section: Site = List.filled_by(leaflets + bare, at => {
      own = if at < leaflets { "<p>All about {at}." } else { "" }
      body = if has_main { "<main>{own}<aside>{line}</aside></main>" } else { "{own}<p>{line}" }
      ("x/{at}", "<title>Page {at}</title><h1>{at}</h1>{body}")
    })

    section + List.filled_by(10, at => with_text("y/{at}", "")[0])
  }))

  is_notice = leaflets >= 3 or leaflets > bare
  expect dated.count("=2") == if is_notice { 0 } else { bare }
}
