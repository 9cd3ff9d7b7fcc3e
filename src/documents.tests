fn texts(source: Str) -> Text { parse(source).blocks.map(block => block.text).join(" / ") }
fn zones(source: Str) -> Text { parse(source).blocks.map(block => block.zone.name).join(" ") }

test texts {
  ""                                         => ""
  "<h1>Flu</h1><p>Take <b>5</b>00\n  mg.<br>Rest.</p>" => "Flu / Take 500 mg. / Rest."
  "<title>Flu | Health</title>Rest."         => "Flu / Health / Rest."
  "<script>var t = 1</script><style>p</style><!-- 2 -->a" => "a"
  "<table><tr><th>Adult<td>2<tr><th>Child<td>1</table>" => "Adult | 2 / Child | 1"
  "<dl><dt>Dose<dd>2<dt>Age<dd>12</dl>"      => "Dose | 2 / Age | 12"
  "<p>10<sup>3</sup> and <del>5</del>"       => "10^3 and [struck out: 5]"
  "<p>B<sub>12</sub>"                        => "B_12"
  "<p>Dose<img alt='2 pills' src=a.png><img src=b.png>" => "Dose 2 pills"
  "<ol start=4><li>Wash<li value=9>Dry</ol>" => "(from 4) / Wash / 9 Dry"
  "<input type=HIDDEN value=77><input value=5>" => "5"
  "<p hidden>5&nbsp;mg, cafe\u{301} vac&shy;cine" => "5 mg, café vaccine"
  "<nav>Home</nav><ol class=breadcrumb><li>Flu</ol>a" => "a"
  "<nav>Home<main>5 mg</main>"               => "5 mg"
  "<p data-lastupdated=ignore>Request 7<p>5 mg" => "5 mg"
  "</p></div>a<svg><title>b</title><path/></svg>" => "a / b"
}

test "what isn't read ends where a browser ends it" {
  expect texts(
    each(
      "<table><thead data-lastupdated=ignore><tr><th>Dose<tbody><tr><td>5 mg</table>",
      "<table><caption data-lastupdated=ignore>Doses<tr><td>5 mg</table>",
      "<p class=breadcrumb><b>Home<p>5 mg",
      "<ul><li class=breadcrumb><span>Home<li>5 mg</ul>",
    )
  ) == "5 mg"
}

test "a section about patient navigation isn't a menu" {
  expect texts("<main><section id=navigation><h2>Navigation</h2>Call 811</section></main>")
    == "Navigation / Call 811"
}

test zones {
  "<header>a</header><p>b</p><footer>c</footer>"                => "frame loose frame"
  "<div>a</div><main>b<footer>c</footer></main>"                => "frame content content"
  "<article>a<aside>b</aside><p class=top-banner>c</article>"   => "content loose frame"
  "<aside><article>a</article></aside>"                         => "frame"
  "<body class=banner><div class=has-banner>a</div>"            => "loose"
  "<p class=banner>a<p>b <span class=banner>c</span>"           => "frame loose frame"
  "<footer data-lastupdated=own><p class=banner>a</p></footer>" => "pinned"
}

// The first block's text, with a # for each bar that stands between cells.
fn with_edges(source: Str) -> Text {
  block = copy parse(source).blocks[0]
  var text = copy block.text.bytes
  for edge in block.cell_edges { text[edge] = '#' }
  text.utf8_lossy()
}

test with_edges {
  "<p>a | b"                                      => "a | b"
  "<tr><td>\n  e\u{301} | b&nbsp; <td><td>|<th>c" => "é | b # # | # c"
  "<dl><dt>a<dd>b|c</dl>"                         => "a # b|c"
  "<tr><td>a |<span data-lastupdated=ignore><td>b</span>" => "a |"
}

test "a page is read in the charset that it names" {
  source = concat(["<meta charset=windows-1252><title>Sant", [0xe9], "</title>", [0xbd], " dose"])
  expect parse(source).title == "Santé"
  expect parse(source).blocks[1].text == "½ dose"
}

table Markup | text: Str {
  paragraph  | "<p>"
  bold       | "<b>"
  end_bold   | "</b>"
  row        | "<tr><td>"
  item       | "<li>"
  footer     | "<footer>"
  end_footer | "</footer>"
  main       | "<main>"
  end_body   | "</body>"
  line_break | "<br>"
}

test "however the tags are nested, every digit is read in order" (parts: List<(Markup, u8)>) {
  source = parts.map(((markup, number)) => "{markup.text}{number}").join("")
  digits = parts.map(((_, number)) => "{number}").join("")
  expect texts(source).bytes.filter(byte => byte.is_digit()) == digits.bytes
}

table Element | text: Str {
  title       | "<title MARK>Flu | 5 mg</title>"
  head        | "<head MARK><title>5 mg</title></head>"
  paragraph   | "<p MARK>5 mg</p>"
  span        | "<p>Take <span MARK>5 mg</span></p>"
  cell        | "<table><tr><td>Adults<td MARK>5 mg</table>"
  image       | "<img MARK alt='5 mg'>"
  menu        | "<nav><p MARK>5 mg</p></nav>"
  around_main | "<div MARK><main>5 mg</main></div>"
  banner      | "<div MARK><p class=banner>5 mg</p></div>"
}

test "marked text is pinned or isn't read, whatever it's in" (element: Element, has_main: Bool) {
  source = element.text + if has_main { "<main>Rest</main>" } else { "" }
  [own, ignored] = ["own", "ignore"].map(mark => {
    parse(source.replace("MARK", "data-lastupdated={mark}")).blocks
      .filter(block => { block.text.contains("5 mg") })
  }) else panic("there are two marks")

  expect own.map(block => block.zone) == [:pinned] and ignored.is_empty()
}
