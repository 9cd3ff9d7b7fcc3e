// Rewrites the two things in XHTML that HTML reads differently: an element that closes itself, and
// a CDATA section. As HTML, <script src="a.js"/> would take in the rest of the page.
import html

pub fn as_html(source: Str) -> Text {
  var written = "", rest = source
  while rest.find('<') is some(start) {
    written.add(rest[..start])
    rest = rest[start..]
    if rest.strip_prefix("<![CDATA[") is some(section) {
      (text, after) = section.cut_text("]]>")
      written.add(text.replace("&", "&amp;").replace("<", "&lt;"))
      rest = after else ""
    } else {
      size = markup_size(rest)
      written.add(with_end_tag(rest[..size]))
      rest = rest[size..]
    }
  }

  written + rest
}

// The size of the tag or the comment that `text` starts with, or all of it if that never ends.
fn markup_size(text: Str) -> Size {
  if text.starts_with("<!--") {
    return text.find_bytes("-->").map(at => at + 3) else text.size
  }

  var quote: u8? = none
  for at, byte in text.bytes {
    if quote is none and byte == '>' { return at + 1 }
    if quote == byte { quote = none } else if quote is none and byte is '"' | '\'' { quote = byte }
  }

  text.size
}

fn with_end_tag(markup: Str) -> Text {
  open = markup.strip_suffix("/>") else return markup
  name = open[1..].words().first() else return markup
  if html.is_void(name) { markup } else { "{open}></{name}>" }
}
