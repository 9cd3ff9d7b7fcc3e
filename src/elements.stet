// What each HTML element means for the text inside it.
import html { Tag }
import ./blocks { Zone }

// What an element's text inherits from it and from the elements around it.
pub data Context {
  zone: Zone = :loose,
  is_heading: Bool = false,
  is_in_main: Bool = false,
  is_in_content: Bool = false,
  is_in_navigation: Bool = false,
  is_ignored: Bool = false,
}

// Navigation isn't read, since menus and breadcrumbs change whenever a page is added or moved.
pub fn Context.is_read(self) -> Bool {
  not @is_ignored and (not @is_in_navigation or @zone is :pinned)
}

pub fn Context.inside(self, tag: Tag) -> Context {
  var inner = copy self
  marked = tag.get("data-lastupdated")
  if marked == "ignore" or holds_no_prose(tag.name) { inner.is_ignored = true }
  if is_heading(tag.name) { inner.is_heading = true }

  if is_main(tag) {
    // This also keeps a header or a menu that was never closed from swallowing the page.
    inner = Context { ..inner, zone: :content, is_in_main: true, is_in_content: true }
    inner.is_in_navigation = false
  } else if is_navigation(tag) and not (@is_in_content and is_topic(tag)) {
    inner.is_in_navigation = true
  } else if has_label(tag, is_banner_label) or (not @is_in_content and is_frame(tag)) {
    inner.zone = :frame
  } else if tag.name == "article" and @zone is :loose and not @is_in_content {
    inner = Context { ..inner, zone: :content, is_in_content: true }
  } else if @zone is :content and is_notice(tag) {
    inner.zone = :loose
  }

  if marked == "own" or @zone is :pinned { inner.zone = :pinned }
  inner
}

pub fn is_main(tag: Tag) -> Bool { tag.name == "main" or tag.get("role") == "main" }

// A class on <body> describes the whole page, and not a part of it.
fn has_label(tag: Tag, matches: fn(Str) -> Bool) -> Bool {
  if tag.name is "html" | "body" { return false }
  ["class", "id", "role"].any(name => {
    tag.get(name) is some(labels) and labels.lower_ascii().words().any(label => matches(label))
  })
}

fn is_banner_label(label: Str) -> Bool {
  is_wrapper = ["has-", "with-", "no-"].any(prefix => label.starts_with(prefix))
  label == "banner" or (label.ends_with("-banner") and not is_wrapper)
}

fn is_navigation(tag: Tag) -> Bool {
  tag.name == "nav" or has_label(tag, label => label is "navigation" | "breadcrumb" | "breadcrumbs")
}

// Generators make such an id from the heading's words.
fn is_topic(tag: Tag) -> Bool {
  (tag.name == "section" or is_heading(tag.name)) and tag.get("id") == "navigation"
}

fn is_frame(tag: Tag) -> Bool {
  tag.name is "header" | "footer" | "aside" or has_label(tag, is_frame_label)
}

table is_frame_label(label: Str) -> Bool {
  "header" or "site-header" or "masthead"    => true
  "footer" or "site-footer" or "contentinfo" => true
  "sidebar" or "complementary"               => true
  else                                       => false
}

fn is_notice(tag: Tag) -> Bool {
  tag.name == "aside" or has_label(tag, label => label is "alert" | "notice")
}

// Generators leave such a page at the path that a page has moved from.
pub fn is_redirect(tag: Tag) -> Bool {
  tag.name == "meta"
    and tag.get("http-equiv")?.lower_ascii() == "refresh"
    and tag.get("content")?.lower_ascii() is some(content)
    and content.starts_with("0")
    and content.contains("url")
}

fn holds_no_prose(name: Str) -> Bool { name is "script" | "style" | "template" }
fn is_heading(name: Str) -> Bool { name is "h1" | "h2" | "h3" | "h4" | "h5" | "h6" }

// A cell or a definition doesn't start a block, so that a value stays with its label.
pub table starts_block(name: Str) -> Bool {
  "h1" or "h2" or "h3" or "h4" or "h5" or "h6" or "hgroup" or "title" => true
  "p" or "div" or "pre" or "blockquote" or "address" or "center" or "hr" => true
  "ul" or "ol" or "li" or "menu" or "dl" or "dt" => true
  "table" or "caption" or "tr" or "figure" or "figcaption" => true
  "body" or "main" or "article" or "section" => true
  "header" or "footer" or "aside" or "nav"   => true
  "form" or "fieldset" or "legend" or "details" or "summary" or "dialog" => true
  else                                       => false
}

pub fn ends_block(name: Str) -> Bool { starts_block(name) and name != "dt" }

// Whether a start tag ends an open element whose end tag HTML lets authors leave out.
pub fn ends_open_element(started: Str, open: Str) -> Bool {
  match open {
    "p" => starts_block(started) or started is "dd" | "td" | "th" or is_row_group(started)
    "li" | "option" => started == open
    "dt" | "dd" => started is "dt" | "dd"
    "td" | "th" | "caption" | "colgroup" => started is "td" | "th" | "tr" or is_row_group(started)
    "tr" => started == open or is_row_group(started)
    else => is_row_group(open) and is_row_group(started)
  }
}

pub fn is_row_group(name: Str) -> Bool { name is "thead" | "tbody" | "tfoot" }

// One of these that's left open doesn't keep the element around it from ending. A template's
// mark lasts as far as it's written to.
pub fn is_formatting(tag: Tag) -> Bool {
  tag.name is "a" | "b" | "i" | "u" | "em" | "strong" | "small" | "span" | "font"
    and tag.get("data-lastupdated") is none
}

// Whether a bar goes between an element's text and the text before it in the same block.
pub fn is_cell(name: Str) -> Bool { name is "td" | "th" | "dd" | "option" }

// Text that stands for what an element's start shows. Without it, 10<sup>3</sup> would read as 103,
// and a dose could be struck out unnoticed.
pub fn opening_text(tag: Tag) -> Text? {
  match tag.name {
    "sup" => "^"
    "sub" => "_"
    "del" | "s" | "strike" => "[struck out: "
    "img" => " {try tag.get("alt")} "
    "ol" => "(from {try tag.get("start")})"
    "li" | "meter" | "progress" => " {try tag.get("value")} "
    "input" if tag.get("type")?.lower_ascii() != "hidden" => " {try tag.get("value")} "
    else => none
  }
}

pub fn closing_text(name: Str) -> Str {
  match name {
    "del" | "s" | "strike" => "]"
    "sup" | "text" | "button" | "label" => " "
    else => ""
  }
}
