// Reduces an HTML file to the blocks of text that a reader sees.
import html { Tag }
import unicode
import extra/mime
import ./blocks { Block, Zone }
import ./elements { Context }
import ./tables { CellId, Tables }
import ./xhtml

pub data Document {
  title: Text,
  blocks: List<Block>,
  is_closed: Bool = false,  // it has its </html>
}

// A page that only redirects has no blocks.
pub fn parse(source: [u8], is_xhtml: Bool = false) -> Document {
  claim every block in result.blocks { is_unmarked(block) }

  var text = mime.decode_web_page_lossy(source, "text/html")
  if is_xhtml { text = xhtml.as_html(text) }
  var reader = Reader {}
  for token in html.tokenizer(text) {
    match token {
      :start(tag)
        if elements.is_redirect(tag) and not reader.is_inside("noscript") => return Document {
          title: "",
          blocks: [],
        }
      :start(tag) => reader.start(tag)
      :end(name) => reader.end(name)
      :text(words) => reader.add(words)
      :comment(_) => {}
    }
  }

  reader.finish()
}

spec fn is_unmarked(block: Block) -> Bool {
  not block.is_shared and block.stampless is none and block.suspect is none
}

type OpenElement {
  name: Text,
  context: Context,
  holder: Size?,  // where the innermost open element is that isn't mere formatting
}

type Reader {
  open: List<OpenElement> = [],
  open_counts: Map<Text, Int> = Map(),  // so that a stray end tag doesn't search all of `open`
  line: Text = "",                      // the text of the block that's being read
  line_context: Context = Context {},
  line_edges: List<Size> = [],    // where the bars between its cells are
  line_cells: List<CellId> = [],  // the cells that its text is in
  found: List<(Block, Context, List<CellId>)> = [],
  tables: Tables = Tables.new(),
  title: Text = "",
  is_title_pinned: Bool = false,
  has_main: Bool = false,
  is_closed: Bool = false,
}
  claim every each in @found { is_unmarked(each.0) }

fn Reader.context(self) -> Context { @open.last()?.context else Context {} }

fn Reader.holder(self) -> Size? { (try @open.last()).holder }

fn Reader.is_inside(self, name: Str) -> Bool { (@open_counts.get(name) else 0) > 0 }

fn Reader.start(edit self, tag: Tag) {
  while @holder() is some(at) and elements.ends_open_element(tag.name, @open[at].name) {
    while @open.size > at { @close() }
  }

  if elements.starts_block(tag.name) or tag.name == "br" { @end_block() }
  if elements.is_cell(tag.name) and not @line.is_blank() { @add_cell_edge() }

  if not @is_inside("template") { @tables.start(tag) }

  context = @context().inside(tag)
  if context.is_in_main { @has_main = true }
  holder = if elements.is_formatting(tag) { @holder() } else { @open.size }
  @open.push(OpenElement { name: tag.name, context, holder })
  @open_counts.increment(tag.name)
  if elements.opening_text(tag) is some(text) { @add(text) }
  if html.is_void(tag.name) or (tag.foreign and tag.is_self_closing) { @close() }
}

fn Reader.end(edit self, name: Str) {
  if name == "html" { @is_closed = true }
  open_count = @open_counts.get(name) else 0
  while open_count > 0 and @open_counts[name] == open_count { @close() }
}

fn Reader.close(edit self) {
  name = copy (@open.last()?.name else panic("an element is open"))
  @add(elements.closing_text(name))
  if name == "title" and @title.is_empty() and not @is_inside("svg") {
    @title = @take_line().text
    @is_title_pinned = @context().zone is :pinned
  }

  if elements.ends_block(name) { @end_block() }
  if not @is_inside("template") { @tables.end(name) }
  _ = @open.pop()
  @open_counts[name] -= 1
}

fn Reader.add(edit self, text: Str) { @add_in(@tables.cell(), text) }

fn Reader.add_in(edit self, cell: CellId?, text: Str) {
  context = @context()
  if not context.is_read() { return }
  if not text.is_blank() {
    if context.zone != @line_context.zone { @end_block() }
    @line_context = context
    if cell is some(id) and @line_cells.last() != id { @line_cells.push(id) }
  }

  @line.add(text)
}

fn Reader.add_cell_edge(edit self) {
  if not @context().is_read() { return }
  @add_in(none, " | ")
  @line_edges.push(@line.size - 2)
}

fn Reader.take_line(edit self) -> Block {
  claim is_unmarked(result)

  (line, edges) = (replace(edit @line, ""), replace(edit @line_edges, []))
  text = tidy(line)
  if edges.is_empty() { return Block { text } }

  // Tidying moves the bars, but keeps them all.
  tidy_bars = bars(text)
  is_edge = Set.of(edges)
  var cell_edges = List<Size>()
  for at, bar in bars(line) {
    if is_edge.has(bar) { cell_edges.push(tidy_bars[at]) }
  }

  Block { text, cell_edges }
}

fn bars(text: Str) -> List<Size> {
  var found = List<Size>()
  for at, byte in text.bytes {
    if byte == '|' { found.push(at) }
  }

  found
}

fn Reader.end_block(edit self) {
  (block, cells) = (@take_line(), replace(edit @line_cells, []))
  if not block.text.is_empty() { @found.push((block, @line_context, cells)) }
}

fn Reader.finish(edit self) -> Document {
  claim every block in result.blocks { is_unmarked(block) }

  while not @open.is_empty() { @close() }
  @end_block()

  title_zone: Zone = if @is_title_pinned { :pinned } else { :loose }
  var blocks = title_parts(@title).map(text => Block { text, zone: title_zone, is_heading: true })
  places = @tables.places()
  for (block, context, cells) in @found {
    is_around_main = @has_main and not context.is_in_content and context.zone is :loose
    zone = if is_around_main { :frame } else { context.zone }
    place = tables.place_of(cells, places)
    blocks.push(Block { ..block, zone, is_heading: context.is_heading, place })
  }

  Document { title: @title, blocks, is_closed: @is_closed }
}

// A title usually ends with the site's name, which has to be a block by itself to be seen as
// shared.
pub fn title_parts(title: Str) -> List<Text> {
  var parted: Text = title
  for mark in ["|", "-", "–", "—", "·", "::"] { parted = parted.replace(" {mark} ", "\n") }
  parted.lines().map(part => "{part}")
}

// Removes the differences that a reader can't see: spacing, soft hyphens and how accents are
// encoded.
fn tidy(text: Str) -> Text {
  if text.is_ascii() { return text.words().list().join(" ") }
  visible = text.replace("\u{ad}", "").replace("\u{200b}", "")
  unicode.words(unicode.nfc(visible)).join(" ")
}
