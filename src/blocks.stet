// A block is the unit in which pages are compared: a paragraph, a heading, a list item or a row.
import xxh

// Where a block stands, as far as the page's markup says.
pub type Zone =
  | frame    // around the content, as a header, a footer or a sidebar is
  | loose    // the markup doesn't say, or it's a notice inside the content
  | content  // in <main> or <article>
  | pinned   // marked as the page's own, whatever it looks like

// Stands for a build stamp in a block's wording.
pub const stamp_mask = "\u{fffc}"

pub data Block {
  text: Text,
  zone: Zone = :loose,
  is_heading: Bool = false,
  is_shared: Bool = false,  // many pages have it, or had it
  stampless: Text? = none,  // if it has build stamps, its text with those masked
  suspect: Suspect? = none,
  cell_edges: List<Size> = [],   // where the bars are that stand between cells, and weren't written
  place: Frozen<Place>? = none,  // if it's in a table
}

// Where a block stands in its table, and in any tables around that.
pub data Place {
  depth: Int,    // how many tables it's in
  columns: Key,  // a hash of the columns that its text starts in
  band: Int,     // the same for a whole row of the outermost, and for rows that a cell spans
}

// Text that's put into a table, or taken out of one, hasn't changed column.
pub fn has_changed_column(before: Frozen<Place>?, after: Frozen<Place>?) -> Bool {
  before is some(was)
    and after is some(now)
    and was.depth == now.depth
    and was.columns != now.columns
}

// A time that's the build's today, but may be the page's own.
pub data Suspect {
  shape: Text,  // the block's text, with this time masked too
  days_followed: Int = 0,
  since: Moment,
}

pub fn Block.wording(self) -> Str {
  claim result == (@stampless else @text)

  if @stampless is some(wording) { wording } else { @text }
}

// The text with its stamps masked, and its suspects too.
pub fn Block.shape(self) -> Str {
  if @suspect is some(suspect) { suspect.shape } else { @wording() }
}

// A stamp is one word, and the bars between cells are none.
pub fn Block.word_count(self) -> Int { @wording().words().count() - @cell_edges.size }

// The same blocks in the same order, however their banners and stamps are marked.
pub spec fn differ_only_in_marks(first: [Block], second: [Block]) -> Bool {
  first.size == second.size and every at in 0..first.size {
    first[at].text == second[at].text
      and first[at].zone == second[at].zone
      and first[at].place == second[at].place
  }
}

// The same text, in the same columns.
pub spec fn have_same_text(first: [Block], second: [Block]) -> Bool {
  first.size == second.size and every at in 0..first.size {
    first[at].text == second[at].text and not has_changed_column(first[at].place, second[at].place)
  }
}

// A hash by which a block is known on other pages.
pub type Key = u64

// Each repeat of a text has a key of its own, so a page that says what its banner says has both.
pub fn keys(all: [Block]) -> List<Key> {
  claim result.size == all.size and every at, key in result { key == key_of(all, at) }

  var repeats = Map<Key, Int>(), found = List<Key>()
  found.reserve(all.size)
  for at, block in all {
    invariant found.size == at and every i, key in found { key == key_of(all, i) }
    invariant every hash: Key {
      (repeats.get(hash) else 0) == all[..at].count(each => each.hash() == hash)
    }

    hash = block.hash()
    repeats.increment(hash)
    found.push(hash +% u64(repeats[hash]))
  }

  found
}

pub spec fn key_of(all: [Block], at: Int) -> Key {
  opaque
  block = all.get(at) else return 0
  block.hash() +% u64.wrap(all[..at].count(each => each.hash() == block.hash()) + 1)
}

fn Block.hash(self) -> Key {
  xxh.xxh64(@wording(), if @is_heading { 1 } else { 0 })
}

// Equal for two pages with the same text, apart from their stamps.
pub fn fingerprint(all: [Block]) -> Key {
  var hash: Key = 0
  for block in all { hash = xxh.xxh64(block.wording(), hash) }
  hash
}

// Is none for a page with no text of its own, which can't be told from any other such page.
pub fn own_fingerprint(all: [Block]) -> Key? {
  var hash: Key? = none
  for block in all {
    if not block.is_shared { hash = xxh.xxh64(block.wording(), hash else 0) }
  }

  hash
}
