// A block is the unit in which pages are compared: a paragraph, a heading, a list item or a row.

// Where a block stands, as far as the page's markup says.
pub type Zone =
  | frame    // around the content, as a header, a footer or a sidebar is
  | loose    // the markup doesn't say, or it's a notice inside the content
  | content  // in <main> or <article>
  | pinned   // marked as the page's own, whatever it looks like

pub data Block { text: Text, zone: Zone = :loose, is_heading: Bool = false }
