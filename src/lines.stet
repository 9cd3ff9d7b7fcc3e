// Finds the times in a page by the lines that a reader sees, which aren't quite its blocks: a row
// is one block though each cell is a line, and a title is one line though each part is a block.
import ./blocks { Block }
import ./documents { Document }
import ./times { Mention }

// The times in each of the page's blocks.
pub fn mentions(document: Document) -> List<List<Mention>> {
  title = in_title(document.title)
  title + document.blocks[title.size..].map(block => in_cells(block))
}

fn in_cells(block: Block) -> List<Mention> {
  if block.cell_edges.is_empty() { return times.find(block.text) }

  var found = List<Mention>(), start: Size = 0
  for end in block.cell_edges + [block.text.size] {
    for mention in take times.find(block.text[start..end]) {
      found.push(Mention { ..mention, start: start + mention.start, end: start + mention.end })
    }

    start = end + 1
  }

  found
}

// A time that runs on from one part to the next is found in both.
fn in_title(title: Str) -> List<List<Mention>> {
  var line = "", spans = List<(Size, Size)>(), rest = title
  for part in documents.title_parts(title) {
    (mark, some(after)) = rest.cut_text(part) else panic("a title has its parts, in order")
    line.add(mark.replace("-", "–"))  // Otherwise "COVID-19 - March 3" would give March 19.
    spans.push((line.size, line.size + part.size))
    line.add(part)
    rest = after
  }

  all = times.find(line)
  spans.map(((start, end)) => {
    first = all.partition_point(mention => mention.end <= start)
    all[first..all.partition_point(mention => mention.start < end)].map(mention => {
      Mention {
        ..mention,
        start: max(mention.start, start) - start,
        end: min(mention.end, end) - start,
      }
    })
  })
}
