// Finds where a page gives its own path, as an error page may, so that pages which differ only in
// that can be known for the same text.
import xxh
import ./blocks { Block, Key }
import ./pages { Found }

const path_mask = "\u{fffb}"

const in_name = ascii_set_where(c => c.is_letter() or c.is_digit() or c is '-' | '_' | '.')
const in_address = ascii_set_where(c => in_name.has(c) or c is '/' | ':' | '~' | '%')

// The path, with any slash or address before it, is at `start..end` in that block's wording.
data Naming { block: Size, start: Size, end: Size }

// Equal for two pages with the same text, apart from their stamps and their own paths.
pub fn fingerprint(all: [Block], path: Str) -> Key { hash_without(all, namings(all, path)) }

// Two pages have the same text, or differ only in each giving its own path, if they have one of
// these in common.
pub fn texts(found: Found) -> Set<Key> {
  all = found.document.blocks
  var keys = Set.of([blocks.fingerprint(all)])
  named = namings(all, found.path)
  if named.is_empty() { return keys }

  // Every page's error may also point to this page, before or after it names its own.
  for own in [named[..], named[1..], named[..named.size - 1]] { keys.add(hash_without(all, own)) }
  keys
}

fn namings(all: [Block], path: Str) -> List<Naming> {
  // It's the ending that tells fever.html from the page's topic.
  if not path.contains(".") { return [] }

  encoded = path.split('/').map(name => name.percent_encode()).join("/")
  var found = List<Naming>()
  for at, block in all {
    add_namings(edit found, at, block.wording(), path)
    if encoded != path and found.last()?.block != at {
      add_namings(edit found, at, block.wording(), encoded)
    }
  }

  found
}

fn add_namings(edit found: List<Naming>, block: Size, text: [u8], path: Str) {
  var end: Size = 0
  while text[end..].find_bytes(path) is some(offset) {
    reached = end
    var start: Size = reached + offset
    end = start + path.size

    // It may only be a part of another name.
    if start > 0 and in_name.has(text[start - 1]) { continue }
    if text.get(end) is some(next) and (next.is_letter() or next.is_digit()) { continue }

    if start > 0 and text[start - 1] == '/' {
      while start > reached and in_address.has(text[start - 1]) { start -= 1 }
    }

    found.push(Naming { block, start, end })
  }
}

// With nothing `named`, it's the page's fingerprint.
fn hash_without(all: [Block], named: [Naming]) -> Key {
  var hash: Key = 0, passed: Size = 0
  for at, block in all {
    var masked = "", done: Size = 0
    while named.get(passed) is some(naming) and naming.block == at {
      masked.add("{block.wording()[done..naming.start]}{path_mask}")
      done = naming.end
      passed += 1
    }

    hash = xxh.xxh64(masked + block.wording()[done..], hash)
  }

  hash
}
