// What a page remembers of the shared blocks that it has lost.
import ./blocks { Key }

pub data Losses {
  banners: Set<Key> = Set(),          // those that it has lost, while other pages still have them
  own_drops: Set<Key>? = Set<Key>(),  // see `Page.dropped`
}
