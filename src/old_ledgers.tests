// What earlier releases saved, counting them from 1. None of this can be recorded again, so the
// sites that the comments name mustn't change.
import bytes
import ./ledger { Ledger }

pub fn opened(saved: [u8]) -> Ledger {
  bytes.try_decode<Ledger>(saved) else panic("an old ledger opens")
}

// Release 1 took in nights 1 to 4 of upgrade.tests's `portal`, without the two pages in away/ on
// the last night.
pub const stamps: [u8] = embed "golden/stamps.ledger"

// Release 3 took in night 8 of upgrade.tests's `worded_portal`.
pub const ordinals: [u8] = embed "golden/ordinals.ledger"

// Release 4 took in nights 1 to 4 of upgrade.tests's `closures`, when each ended that day.
pub const ranges: [u8] = embed "golden/ranges.ledger"

// Release 5 saw flu.html change on nights 2 and 3, and gout.html stay as it was.
pub const flu: [u8] = embed "golden/feed.ledger"
pub const flu_feed: [u8] = embed "golden/feed.atom"

// Release 5 took in these builds on January 9, 2027. Each page changed on night 2. Then flu changed
// again and went. Gout moved to joints, and another page came to gout, changed and went. Lice moved
// to nits and went. Ticks moved to bites on night 3, as it changed again.
pub const gone: [u8] = embed "golden/gone.ledger"
pub const gone_feed: [u8] = embed "golden/gone.atom"

// Release 7 took in nights 1 to 4 of upgrade.tests's `announcing`, on January 9, 2027. It also saw
// north vanish on night 2, and ticks turn into bites on night 3, when east came and away went.
// Bites and east went on night 4.
pub const announced: [u8] = embed "golden/announced.ledger"

// Release 8 took in three nights. On night 2, ticks turned into bites, and gout, lice, north and
// season vanished. On night 3, burns lost its </html> and croup was cut off. Gout came back cut off
// at joints, north seemed to come back as east, and an unrelated page came to season.
pub const standings: [u8] = embed "golden/standings.ledger"
