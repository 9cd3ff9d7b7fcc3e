// Reads a page in the layout that releases 1 to 8 saved.
part of pages

pub Page is Bytes {
  version = 2

  fn upgrade(take old: PageV1) -> Page {
    (presence, ending, recorded_by) = (old.new_presence(), old.ending(), old.recorded_by())

    // Until a page was first revised, it had no other date than its origin.
    origin = old.first_origin else Origin { date: old.date, is_change: old.has_changed }
    Page {
      path: old.path,
      presence,
      is_pruned: old.is_pruned,
      title: old.title,
      blocks: old.blocks,
      ending,
      is_placeholder: old.is_placeholder,
      written: old.written,
      first_read: old.first_read,
      recorded_path: old.held_from else old.path,
      recorded_by,
      date: old.date,
      history: old.history,
      lineage: Lineage { first_path: old.first_path, origin, came_back: old.came_back },
      losses: Losses { banners: old.former_banners, own_drops: old.own_drops },
    }
  }
}

type PresenceV1 = present | held(since: Moment) | missing(since: Moment) | outgrown

// A field that a release didn't have is read as its default.
type PageV1 {
  path: Text,
  title: Text,
  blocks: List<Block>,
  is_closed: Bool,
  written: Moment,
  first_read: Moment,
  date: Moment,
  has_changed: Bool = false,
  presence: PresenceV1 = :present,
  former_banners: Set<Key> = Set(),
  has_old_marks: Bool = true,
  held_from: Text? = none,
  is_placeholder: Bool = false,
  first_path: Text? = none,
  unclosed_since: Moment? = none,
  has_old_times: Bool = true,
  history: History = History.new(),
  first_origin: Origin? = none,
  outgrown_since: Moment? = none,
  is_pruned: Bool = false,
  own_drops: Set<Key>? = none,
  had_vanished: Bool = false,
  is_displaced: Bool = false,
  came_back: Moment? = none,
}
  claim not @is_pruned or @presence is :missing(_) | :outgrown

pub PageV1 is Bytes { removed = ["has_old_stamps", "has_old_masks"] }

fn PageV1.new_presence(self) -> Presence {
  match @presence {
    :present => :present
    :held(since) => :held(since, @had_vanished)
    :missing(since) => :vanished(since)
    :outgrown if @is_displaced => :outgrown(@outgrown_since, :displaced)
    :outgrown if @had_vanished => :outgrown(@outgrown_since, :returned_elsewhere)
    :outgrown => :outgrown(@outgrown_since, :moved)
  }
}

fn PageV1.ending(self) -> Ending {
  if not @is_closed { return :open }
  if @unclosed_since is some(since) { :just_lost(since) } else { :closed }
}

// Release 4 began to save `has_old_marks` as false, and release 8 `has_old_times`.
fn PageV1.recorded_by(self) -> Release {
  if @has_old_marks { return :from_1_to_3 }
  if @has_old_times { :from_4_to_7 } else { :from_8_on }
}
