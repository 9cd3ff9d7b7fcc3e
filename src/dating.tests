fn day(number: Int) -> Moment { Moment.epoch() + 24h * number }
fn own_text(text: Str) -> Passage { Passage { text, wording: text, is_own: true } }
fn banner(text: Str) -> Passage { Passage { text, wording: text, is_own: false } }

fn is_change(before: List<Passage>, after: List<Passage>) -> Bool {
  Comparison { before, after }.is_change()
}

test "only the page's own wording counts, in its order" {
  (adult, child) = (own_text("2 tablets"), own_text("1 tablet"))
  expect not is_change([banner("Call 811"), adult], [adult, banner("Call 812")])
  expect not is_change([adult], [Passage { ..adult, text: "2 tablets, as of today" }])
  expect is_change([adult], [child])
  expect is_change([adult, child], [child, adult])
  expect is_change([adult], [adult, adult])
  expect is_change([adult], [])
}

// The page is dated day 10, and its earlier file was written on day 15.
fn day_of_change(written: Int, now: Int) -> Int {
  comparison = Comparison { before: [own_text("1")], after: [own_text("2")] }
  times = Times { was_written: day(15), written: day(written), now: day(now) }
  next_date(day(10), comparison, times).seconds() / 86_400
}

test day_of_change {
  16, 20   => 16
  15, 20   => 20
  0, 20    => 20
  9000, 20 => 20
  16, 5    => 10
}
