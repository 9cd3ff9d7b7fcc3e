import system { FileTime }

const waits = Waits { settle: 10s, patience: 15m }

// A site of 20 pages, of which the first few are from a later build.
fn listing(rewritten: Int, build: Int = 1) -> Map<Text, Version> {
  time = FileTime.of(Moment.epoch())
  Map.of_pairs(List.filled_by(20, at => {
    inode = if at < rewritten { build } else { 0 }
    ("{at}.html", Version { inode, size: 1, modified: time, changed: time })
  }))
}

fn step_once_settled(rewritten: Int, recent_pages: Size) -> Step {
  start = Clock.monotonic()
  var build = Progress.new(listing(0), recent_pages, false, start)
  build.observe(listing(rewritten), start)
  build.next_step(waits, start + waits.settle)
}

test "a build is whole once it has written nine in ten of the pages that were recently there" {
  expect step_once_settled(0, 20) == :sleep
  expect step_once_settled(17, 20) == :look_again and step_once_settled(18, 20) == :take_in
  expect step_once_settled(20, 23) == :look_again and step_once_settled(20, 22) == :take_in
}

test "a tenth of the pages may be rewritten all the time, but more are a build that's running" {
  (restless, step) = each((2, Step.take_in), (3, Step.look_again))
  start = Clock.monotonic()
  var build = Progress.new(listing(0), 20, false, start)
  for minute in 1..=30 {
    build.observe(listing(restless, build: minute), start + 1m * minute)
  }

  expect build.next_step(waits, start + 30m) == step
}

type Rewritten = Int where 0 <= it <= 20
type Looks = List<Rewritten> where it.size <= 12

// `looks` has how many pages the build had written again at each look.
test "a build is taken in once only a few pages go on changing, whatever came before" (
  looks: Looks,
  has_two_restless: Bool,
) {
  var now = Clock.monotonic(), site = listing(0)
  var build = Progress.new(site, 20, false, now)
  restless = List.filled(looks.size + 3 + 15, if has_two_restless { 2 } else { 1 })
  for at, rewritten in looks.map(pages => Int(pages)) + restless {
    for page in 0..rewritten { site["{page}.html"].inode = at + 1 }
    now += 1m
    build.observe(site, now)
  }

  expect build.next_step(waits, now) == :take_in
}
