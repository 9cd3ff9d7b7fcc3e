// Two of these have the same wording, and two have the same text.
table Sample  | text: Str     | stampless: Str?  | is_heading: Bool {
  dose        | "5 mg"        | none             | false
  other_dose  | "6 mg"        | none             | false
  heading     | "5 mg"        | none             | true
  stamp       | "Built Jan 1" | "Built \u{fffc}" | false
  later_stamp | "Built Jan 2" | "Built \u{fffc}" | false
}

fn page(samples: [Sample]) -> List<Block> {
  samples.map(sample => {
    Block {
      text: sample.text,
      stampless: sample.stampless.map(wording => "{wording}"),
      is_heading: sample.is_heading,
    }
  })
}

// What a key stands for: the kind of block, and how many of that kind came before it.
fn identity(samples: [Sample], at: Int) -> (Sample, Int) {
  kinds = samples.map(sample => if sample is :later_stamp { Sample.stamp } else { sample })
  (kinds[at], kinds[..at].count(kind => kind == kinds[at]))
}

test "two blocks have one key just when they're the same repeat of the same wording" (
  first: List<Sample>,
  second: List<Sample>,
) {
  for at, key in keys(page(first)) {
    for other_at, other_key in keys(page(second)) {
      expect (key == other_key) == (identity(first, at) == identity(second, other_at))
    }
  }
}
