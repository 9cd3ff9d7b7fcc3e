import ./builds { Site, dates_after, with_text }

// The date of a site's only page, after it has had these texts on January 1, 2 and so on.
fn date_after(texts: List<Text>) -> Text { dates_after(texts.map(text => [("a", text)])) }

test "a labeled or exact build time is a stamp, even on one page" {
  stamp = each(
    "Last updated: January DAY, 2027",
    "Generated 2027-01-0DAY 02:0DAY:1DAY in 0.DAYs",
    "Flu shots, 2027-01-0DAYT02:00:0DAYZ",
    "Mise à jour le DAY janvier 2027 à 2 h 0DAY",
    "Built at 02:00:0DAY",
    "42 cases as of Jan DAY",
  )
  expect date_after(["1", "2", "3"].map(day => stamp.replace("DAY", day))) == "a=1"
}

test "a number beside a stamp still counts" {
  expect date_after(["42 cases as of Jan 1", "43 cases as of Jan 2"]) == "a=2"
  expect date_after(["Updated Jan 1, 42 cases", "Updated Jan 2, 43 cases"]) == "a=2"
  expect date_after(["Updated Jan 1, 9:00 to 17:00", "Updated Jan 2, 8:00 to 17:00"]) == "a=2"
  expect date_after(["Updated Jan 1. Clinic Jan 1", "Updated Jan 2. Clinic Jan 2"]) == "a=2"
}

test "a date that isn't the build's is the page's own" {
  expect date_after(["Updated March 3, 2026", "Updated January 2, 2027"]) == "a=2"
  expect date_after(["Built 1 January 1962", "Built 2 January 1962"]) == "a=2"
  expect date_after(["Clinic on Jan 1", "Clinic on Jan 2"]) == "a=2"
  expect date_after(["Results are published at 9:00", "Results are published at 8:00"]) == "a=2"
  expect date_after(["Results are generated in 30 s", "Results are generated in 20 s"]) == "a=2"
}

test "a date that stays as it is changes nothing as its day comes and goes" {
  text = each("Updated January 4", "Clinic on January 4")
  expect date_after(List.filled(8, "{text}")) == "a=1"
}

test "clinics' dates aren't taken for stamps in the week when they all come due" {
  expect dates_after(List.filled_by(8, night => {
    with_text("a b", "<p>Clinic on January 4<p>Build {night}")
      + with_text("c d", "<p>Clinic on January 5<p>Build {night}")
      + with_text("e", "<p>Build {night}")
  })) == "a=1 b=1 c=1 d=1 e=1"
}

test "an unlabeled date that keeps following the build is learned, unless it's a deadline" {
  days = ["1", "2", "3", "4", "5", "6"]
  expect date_after(days.map(day => "Waits for January {day}: 3 hours")) == "a=3"
  expect date_after(days.map(day => "Boil water until January {day}")) == "a=6"
}

test "a date that's only now and then the build's is never learned" {
  days = ["1", "1", "1", "4", "4", "4", "7", "7", "7", "10", "10", "10", "13"]
  expect dates_after(days.map(day => [("a", "Clinic on January {day}")])) == "a=13"
}

test "a stamp may stand still for some nights" {
  old_stamp = "Generated January 1"
  expect date_after([old_stamp, old_stamp, old_stamp, old_stamp, "Generated January 5"]) == "a=1"
}

// Three pages, with a number in place of N that differs between them and between nights.
fn stamped(stamp: Str, night: Int) -> Site {
  List.filled_by(3, at => {
    with_text(["a", "b", "c"][at], stamp.replace("DAY", "{night}").replace("N", "{at + night}"))[0]
  })
}

test "an unlabeled build time on many pages is a stamp at once" {
  stamp = each("2027-01-0DAY 02:0N", "Page generated in 0.N seconds", "Generated at 02:0N")
  expect dates_after([stamped(stamp, 1), stamped(stamp, 2)]) == "a=1 b=1 c=1"
}

test "a stamp's label may change on every page" {
  expect dates_after([stamped("Built 2027-01-0DAY 02:00:0N", 1), stamped("Jan DAY, 2:0N", 2)])
    == "a=1 b=1 c=1"
}

test "stamps that the pages agree on needn't match the files' times" {
  stamp = "Generated on 1999-05-0DAY 02:00:0N"
  expect dates_after([stamped(stamp, 1), stamped(stamp, 2)]) == "a=1 b=1 c=1"
}

test "a number or a date that changes on every page every night is still each one's own" {
  text = each("Wait: N minutes", "Next clinic: February N", "Average wait 01:0N:00")
  expect dates_after([stamped(text, 1), stamped(text, 2)]) == "a=2 b=2 c=2"
}

test "a time that's marked as the page's own is never a stamp" {
  marked = "<p data-lastupdated=own>Updated January"
  expect dates_after([[("a", "{marked} 1")], [("a", "{marked} 2")]]) == "a=2"
}
