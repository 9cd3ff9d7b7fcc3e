import time { Date }

fn spans(text: Str) -> Text {
  find(text).map(each => text[each.start..each.end]).join(" / ")
}

test "each way of writing January 9, 2027 is found whole" {
  written = each(
    "2027-01-09",
    "2027/1/9",
    "09.01.2027",
    "1/9/27",
    "January 9, 2027",
    "Jan. 9th",
    "9 January 2027",
    "09-Jan-2027",
    "samedi 9 janvier 2027 à 2 h 03",
    "Sat, 09 Jan 2027 02:03:11 GMT",
    "Sat Jan 9 02:03:11 UTC 2027",
    "2027-01-09T02:03:11.512-05:00",
    "2027-01-09 02:03:11 +0000",
    "Saturday, January 9, 2027 at 2:03 p.m. EST",
    "January 9, 2027 | 2:03 AM",
    "January 9, 2027 (2:03 a.m.)",
    "2027-01-09 · 02:03:11 in 0.042s",
    "9 janvier—2 h 03",
    "9 janvier 2027 à 2 h",
    "2:03 PM on 9 January 2027",
    "20270109",
    "20270109T020311Z",
    "20270109020311",
    "1799460191",
    "1799460191000",
    "2027-01-09 02:03:11 in 0.042s",
  )
  text = "Take 5 mg; {written}; 42 cases"
  expect spans(text) == written
  expect find(text)[0].days.any(day => day.is_on(Date { year: 2027, month: 1, day: 9 }))
  expect not find(text)[0].days.any(day => day.is_on(Date { year: 2027, month: 1, day: 10 }))
}

test spans {
  "Take 2.5 mg 3 times, or call 1-800-555-0199" => ""
  "January 9, 4200 cases"                       => "January 9"
  "January 9, 42 cases"                         => "January 9"
  "January 9, 9:00 to 17:00"                    => "January 9 / 9:00 / 17:00"
  "Jan 9 9:00-17:00"                            => "Jan 9 / 9:00 / 17:00"
  "Jan 9 – 9:00 AM–5:00 PM"                     => "Jan 9 / 9:00 AM / 5:00 PM"
  "Jan 9 (2:03) – 9:00 to 17:00"                => "Jan 9 (2:03) / 9:00 / 17:00"
  "(Jan 9 | 2:03) – 1,204 cases"                => "Jan 9 | 2:03"
  "Jan 9 – 2:03 – 1,204 cases"                  => "Jan 9 – 2:03"
  "Jan 9 | 2:03 2100 doses"                     => "Jan 9 | 2:03"
  "Jan 9 | 9:00 on March 10"                    => "Jan 9 / 9:00 on March 10"
  "9 janvier – 4 h d'attente"                   => "9 janvier"
  "En date du 9 janvier – 2 h 30"               => "9 janvier / 2 h 30"
  "Wait as at Jan 9 (2:30)"                     => "Jan 9 / 2:30"
  "20270109020311 | 1:15"                       => "20270109020311 / 1:15"
  "Jan 9 / 9:00 hrs to 17:00 hrs"               => "Jan 9 / 9:00 / 17:00"
  "At 02:03:11, 420 cases"                      => "02:03:11"
  "Jan 9 09:00-12:00"                           => "Jan 9 / 09:00 / 12:00"
  "Mar. 5 may be closed"                        => "Mar. 5"
  "Open 9 am to 5 pm, Jan 9"                    => "Jan 9"
  "On Jan 9^2"                                  => "Jan 9"
  "At 02:03:11. 42 cases"                       => "02:03:11"
  "Works in 30 seconds"                         => ""
  "Page generated in 42 ms"                     => "in 42 ms"
}

fn label(text: Str) -> Label { find(text)[0].label }

test label {
  "Generated on 2027-01-09"         => :built
  "Build time: 02:03"               => :built
  "Date modified: 2027-01-09"       => :updated
  "Cases as of Saturday, January 9" => :updated
  "Mise à jour le 9 janvier"        => :updated
  "Boil water until January 9"      => :deadline
  "Jusqu'au 9 janvier"              => :deadline
  "Until noon. Updated January 9"   => :updated
  "Cases by region, January 9"      => :unlabeled
  "Updated clinic date: January 9"  => :unlabeled
}

fn last_role(text: Str) -> Role? { find(text).last()?.role }

test last_role {
  "Updated January 9"                             => :plain
  "Boil water until January 9"                    => :plain
  "Next update: January 9"                        => :announced
  "It will be generated on January 9 at 02:03:11" => :announced
  "Closed from January 1 to January 9"            => :range_end
  "Open from 9:00 to 17:00"                       => :plain
}

table Piece | text: Str {
  year      | "2027"
  two       | "09"
  dash      | "-"
  colon     | ":"
  dot       | "."
  space     | " "
  month     | "Jan"
  weekday   | "Sat"
  built     | "built"
  within    | "in"
  accent    | "à"
  bullet    | "•"
  bracket   | "("
}

test "mentions are in order, apart and inside the text" (pieces: List<Piece>) {
  text = pieces.map(piece => piece.text).join("")
  var reached = 0
  for mention in find(text) {
    expect reached <= mention.start < mention.end <= text.size
    reached = mention.end
  }

  expect reached <= text.size
}
