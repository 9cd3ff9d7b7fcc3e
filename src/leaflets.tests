// The pages of a small health portal, for the tests that write builds to the simulated disk.
import server/scenarios { wait, write_file }
import ./builds { Site }
import ./commands { output_of }

// `name` is its path without the .html, and `content` is what's in its <main>.
pub data Leaflet { name: Text, content: Text }

pub fn leaflet(title: Str, paragraphs: [Str]) -> Leaflet {
  Leaflet { name: title.lower_ascii(), content: "<h1>{title}</h1>" }.plus(paragraphs)
}

pub fn Leaflet.plus(self, paragraphs: [Str]) -> Leaflet {
  Leaflet { ..self, content: @content + paragraphs.map(text => "<p>{text}</p>").join("") }
}

pub fn Leaflet.with_markup(self, markup: Str) -> Leaflet {
  Leaflet { ..self, content: @content + markup }
}

pub fn Leaflet.replace(self, text: Str, replacement: Str) -> Leaflet {
  Leaflet { ..self, content: @content.replace(text, replacement) }
}

pub fn Leaflet.at(self, name: Str) -> Leaflet { Leaflet { ..self, name } }

pub const burns = leaflet("Burns", [
  "Cool the skin under running water for 20 minutes.",
  "Cover it loosely, and never use butter or ice.",
])

pub const croup = leaflet("Croup", [
  "Sit your child upright and keep them calm.",
  "Cold night air often settles the barking cough.",
])

pub const fever = leaflet("Fever", ["Take 500 mg every six hours if needed."])
pub const milder_fever = fever.replace("500", "400")

pub const gout =
  leaflet("Gout", ["Rest and raise the sore joint.", "Attacks usually pass inside 2 weeks."])

pub const lice = leaflet("Lice", ["Comb wet hair from root to tip.", "Repeat on every fourth day."])
pub const mumps = leaflet("Mumps", ["Stay home for 5 days after the swelling starts."])

pub const ticks = leaflet("Ticks", [
  "Pull straight out with fine tweezers.",
  "Wash each bite with soap afterwards.",
])

pub const zika = leaflet("Zika", [
  "Mosquitoes spread this virus in warm countries.",
  "Put off travel there while pregnant, and wear long sleeves.",
])

// The files that a template makes of these, with some markup above and below each one's <main>.
pub fn site_of(pages: [Leaflet], above: Str = "", below: Str = "") -> Site {
  pages.map(page => {
    ("{page.name}.html", "<html><body>{above}<main>{page.content}</main>{below}</body></html>\n")
  })
}

// Night 1's stamps say March 3, 2025, which has nothing to do with the files' times.
pub fn stamp_day(night: Int) -> Text { "March {night + 2}, 2025" }
pub fn footer(night: Int) -> Text { "<footer><p>Updated {stamp_day(night)}</p></footer>" }

pub fn write_site(folder: Str, site: Site) {
  for (path, source) in site { write_file("{folder}/{path}", source) }
}

// Builds the site in a new folder a day later, and scans it.
pub fn scanned_night(number: Int, site: Site) -> Text {
  wait(24h)
  write_site("night{number}", site)
  wait(1m)
  output_of("scan night{number} state")
}
