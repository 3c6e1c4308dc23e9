// The seasons. Summer and winter are skipped, so a year is an autumn and then a spring.
import ./flyway { Heading }
import ./species { Species }

pub const season_hours = 24 * 24

// A species' departures are spread over twice this many hours, and most come in the middle.
const half_spread = 150

pub type HourOfSeason = Int where 0 <= it < season_hours

pub data Date { year: Int, heading: Heading, hour: HourOfSeason }

pub fn date_at(hours: Size) -> Date {
  seasons = hours / season_hours
  Date {
    year: seasons / 2 + 1,
    heading: if seasons % 2 == 0 { :south } else { :north },
    hour: hours % season_hours,
  }
}

pub fn Date.ends_season(self) -> Bool { @hour == season_hours - 1 }

pub fn Date.season_text(self) -> Text {
  season = if @heading == :south { "Autumn" } else { "Spring" }
  "{season} of year {@year}"
}

pub fn Date.text(self) -> Text { "{@season_text()}, day {@hour / 24 + 1}" }

// The slowest travelers leave first.
table first_departure(species: Species) -> u8 {
  :sandpiper => 0
  :sora      => 20
  :knot      => 40
  :teal      => 60
  :goose     => 110
}

// The hour of each season at which the bird with this number sets off.
pub fn departure_hour(species: Species, number: u32) -> HourOfSeason {
  first_departure(species) + number % (half_spread - 1) + number % (half_spread + 1)
}

expect date_at(0).text() == "Autumn of year 1, day 1"
expect date_at(575).text() == "Autumn of year 1, day 24"
expect date_at(576).text() == "Spring of year 1, day 1"
expect date_at(1152 + 24).text() == "Autumn of year 2, day 2"
