// Dates as day numbers, so that adding a term to a date is plain addition.
import time

// The days since 1970-01-01. Unlike a time.Date it doesn't stop at the year 9999, which enough
// consecutive terms can pass.
pub type Day = Int where it >= -719_528

// The calendar repeats exactly after this long.
const years_per_cycle = 400
const days_per_cycle = 146_097

// Reads a date that's written as YYYY-MM-DD.
pub fn parse(text: Str) -> Day? { (try time.Date.parse(text)).day_number() }

pub fn format(day: Day) -> Text {
  date = time.Date.from_day_number(day.floor_mod(days_per_cycle))
  year = date.year + day.floor_div(days_per_cycle) * years_per_cycle
  "{year.zero_pad(4)}-{date.month.zero_pad(2)}-{date.day.zero_pad(2)}"
}

test "a date prints as it was written" (date: time.Date) {
  expect format(parse("{date}") else panic("every date parses")) == "{date}"
}

test "dates go on past the year 9999" {
  last = parse("9999-12-31") else panic("it's a date")
  expect format(last + 1) == "10000-01-01"
  expect format(last + 60) == "10000-02-29"
}

expect parse("2026-02-29") is none
expect parse("03/04/2026") is none
