// Times as a camera's clock gives them: a date and a time of day, with no time zone.
import time

pub const example = "2026-06-20 14:03:22"

// Reads a time such as the example. It may have a T for the space, and a fraction of a second.
pub fn parse(text: Str) -> Moment? {
  // Only differences between times matter, so any one zone will do for all of them.
  time.parse("{text.replace(" ", "T")}Z")
}

// Returns the time of day, to the second.
pub fn time_of_day(moment: Moment) -> Text {
  clock = time.time_of_day(moment)
  "{clock.hour.zero_pad(2)}:{clock.minute.zero_pad(2)}:{clock.second.zero_pad(2)}"
}

expect parse("1970-01-01 00:00:01.25") == Moment.from_ms(1250)
expect parse("2026-06-20T14:03:22") == parse(example)
expect parse("2026-06-20 14:03:22+02:00") is none
expect parse("2026-06-31 14:03:22") is none
expect parse("14:03:22") is none
expect time_of_day(Moment.from_ms(3_723_999)) == "01:02:03"
