// How values are worded on the screen.
import time

pub fn duration(minutes: Size) -> Text {
  if minutes < 60 { "{minutes}m" } else { "{minutes / 60}h {(minutes % 60).zero_pad(2)}m" }
}

expect duration(59) == "59m" and duration(60) == "1h 00m" and duration(3005) == "50h 05m"

// Every time on the screen is in UTC.
pub fn day_and_time(moment: Moment) -> Text {
  (date, clock) = (time.date(moment), time.time_of_day(moment))
  month = time.month_names[date.month - 1].first_bytes(3)
  "{month} {date.day.zero_pad(2)} {clock.hour.zero_pad(2)}:{clock.minute.zero_pad(2)}"
}

expect day_and_time(Moment.epoch() + 24h * 34 + 185m) == "Feb 04 03:05"

pub fn magnitude(value: F64?) -> Text {
  if value is some(known) { known.to_fixed(2) } else { "–" }
}

expect magnitude(-1.5) == "-1.50" and magnitude(none) == "–"
