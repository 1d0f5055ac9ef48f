// Short ways to write times in tests.
import time
import ./spans { Count, Instant, Span, Steps }

pub fn instant(text: Str) -> Instant { time.parse(text) else panic("not a timestamp") }

// This many minutes into 2027-01-05, in UTC.
pub fn minute(number: Int) -> Instant { instant("2027-01-05T00:00:00Z") + 1m * number }

// These two give a number for `minute`. `day` is a day of January 2027.
pub fn at(hour: Int, minutes: Int = 0) -> Int { 60 * hour + minutes }
pub fn on_day(day: Int, hour: Int) -> Int { at(24 * (day - 5) + hour) }

pub fn minutes(start: Int, end: Int) -> Span { Span { start: minute(start), end: minute(end) } }

pub fn counted(start: Int, end: Int, steps: Steps) -> Count {
  Count { span: minutes(start, end), steps }
}
