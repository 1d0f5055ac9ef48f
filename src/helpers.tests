// Short ways to write times in tests.
import time
import ./spans { Count, Instant, Span, Steps }

pub fn instant(text: Str) -> Instant { time.parse(text) else panic("not a timestamp") }

// This many minutes into 2027-01-05, in UTC.
pub fn minute(number: Int) -> Instant { instant("2027-01-05T00:00:00Z") + 1m * number }

pub fn minutes(start: Int, end: Int) -> Span { Span { start: minute(start), end: minute(end) } }

pub fn counted(start: Int, end: Int, steps: Steps) -> Count {
  Count { span: minutes(start, end), steps }
}
