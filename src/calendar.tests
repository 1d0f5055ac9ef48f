import tzdata
import ./helpers { instant }

fn named(name: Str) -> Zone { tzdata.load(name) else panic("not a time zone") }

// The date and the length of each segment.
fn days(start: Str, end: Str, zone_name: Str) -> List<(Text, Duration)> {
  home = named(zone_name)
  cut_at_midnights(Span { start: instant(start), end: instant(end) }, home)
    .map(segment => ("{day_at(segment.start, home).date}", segment.length()))
}

test "a span is cut at the customer's midnight" {
  expect days("2027-01-05T22:30:00Z", "2027-01-06T00:30:00Z", "Europe/Berlin")
    == [("2027-01-05", 30m), ("2027-01-06", 90m)]
}

test "a span that ends at midnight isn't cut" {
  expect days("2027-01-05T23:00:00Z", "2027-01-06T00:00:00Z", "UTC") == [("2027-01-05", 1h)]
}

test "the day that summer time begins is shorter" {
  expect days("2026-03-28T22:00:00Z", "2026-03-29T23:00:00Z", "Europe/Berlin")
    == [("2026-03-28", 1h), ("2026-03-29", 23h), ("2026-03-30", 1h)]
}

test "a day that a zone skipped gets nothing" {
  expect days("2011-12-30T09:00:00Z", "2011-12-30T11:00:00Z", "Pacific/Apia")
    == [("2011-12-29", 1h), ("2011-12-31", 1h)]
}

test "clocks that go back across midnight don't bring the old day back" {
  expect days("2010-11-07T02:45:00Z", "2010-11-07T04:00:00Z", "America/St_Johns")
    == [("2010-11-07", 75m)]
}

test "the first and last instants have a day in the furthest zones" {
  expect days("0001-01-01T00:00:00Z", "0001-01-01T01:00:00Z", "Etc/GMT+12") == [("0000-12-31", 1h)]
  expect days("9998-12-31T22:00:00Z", "9998-12-31T23:00:00Z", "Etc/GMT-14") == [("9999-01-01", 1h)]
}
