import ./clocks { ClockOffset, DeviceClock }
import ./helpers { counted, minute }

fn device(name: Str, offsets: [ClockOffset] = []) -> Device {
  Device { name, clock: DeviceClock.of(offsets) else panic("the offsets conflict") }
}

fn parse_row(row: Str, seconds_ahead: Int = 120) -> List<Record> {
  clip = device("clip", [ClockOffset { seconds_ahead }])
  parse("device,start,end,steps\n{row}\n", [device("watch"), clip])
}

test "a fast clock's record moves back, and keeps the start that it was sent with" {
  source = Source { device: "clip", start: minute(10) }
  expect parse_row("clip,2027-01-05T00:10:00Z,2027-01-05T01:20:00+01:00,700")
    == [Record { source, rank: 1, count: counted(8, 18, 700) }]
}

test "a file may have no records" { expect parse_row("").is_empty() and parse("", []).is_empty() }

table Line     | text: Str {
  header       | "device,start,end,steps"
  short_header | "device,start,end"
  record       | "watch,2027-01-05T00:10:00Z,2027-01-05T00:20:00Z,7"
  joined       | "device,start,end,stepswatch,2027-01-05T00:10:00Z,2027-01-05T00:20:00Z,7"
  message      | "Service Unavailable"
  zeros        | "\u{0}\u{0}\u{0}"
  blank        | ""
}

type Lines = List<Line> where it.size <= 4

test "a file is read if it's a header and records, and otherwise refused" (lines: Lines) {
  text = lines.map(line => line.text).join("\n")
  count = some(parse(text, [device("watch")]).size) catch _ { none }
  written = lines.filter(line => line is not :blank)
  expect count == match written {
    [] => some(0)
    [:header, ..] if written[1..].all(line => line is :record) => some(written.size - 1)
    else => none
  }
}

test "a row that makes no sense is refused, with its line" {
  expect parse_row("ring,2027-01-05T00:10:00Z,2027-01-05T00:20:00Z,7") fails BadRow {
    line: 2,
    problem: :unknown_device,
  }

  expect parse_row("clip,2027-01-05T00:10:00Z,2027-01-05T00:10:00Z,7") fails BadRow {
    line: 2,
    problem: :end_not_after_start,
  }

  expect parse_row("clip,2027-01-05T00:10:00Z,2027-01-05T00:20:00Z,-7") fails csv.RecordError {
    line: 2,
    column: "steps",
    ..,
  }

  expect parse_row("clip,2027-01-05T00:10:00,2027-01-05T00:20:00Z,7") fails csv.RecordError {
    line: 2,
    column: "start",
    ..,
  }
}

test "an absurd offset is refused" {
  seconds_ahead = each(Int.min_value(), -300_000_000_000, 300_000_000_000, Int.max_value())
  expect parse_row("clip,2027-01-05T00:10:00Z,2027-01-05T00:20:00Z,7", seconds_ahead) fails BadRow {
    line: 2,
    problem: :out_of_range,
  }
}

type Days = Int where 0 <= it <= 9
type FewSeconds = Int where -2 <= it <= 2

test "a row is read just when it lasts no more than a week, once its clock is corrected" (
  extra_days: Days,
  seconds: FewSeconds,
  days_behind: Days,
  steps: u8?,
) {
  true_length = 24h * (1 + extra_days) + 1s * seconds
  end = minute(0) + true_length

  // The clock was slow until it was put forward, just as the record ended.
  clock_offsets: List<ClockOffset> = [
    ClockOffset { seconds_ahead: -86_400 * days_behind },
    ClockOffset { since: end, seconds_ahead: 0 },
  ]

  text = "device,start,end,steps\nclip,{minute(0) - 24h * days_behind},{end},{steps else 0}\n"
  length = some(parse(text, [device("clip", clock_offsets)])[0].count.span.length()) catch _ {
    none
  }

  expect length == if true_length <= 168h { some(true_length) } else { none }
}
