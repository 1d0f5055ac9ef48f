import ./customer { ClockOffset }
import ./helpers { counted, minute }

fn parse_row(row: Str, seconds_ahead: Int = 120) -> List<Record> {
  clip = Device { name: "clip", clock_offsets: [ClockOffset { seconds_ahead }] }
  parse("device,start,end,steps\n{row}\n", [Device { name: "watch" }, clip])
}

test "a fast clock's record moves back, and keeps the start that it was sent with" {
  source = Source { device: "clip", start: minute(10) }
  expect parse_row("clip,2027-01-05T00:10:00Z,2027-01-05T01:20:00+01:00,700")
    == [Record { source, rank: 1, count: counted(8, 18, 700) }]
}

test "a file may have no records" { expect parse_row("").is_empty() and parse("", []).is_empty() }

test "a row that makes no sense is refused, with its line" {
  expect parse_row("ring,2027-01-05T00:10:00Z,2027-01-05T00:20:00Z,7") fails BadRow {
    line: 2,
    problem: :unknown_device,
  }

  expect parse_row("clip,2027-01-05T00:10:00Z,2027-01-05T00:10:00Z,7") fails BadRow {
    line: 2,
    problem: :no_length,
  }

  expect parse_row("clip,2027-01-05T00:10:00Z,2027-01-05T00:20:00Z,-7") fails csv.RecordError {
    line: 2,
    column: "steps",
    ..,
  }

  expect parse_row("clip,2027-01-05T00:10:00,2027-01-05T00:20:00Z,7") fails csv.RecordError {
    line: 2,
    column: "start",
    ..,
  }
}

test "an absurd offset is refused" {
  seconds_ahead = each(Int.min_value(), -300_000_000_000, 300_000_000_000, Int.max_value())
  expect parse_row("clip,2027-01-05T00:10:00Z,2027-01-05T00:20:00Z,7", seconds_ahead) fails BadRow {
    line: 2,
    problem: :out_of_range,
  }
}
