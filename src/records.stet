// Reads a CSV file of the devices' records, and corrects their clocks.
import csv
import ./customer { Device }
import ./spans { Count, Instant, Steps }
import ./timeline { Record, Source, longest_record }

data Row is csv.Csv { device: Text, start: Instant, end: Instant, steps: Steps }

pub table Problem     | message: LogLine {
  bad_header          | "the header needs device, start, end and steps"
  unknown_device      | "the device isn't in customer.json"
  end_not_after_start | "the end has to be after the start"
  out_of_range        | "the corrected time isn't in the years 1 to 9998"
  too_long            | "a record can't be longer than 7 days"
}

pub data BadRow { line: Int, problem: Problem }

BadRow is Shown {
  fn text(self) -> LogLine { "line {@line}: {@problem.message}" }
}

pub fn parse(text: Str, devices: [Device]) -> List<Record> {
  var reader = csv.named_reader(text, ','), records = List<Record>()

  // The first line is taken for the header whatever it says, so a file's only record could be lost.
  if not reader.names.is_empty()
      and not csv.column_names<Row>().all(name => reader.names.has(name)) {
    fail BadRow { line: reader.line, problem: :bad_header }
  }

  while reader.next() {
    row = reader.decode<Row>()
    records.push(corrected(row, devices) catch problem {
      fail BadRow { line: reader.line, problem }
    })
  }

  records
}

fn corrected(row: Row, devices: [Device]) -> Record {
  // Its rank is its device's place in the order of preference, and only its time is changed.
  claim if succeeds {
    devices.get(result.rank) is some(device)
      and device.name == row.device
      and result.source == Source { device: row.device, start: row.start }
      and result.count.steps == row.steps
      and device.clock.true_span(row.start, row.end) == result.count.span
  }

  // A known device's row is read unless its clock gives it no time, or too long a one.
  claim if devices.first_where(device => device.name == row.device) is some(device) {
    succeeds
      == (device.clock.has_in_order(row.start, row.end)
        and device.clock.true_span(row.start, row.end) is some(span)
        and span.length() <= 168h)
  }

  rank = devices.find_where(device => device.name == row.device) else fail Problem.unknown_device
  clock = devices[rank].clock
  if not clock.has_in_order(row.start, row.end) { fail Problem.end_not_after_start }

  span = clock.true_span(row.start, row.end) else fail Problem.out_of_range
  if span.length() > longest_record { fail Problem.too_long }

  Record {
    source: Source { device: row.device, start: row.start },
    rank,
    count: Count { span, steps: row.steps },
  }
}
