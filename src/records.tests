import ./clocks { ClockOffset, DeviceClock }
import ./helpers { counted, minute, minutes }
import ./spans { Span }

fn device(name: Str, offsets: [ClockOffset] = []) -> Device {
  Device { name, clock: DeviceClock.of(offsets) else panic("the offsets conflict") }
}

fn parse_row(row: Str, seconds_ahead: Int = 120) -> List<Record> {
  clip = device("clip", [ClockOffset { seconds_ahead }])
  parse("device,start,end,steps\n{row}\n", [device("watch"), clip])
}

test "a fast clock's record moves back, and keeps the start that it was sent with" {
  source = Source { device: "clip", start: minute(10) }
  expect parse_row("clip,2027-01-05T00:10:00Z,2027-01-05T01:20:00+01:00,700")
    == [Record { source, rank: 1, count: counted(8, 18, 700) }]
}

test "a file may have no records" { expect parse_row("").is_empty() and parse("", []).is_empty() }

table Line     | text: Str {
  header       | "device,start,end,steps"
  short_header | "device,start,end"
  record       | "watch,2027-01-05T00:10:00Z,2027-01-05T00:20:00Z,7"
  joined       | "device,start,end,stepswatch,2027-01-05T00:10:00Z,2027-01-05T00:20:00Z,7"
  message      | "Service Unavailable"
  zeros        | "\u{0}\u{0}\u{0}"
  blank        | ""
}

type Lines = List<Line> where it.size <= 4

test "a file is read if it's a header and records, and otherwise refused" (lines: Lines) {
  text = lines.map(line => line.text).join("\n")
  count = some(parse(text, [device("watch")]).size) catch _ { none }
  written = lines.filter(line => line is not :blank)
  expect count == match written {
    [] => some(0)
    [:header, ..] if written[1..].all(line => line is :record) => some(written.size - 1)
    else => none
  }
}

test "a row that makes no sense is refused, with its line" {
  expect parse_row("ring,2027-01-05T00:10:00Z,2027-01-05T00:20:00Z,7") fails BadRow {
    line: 2,
    problem: :unknown_device,
  }

  expect parse_row("clip,2027-01-05T00:10:00Z,2027-01-05T00:10:00Z,7") fails BadRow {
    line: 2,
    problem: :end_not_after_start,
  }

  expect parse_row("clip,2027-01-05T00:10:00Z,2027-01-05T00:20:00Z,-7") fails csv.RecordError {
    line: 2,
    column: "steps",
    ..,
  }

  expect parse_row("clip,2027-01-05T00:10:00,2027-01-05T00:20:00Z,7") fails csv.RecordError {
    line: 2,
    column: "start",
    ..,
  }
}

test "an absurd offset is refused" {
  seconds_ahead = each(Int.min_value(), -300_000_000_000, 300_000_000_000, Int.max_value())
  expect parse_row("clip,2027-01-05T00:10:00Z,2027-01-05T00:20:00Z,7", seconds_ahead) fails BadRow {
    line: 2,
    problem: :out_of_range,
  }
}

test "a record keeps its length if it may have ended before a reset, or would have none left" {
  seconds_ahead = each(-3600, 600, 3600)
  clip = device("clip", [ClockOffset { since: minute(15), seconds_ahead }])
  records = parse("device,start,end,steps\nclip,{minute(10)},{minute(20)},700\n", [clip])
  expect records.map(record => record.count) == [counted(10, 20, 700)]
}

type Minute = Int where 0 <= it <= 12
type MinutesAhead = Int where -4 <= it <= 4

// This starts from the true times, and works out what the clock showed.
test "a walk gets its true times back, whenever the clock was reset" (
  start: Minute,
  extra_length: Minute,
  reset: Minute,
  ahead_before: MinutesAhead,
  ahead_after: MinutesAhead,
) {
  end = start + 1 + extra_length
  shown = [start, end].map(at => at + if at < reset { ahead_before } else { ahead_after })
  since = reset + ahead_after

  // A clock that's put back shows some times twice, and then a row can't say which it means.
  if shown.any(at => since <= at < reset + ahead_before) { return }

  clock_offsets: List<ClockOffset> = [
    ClockOffset { seconds_ahead: 60 * ahead_before },
    ClockOffset { since: minute(since), seconds_ahead: 60 * ahead_after },
  ]

  text = "device,start,end,steps\nclip,{minute(shown[0])},{minute(shown[1])},700\n"
  records = parse(text, [device("clip", clock_offsets)])

  // If the clock ran up to the row's end just as it was put back, the row is taken to end then.
  ran_up_at_reset = start < reset and shown[1] == reset + ahead_before
  expect records.map(record => record.count)
    == [counted(start, if ran_up_at_reset { reset } else { end }, 700)]
}

// At this true minute the clock was set, and from then on it was this far ahead.
data Reset { at: Minute, ahead: MinutesAhead }
type Resets = List<Reset> where it.size <= 5

// A clock's true story. With no `ahead_at_first` it was right, and its profile doesn't say so.
data Story { ahead_at_first: MinutesAhead?, resets: Resets }

// The clock is never more than 4 minutes out, so these true minutes have all that a row can mean.
const first_minute = -12
const end_minute = 26

fn Story.shown_at(self, at: Int) -> Int {
  latest = @resets.filter(reset => reset.at <= at).max_by(reset => reset.at)
  at + (latest?.ahead else @ahead_at_first else 0)
}

fn Story.moments_showing(self, shown: Int) -> List<Int> {
  List
    .filled_by(end_minute - first_minute, i => first_minute + i)
    .filter(at => @shown_at(at) == shown)
}

fn Story.moments_running_up_to(self, shown: Int) -> List<Int> {
  @moments_showing(shown - 1).map(at => at + 1)
}

// The clip as customer.json gives it, or none if that's refused.
fn Story.devices(self) -> List<Device>? {
  var offsets = @resets.map(reset => {
    "\{\"since\": \"{minute(reset.at + reset.ahead)}\", \"seconds_ahead\": {60 * reset.ahead}\}"
  })

  if @ahead_at_first is some(ahead) { offsets.push("\{\"seconds_ahead\": {60 * ahead}\}") }
  clip = "\{\"name\": \"clip\", \"clock_offsets\": [{offsets.join(", ")}]\}"
  profile = `{"id": "ann", "time_zone": "UTC", "devices": [` + clip + "]}"
  some(customer.parse(profile).devices) catch _ { none }
}

// The true times of a row with these times, or none if it's refused.
fn span_of(start: Int, end: Int, devices: [Device]) -> Span? {
  text = "device,start,end,steps\nclip,{minute(start)},{minute(end)},700\n"
  some(parse(text, devices)[0].count.span) catch _ { none }
}

test "offsets are refused just when two begin together or have the same `since`" (story: Story) {
  beginnings = Set.of(story.resets.map(reset => reset.at))
  sinces = Set.of(story.resets.map(reset => reset.at + reset.ahead))
  expect (story.devices() is none) == (min(beginnings.size, sinces.size) < story.resets.size)
}

test "after any resets, a walk whose times were shown just once gets its true times back" (
  story: Story,
) {
  devices = story.devices() else return
  for start in -1..=13 {
    shown_start = story.shown_at(start)
    if story.moments_showing(shown_start).size > 1 { continue }
    for end in start + 1..=14 {
      // If the clock was reset just as the walk ended, its row may have the old time or the new.
      for shown_end in [story.shown_at(end - 1) + 1, story.shown_at(end)] {
        moments = story.moments_showing(shown_end) + story.moments_running_up_to(shown_end)
        if moments.all(at => at == end) {
          expect span_of(shown_start, shown_end, devices) == minutes(start, end)
        }
      }
    }
  }
}

// The true time by the latest `since` that this time has reached.
fn Story.guess(self, shown: Int) -> Int {
  reached = @resets.filter(reset => reset.at + reset.ahead <= shown)
  shown - (reached.max_by(reset => reset.at + reset.ahead)?.ahead else @ahead_at_first else 0)
}

fn Story.span_due(self, shown_start: Int, shown_end: Int) -> Span? {
  last_showing = @moments_showing(shown_start).last()
  start = last_showing else @guess(shown_start)

  // A row that looks backward is never guessed at.
  endings = @moments_showing(shown_end) + @moments_running_up_to(shown_end)
  if shown_end <= shown_start and (last_showing is none or endings.all(at => at <= start)) {
    return none
  }

  end = @moments_running_up_to(shown_end).first_where(at => at > start) else @guess(shown_end)
  minutes(start, if start < end { end } else { start + shown_end - shown_start })
}

test "any row starts at the last showing of its start, and ends at the next run up to its end" (
  story: Story,
) {
  devices = story.devices() else return
  for start in -5..=17 {
    for end in -5..=17 {
      expect span_of(start, end, devices) == story.span_due(start, end)
    }
  }
}

type Days = Int where 0 <= it <= 9
type FewSeconds = Int where -2 <= it <= 2

test "a row is read just when it lasts no more than a week, once its clock is corrected" (
  extra_days: Days,
  seconds: FewSeconds,
  days_behind: Days,
  steps: u8?,
) {
  true_length = 24h * (1 + extra_days) + 1s * seconds
  end = minute(0) + true_length

  // The clock was slow until it was put forward, just as the record ended.
  clock_offsets: List<ClockOffset> = [
    ClockOffset { seconds_ahead: -86_400 * days_behind },
    ClockOffset { since: end, seconds_ahead: 0 },
  ]

  text = "device,start,end,steps\nclip,{minute(0) - 24h * days_behind},{end},{steps else 0}\n"
  length = some(parse(text, [device("clip", clock_offsets)])[0].count.span.length()) catch _ {
    none
  }

  expect length == if true_length <= 168h { some(true_length) } else { none }
}
