import ./helpers { counted, minute, minutes }
import ./spans { Steps }

type Device = watch | clip | phone

fn Device.recorded(self, start: Int, end: Int, steps: Steps) -> Record {
  source = Source { device: @name, start: minute(start) }
  Record { source, rank: Int(self), count: counted(start, end, steps) }
}

fn timeline(records: [Record], reserved: [Span] = []) -> List<(Text, Count)> {
  others = reserved.map(span => Count { span, steps: 0 })
  build(records, others, Zone.new_utc(), none).map(piece => (piece.source.device, piece.count))
}

test "the preferred device gets its stretch, and the other keeps its share of the rest" {
  expect timeline([Device.phone.recorded(0, 30, 3000), Device.watch.recorded(10, 20, 1200)]) == [
    ("phone", counted(0, 10, 1000)),
    ("watch", counted(10, 20, 1200)),
    ("phone", counted(20, 30, 1000)),
  ]
}

test "a preferred device's zero gives way to a walk that it missed, and only for that long" {
  expect timeline([Device.phone.recorded(10, 20, 900), Device.watch.recorded(0, 30, 0)]) == [
    ("watch", counted(0, 10, 0)),
    ("phone", counted(10, 20, 900)),
    ("watch", counted(20, 30, 0)),
  ]
}

test "a device's steps beat its own longer zero" {
  expect timeline([Device.watch.recorded(0, 30, 0), Device.watch.recorded(0, 10, 500)])
    == [("watch", counted(0, 10, 500)), ("watch", counted(10, 30, 0))]
}

test "reserved time is left out, even where it overlaps itself" {
  expect timeline([Device.watch.recorded(0, 40, 400)], [minutes(15, 30), minutes(10, 20)])
    == [("watch", counted(0, 10, 100)), ("watch", counted(30, 40, 100))]
}

test "a walk across midnight is divided between the days" {
  expect timeline([Device.watch.recorded(-10, 20, 100)])
    == [("watch", counted(-10, 0, 33)), ("watch", counted(0, 20, 67))]
}

test "a record that's sent again counts once, in its longest and highest form" {
  first = Device.watch.recorded(0, 10, 500)
  expect timeline([first, first]) == [("watch", counted(0, 10, 500))]
  expect timeline([first, Device.watch.recorded(0, 10, 520)]) == [("watch", counted(0, 10, 520))]
  expect timeline([first, Device.watch.recorded(0, 20, 600)]) == [("watch", counted(0, 20, 600))]
}

type Minute = Int where 0 <= it < 8

// Drawing none for 0 steps makes those common.
type DrawnRecords = List<(Device, Minute, Minute, u16?)>

// These fall on both sides of a midnight.
fn near_midnight(drawn: DrawnRecords) -> List<Record> {
  drawn.map(((device, start, extra, steps)) => {
    device.recorded(start - 6, start - 5 + extra, steps else 0)
  })
}

test "the order of the records doesn't matter" (drawn: DrawnRecords) {
  records = near_midnight(drawn)
  expect timeline(records) == timeline(records.reversed())
}

fn walks_during(span: Span, records: [Record]) -> List<Record> {
  records.filter(record => {
    record.count.steps > 0
      and max(record.count.span.start, span.start) < min(record.count.span.end, span.end)
  })
}

test "each minute comes from the best device that has it and is being worn" (drawn: DrawnRecords) {
  records = near_midnight(drawn)
  pieces = timeline(records)
  for start in -6..10 {
    span = minutes(start, start + 1)
    best = records
      .filter(record => record.count.span.contains(span))
      .filter(
        record => record.count.steps > 0 or walks_during(span, records).all(walk => {
          walk.rank <= record.rank
            or walks_during(walk.count.span, records).any(own => own.rank == record.rank)
        })
      )
      .min_by(record => record.rank)
    owners = pieces.filter(piece => piece.1.span.contains(span)).map(piece => piece.0)
    expect owners == if best is some(record) { [record.source.device] } else { List<Text>() }
  }
}

test "zeros take nothing from a walk that no better device counted" (drawn: DrawnRecords) {
  records = near_midnight(drawn)
  pieces = timeline(records)
  for walk in walks_during(minutes(-6, 10), records) {
    if walks_during(walk.count.span, records).count(other => other.rank <= walk.rank) > 1 {
      continue
    }

    within = pieces.filter(piece => walk.count.span.contains(piece.1.span))
    expect within.sum(piece => piece.1.steps) == walk.count.steps
  }
}

test "counting once only lowers, and leaves a record that uploads with at most its count" (
  drawn: DrawnRecords,
  typed: List<(Minute, Minute, u16)>,
  first: Minute,
) {
  records = near_midnight(drawn)
  others =
    typed.map(((start, extra, steps)) => counted(2 * start - 8, 2 * start - 7 + extra, steps))
  count_once_from = minute(first - 6)
  before = build(records, others, Zone.new_utc(), none)
  after = build(records, others, Zone.new_utc(), count_once_from)
  entries = after.map(piece => piece.count) + others

  expect after.size == before.size
  for at, piece in after {
    expect piece.source == before[at].source and piece.count.span == before[at].count.span
    expect piece.count.steps <= before[at].count.steps
    if piece.source.start < count_once_from or before[at].count.steps == 0 {
      expect piece == before[at]
      continue
    }

    recorded = records
        .filter(record => record.source == piece.source and record.count.steps > 0)
        .map(record => record.count)
        .max_by(count => (count.span.length(), count.steps))
      else panic("a piece has a record")
    held = entries.sum(entry => Int(entry.share_during(recorded.span)))
    if piece.count.steps > 0 { expect held <= recorded.steps }
    if piece != before[at] { expect held >= recorded.steps }
  }
}

test "what's kept of a record and what's left out add up to it" (
  steps: Steps,
  a: Minute,
  b: Minute,
) {
  walk = [Device.watch.recorded(-7, 12, steps)]
  hole = minutes(a - 6, a - 5 + b)
  rest = [minutes(-7, a - 6), minutes(a - 5 + b, 12)]
  expect (timeline(walk, [hole]) + timeline(walk, rest)).sum(piece => piece.1.steps) == steps
}
