// Adds up each of the customer's days, by where the steps came from.
import printf
import time
import zone { Zone }
import ./calendar
import ./service { Holdings, OtherEntry }
import ./spans { Count, Instant, Steps }
import ./timeline { Piece }

type Contributor = device(Text) | origin(Text)

fn Contributor.label(self) -> Text {
  match self {
    :device(name) => name
    :origin("manual") => "typed in"
    :origin(app) => "via {app}"
  }
}

type Totals { home: Zone, by_day: Map<time.Date, Map<Contributor, i128>> = Map() }

spec fn Totals.steps_of(self, date: time.Date, contributor: Contributor) -> Int {
  if @by_day.get(date) is some(day) and day.get(contributor) is some(steps) {
    Int(steps)
  } else {
    0
  }
}

spec fn is_on(date: time.Date, moment: Instant, home: Zone) -> Bool {
  if calendar.day_at(moment, home) returns day { day.date == date }
}

fn Totals.add(edit self, start: Instant, contributor: Contributor, steps: Steps) {
  claim identical(@home, old @home)
  claim every date: time.Date {
    every other: Contributor {
      @steps_of(date, other)
        == (old self).steps_of(date, other)
          + if other == contributor and is_on(date, start, @home) { steps } else { 0 }
    }
  }

  if steps == 0 { return }
  edit day = @by_day.get_or_insert(calendar.day_at(start, @home).date, Map())
  day.get_or_insert(contributor, 0) += steps
}

// An entry that crosses midnight is divided as a record is.
fn Totals.add_divided(edit self, count: Count, contributor: Contributor) {
  for segment in calendar.cut_at_midnights(count.span, @home) {
    @add(segment.start, contributor, count.share(segment))
  }
}

fn Totals.add_other(edit self, entry: OtherEntry) {
  count = entry.count() else return @add(entry.start, :origin(entry.origin), entry.steps)
  @add_divided(count, :origin(entry.origin))
}

fn Totals.on(self, date: time.Date) -> i128 {
  @by_day.get(date).map(day => day.values().sum()) else 0
}

fn column(total: i128) -> Text { "{total}".pad_start(7) }

spec fn device_steps(pieces: [Piece], date: time.Date, name: Text, home: Zone) -> Int {
  newest = pieces.last() else return 0
  counts = newest.source.device == name and is_on(date, newest.count.span.start, home)
  device_steps(pieces[..pieces.size - 1], date, name, home)
    + if counts { newest.count.steps } else { 0 }
}

fn add_up(pieces: [Piece], others: [OtherEntry], home: Zone) -> Totals {
  claim every date: time.Date {
    every name: Text {
      result.steps_of(date, :device(name)) == device_steps(pieces, date, name, home)
    }
  }

  var totals = Totals { home }
  for piece in pieces {
    totals.add(piece.count.span.start, :device(piece.source.device), piece.count.steps)
  }

  for entry in others { totals.add_other(entry) }
  totals
}

// Has a line for each day with any steps, which names the largest source first.
pub fn report(pieces: [Piece], others: [OtherEntry], home: Zone) -> Text {
  totals = add_up(pieces, others, home)
  var lines = ""
  for day in totals.by_day.entry_list().sorted_by(day => day.key) {
    sources = day.value
      .map((contributor, steps) => (steps, contributor.label()))
      .sorted_by(((steps, label)) => (-steps, label[..]))
      .map(((steps, label)) => "{printf.replace_control_chars(label)} {steps}")
    lines += "{day.key} {column(totals.on(day.key))}  {sources.join(", ")}\n"
  }

  lines
}

// Has a line for each day whose total would change if the pieces replaced the listed uploads.
pub fn changes(pieces: [Piece], holdings: Holdings, home: Zone) -> Text {
  // An upload can cross midnight too, if the customer has changed their time zone since.
  var present = add_up([], holdings.others, home)
  for upload in holdings.uploads {
    present.add_divided(upload.piece.count, :device(upload.piece.source.device))
  }

  planned = add_up(pieces, holdings.others, home)
  var lines = ""
  for date in Set.of(present.by_day.keys() + planned.by_day.keys()).keys().sorted() {
    (before, after) = (present.on(date), planned.on(date))
    if before != after { lines += "{date} {column(before)} -> {column(after)}\n" }
  }

  lines
}
