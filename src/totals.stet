// Adds up each of the customer's days, by where the steps came from.
import printf
import time
import zone { Zone }
import ./calendar
import ./service { OtherEntry }
import ./spans { Count, Instant, Steps }
import ./timeline { Piece }

type Contributor = device(Text) | origin(Text)

fn Contributor.label(self) -> Text {
  match self {
    :device(name) => name
    :origin("manual") => "typed in"
    :origin(app) => "via {app}"
  }
}

type Totals { home: Zone, by_day: Map<time.Date, Map<Contributor, i128>> = Map() }

fn Totals.add(edit self, start: Instant, contributor: Contributor, steps: Steps) {
  if steps == 0 { return }
  edit day = @by_day.get_or_insert(calendar.day_at(start, @home).date, Map())
  day.get_or_insert(contributor, 0) += steps
}

// One that crosses midnight is divided as a record is.
fn Totals.add_other(edit self, entry: OtherEntry) {
  span = entry.span() else return @add(entry.start, :origin(entry.origin), entry.steps)
  for part in calendar.cut_at_midnights(span, @home) {
    @add(part.start, :origin(entry.origin), Count { span, steps: entry.steps }.share(part))
  }
}

// Has a line for each day with any steps, which names the largest source first.
pub fn report(pieces: [Piece], others: [OtherEntry], home: Zone) -> Text {
  var totals = Totals { home }
  for piece in pieces {
    totals.add(piece.count.span.start, :device(piece.source.device), piece.count.steps)
  }

  for entry in others { totals.add_other(entry) }

  var lines = ""
  for day in totals.by_day.entry_list().sorted_by(day => day.key) {
    sources = day.value
      .map((contributor, steps) => (steps, contributor.label()))
      .sorted_by(((steps, label)) => (-steps, label[..]))
      .map(((steps, label)) => "{printf.replace_control_chars(label)} {steps}")
    total = "{day.value.values().sum()}"
    lines += "{day.key} {total.pad_start(7)}  {sources.join(", ")}\n"
  }

  lines
}
