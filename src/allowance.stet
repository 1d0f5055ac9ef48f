// Counts a walk once, by lowering a row's steps to what other entries don't have during its time.
import ./spans { Count, Instant, Span, Steps, overlap }

// Some time that a row won, with its steps. `row` is a position in a list that has the best first.
pub data Part { row: Size, count: Count }

// Whether the parts are in order of time, and each is in its own row's time and in no better row's.
pub spec fn are_rightly_won(parts: [Part], rows: [Count]) -> Bool {
  (every j in 0..parts.size {
    every i in 0..j { parts[i].count.span.end <= parts[j].count.span.start }
  })
    and every part in parts {
      part.row < rows.size
        and rows[part.row].span.contains(part.count.span)
        and every better in 0..part.row { not overlap(rows[better].span, part.count.span) }
    }
}

// Lowers the parts of each row that starts at `from` or later. `others` are the entries that aren't
// ours.
pub fn settle(edit parts: List<Part>, rows: [Count], others: [Count], from: Moment) {
  proved require are_rightly_won(parts, rows)

  lookup = Lookup(others)
  uploading = Set.of(parts.filter(part => part.count.steps > 0).map(part => part.row))

  // Only better rows have parts in a row's time, and those are settled before it.
  for number, row in rows {
    if row.span.start < from or not uploading.has(number) { continue }
    first = parts.partition_point(part => part.count.span.end <= row.span.start)
    end = parts.partition_point(part => part.count.span.start < row.span.end)
    settle_row(edit parts[first..end], number, row, lookup.steps_during(row.span))
  }
}

// `elsewhere` is the steps during the row's time of the entries that aren't ours.
fn settle_row(edit parts: [Part], number: Size, row: Count, elsewhere: i128) {
  var own: Steps = 0, taken = elsewhere
  for part in parts {
    if part.row == number {
      own += part.count.steps
    } else {
      taken += part.count.share_during(row.span)
    }
  }

  allowance = Int(max(row.steps - taken, 0))
  if own > allowance { divide(edit parts, number, allowance, own) }
}

// Divides the allowance among the row's parts, in proportion to their steps, which add up to `own`.
fn divide(edit parts: [Part], number: Size, allowance: Steps, own: Steps) {
  var counted = 0, given = 0
  for edit part in parts {
    if part.row != number { continue }
    counted += part.count.steps
    due = allowance.mul_div(counted, own, :floor) else panic("a share is at most the whole")
    part.count.steps = due - given
    given = due
  }
}

// Finds the entries near a span without looking at them all, though they may overlap each other.
// `reach[i]` is the latest end of the entries up to and including `by_start[i]`.
type Lookup { by_start: List<Count>, reach: List<Instant> }

fn Lookup.new(entries: [Count]) -> Lookup {
  by_start = entries.sorted_by(entry => entry.span.start)
  var reach = List<Instant>()
  for entry in by_start {
    reach.push(max(entry.span.end, reach.last() else entry.span.end))
  }

  Lookup { by_start, reach }
}

fn Lookup.steps_during(self, span: Span) -> i128 {
  first = @reach.partition_point(end => end <= span.start)
  end = @by_start.partition_point(entry => entry.span.start < span.end)
  @by_start[first..end].sum(entry => i128(entry.share_during(span)))
}
