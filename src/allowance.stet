// Counts a walk once, by lowering a row's steps to what other entries don't have during its time.
import ./spans { Count, Instant, Span, Steps, overlap, steps_during }

// Some time that a row won, with its steps. `row` is a position in a list that has the best first.
pub data Part { row: Size, count: Count }

// Whether the parts are in order of time, and each is in its own row's time and in no better row's.
pub spec fn are_rightly_won(parts: [Part], rows: [Count]) -> Bool {
  (every j in 0..parts.size {
    every i in 0..j { parts[i].count.span.end <= parts[j].count.span.start }
  })
    and every part in parts {
      part.row < rows.size
        and rows[part.row].span.contains(part.count.span)
        and every better in 0..part.row { not overlap(rows[better].span, part.count.span) }
    }
}

// Whether the parts have the same rows and times as before, and none has more steps.
pub spec fn are_lowered(parts: [Part], before: [Part]) -> Bool {
  parts.size == before.size and every i in 0..parts.size {
    parts[i].row == before[i].row
      and parts[i].count.span == before[i].count.span
      and parts[i].count.steps <= before[i].count.steps
  }
}

// Whether a row's part may go from `before` steps to `after`, if the service then holds `held`
// during the row's time. A row that uploads any steps has at most its count there, and one that's
// lowered has at least its count.
pub spec fn is_rightly_lowered(before: Int, after: Int, row: Count, held: Int) -> Bool {
  (after == 0 or held <= row.steps) and (after == before or held >= row.steps)
}

pub spec fn steps_of_parts(parts: [Part], span: Span) -> Int {
  parts.sum(part => part.count.share_during(span))
}

spec fn own_steps(parts: [Part], number: Int) -> Int {
  parts.sum(part => if part.row == number { part.count.steps } else { 0 })
}

spec fn rival_steps(parts: [Part], number: Int, span: Span) -> Int {
  parts.sum(part => if part.row == number { 0 } else { part.count.share_during(span) })
}

// Lowers the parts of each row that starts at `from` or later. `others` are the entries that aren't
// ours.
pub fn lower(edit parts: List<Part>, rows: [Count], others: [Count], from: Moment) {
  proved require are_rightly_won(parts, rows)
  claim are_lowered(parts, old parts)
  claim every i in 0..parts.size {
    row = rows[parts[i].row]
    held = steps_of_parts(parts, row.span) + steps_during(others, row.span)
    if row.span.start < from {
      parts[i] == (old parts)[i]
    } else {
      is_rightly_lowered((old parts)[i].count.steps, parts[i].count.steps, row, held)
    }
  }

  lookup = Lookup(others)
  uploading = Set.of(parts.filter(part => part.count.steps > 0).map(part => part.row))

  // Only better rows have parts in a row's time, and those are lowered before it.
  for number, row in rows {
    invariant are_lowered(parts, old parts)
    invariant every i in 0..parts.size {
      own = rows[parts[i].row]
      held = steps_of_parts(parts, own.span) + steps_during(others, own.span)
      if parts[i].row >= number or own.span.start < from {
        parts[i] == (old parts)[i]
      } else {
        is_rightly_lowered((old parts)[i].count.steps, parts[i].count.steps, own, held)
      }
    }

    if row.span.start < from or not uploading.has(number) { continue }
    spec before = parts
    lower_record(edit parts, rows, number, lookup.steps_during(row.span))

    // This row has no part in a better one's time, so that one still fits its allowance.
    prove every better in 0..number {
      steps_of_parts(parts, rows[better].span) == steps_of_parts(before, rows[better].span)
    } by {
      span = rows[better].span
      sums_match(parts, before, part => part.count.share_during(span))
    }
  }
}

// `elsewhere` is the steps during the row's time of the entries that aren't ours.
fn lower_record(edit parts: [Part], rows: [Count], number: Size, elsewhere: i128) {
  proved require number < rows.size and are_rightly_won(parts, rows)
  claim are_lowered(parts, old parts)
  claim every i in 0..parts.size {
    if parts[i].row == number {
      held = steps_of_parts(parts, rows[number].span) + elsewhere
      is_rightly_lowered((old parts)[i].count.steps, parts[i].count.steps, rows[number], held)
    } else {
      parts[i] == (old parts)[i]
    }
  }

  row = rows[number]
  first = parts.partition_point(part => part.count.span.end <= row.span.start)
  end = parts.partition_point(part => part.count.span.start < row.span.end)

  // No other part has any of the row's time, so these are all that count.
  prove every i in 0..parts.size {
    first <= i < end or not overlap(parts[i].count.span, row.span)
  }

  fit(edit parts[first..end], number, row, elsewhere)
  proof sum_of_window(parts, first, end, part => part.count.share_during(row.span))
}

// Lowers the row's own parts, among those in its time, if they don't fit its allowance.
fn fit(edit parts: [Part], number: Size, row: Count, elsewhere: i128) {
  proved require every part in parts { part.row != number or row.span.contains(part.count.span) }
  claim are_lowered(parts, old parts)
  claim every i in 0..parts.size {
    if parts[i].row == number {
      held = steps_of_parts(parts, row.span) + elsewhere
      is_rightly_lowered((old parts)[i].count.steps, parts[i].count.steps, row, held)
    } else {
      parts[i] == (old parts)[i]
    }
  }

  var own: Steps = 0, taken = elsewhere
  for done, part in parts {
    invariant taken == elsewhere + rival_steps(parts[..done], number, row.span)

    if part.row == number {
      own += part.count.steps
    } else {
      taken += part.count.share_during(row.span)
    }
  }

  allowance = Int(max(row.steps - taken, 0))
  if own > allowance { divide(edit parts, number, allowance, own) }

  proof sums_match(parts, old parts, part => if part.row == number {
    0
  } else {
    part.count.share_during(row.span)
  })

  prove steps_of_parts(parts, row.span)
    == own_steps(parts, number) + rival_steps(parts, number, row.span)
}

// Divides the allowance among the row's parts, in proportion to their steps, which add up to `own`.
fn divide(edit parts: [Part], number: Size, allowance: Steps, own: Steps) {
  proved require allowance < own and own == own_steps(parts, number)
  claim are_lowered(parts, old parts) and own_steps(parts, number) == allowance
  claim every i in 0..parts.size { parts[i].row == number or parts[i] == (old parts)[i] }

  var counted = 0, given = 0
  for done, edit part in parts {
    invariant are_lowered(parts, old parts)
    invariant counted == own_steps((old parts)[..done], number)
    invariant given == own_steps(parts[..done], number)
    invariant given * own <= allowance * counted < (given + 1) * own

    if part.row != number { continue }
    counted += part.count.steps
    due = allowance.mul_div(counted, own, :floor) else panic("a share is at most the whole")
    prove due - given <= part.count.steps
    part.count.steps = due - given
    given = due
  }
}

// Finds the entries near a span without looking at them all, though they may overlap each other.
// `reach[i]` is the latest end of the entries up to and including `by_start[i]`.
type Lookup { by_start: List<Count>, reach: List<Instant> }
  claim @reach.size == @by_start.size and every j in 0..@reach.size {
    every i in 0..=j {
      @by_start[i].span.start <= @by_start[j].span.start
        and @by_start[i].span.end <= @reach[i] <= @reach[j]
    }
  }

fn Lookup.new(entries: [Count]) -> Lookup {
  claim is_permutation(result.by_start, entries)

  by_start = entries.sorted_by(entry => entry.span.start)
  var reach = List<Instant>()
  for entry in by_start {
    reach.push(max(entry.span.end, reach.last() else entry.span.end))
  }

  Lookup { by_start, reach }
}

fn Lookup.steps_during(self, span: Span) -> i128 {
  claim result == steps_during(@by_start, span)

  first = @reach.partition_point(end => end <= span.start)
  end = @by_start.partition_point(entry => entry.span.start < span.end)
  proof sum_of_window(@by_start, first, end, entry => entry.share_during(span))
  @by_start[first..end].sum(entry => i128(entry.share_during(span)))
}

proof fn sum_of_window<T: Exact>(items: [T], first: Int, end: Int, term: fn(T) -> Int) {
  require 0 <= first <= end <= items.size
  require every i in 0..items.size { first <= i < end or term(items[i]) == 0 }
  claim items.sum(term) == items[first..end].sum(term)
}

proof fn sums_match<T: Exact>(a: [T], b: [T], term: fn(T) -> Int) {
  require a.size == b.size, every i in 0..a.size { term(a[i]) == term(b[i]) }
  claim a.sum(term) == b.sum(term)

  if a.size > 0 { sums_match(a[..a.size - 1], b[..b.size - 1], term) }
}
