// Counts a walk once, by lowering a record's steps to what other entries don't have during its
// time.
import ./spans { Count, Instant, Span, Steps, overlap, steps_during }

// Some time that a record won, with its steps. `owner` is that record's position in `counts`, which
// has the whole count of each record, with the best first.
pub data Part { owner: Size, count: Count }

// Whether the parts are in order of time, and each is in its own record's time and in no better
// record's.
pub spec fn are_rightly_won(parts: [Part], counts: [Count]) -> Bool {
  (every j in 0..parts.size {
    every i in 0..j { parts[i].count.span.end <= parts[j].count.span.start }
  })
    and every part in parts {
      part.owner < counts.size
        and counts[part.owner].span.contains(part.count.span)
        and every better in 0..part.owner { not overlap(counts[better].span, part.count.span) }
    }
}

// Whether the parts have the same owners and times as before, and none has more steps.
pub spec fn are_lowered(parts: [Part], before: [Part]) -> Bool {
  parts.size == before.size and every i in 0..parts.size {
    parts[i].owner == before[i].owner
      and parts[i].count.span == before[i].count.span
      and parts[i].count.steps <= before[i].count.steps
  }
}

// Whether a record's part may go from `before` steps to `after`, if the service then holds `held`
// during the record's time. A record that uploads any steps has at most its count there, and one
// that's lowered has at least its count.
pub spec fn is_rightly_lowered(before: Int, after: Int, recorded: Count, held: Int) -> Bool {
  (after == 0 or held <= recorded.steps) and (after == before or held >= recorded.steps)
}

pub spec fn steps_of_parts(parts: [Part], span: Span) -> Int {
  parts.sum(part => part.count.share_during(span))
}

spec fn own_steps(parts: [Part], owner: Int) -> Int {
  parts.sum(part => if part.owner == owner { part.count.steps } else { 0 })
}

spec fn rival_steps(parts: [Part], owner: Int, span: Span) -> Int {
  parts.sum(part => if part.owner == owner { 0 } else { part.count.share_during(span) })
}

// Lowers the parts of each record that starts at `count_once_from` or later. `others` are the
// entries that aren't ours.
pub fn lower(edit parts: List<Part>, counts: [Count], others: [Count], count_once_from: Moment) {
  proved require are_rightly_won(parts, counts)
  claim are_lowered(parts, old parts)
  claim every i in 0..parts.size {
    recorded = counts[parts[i].owner]
    held = steps_of_parts(parts, recorded.span) + steps_during(others, recorded.span)
    if recorded.span.start < count_once_from {
      parts[i] == (old parts)[i]
    } else {
      is_rightly_lowered((old parts)[i].count.steps, parts[i].count.steps, recorded, held)
    }
  }

  lookup = Lookup(others)
  uploading = Set.of(parts.filter(part => part.count.steps > 0).map(part => part.owner))

  // Only better records have parts in a record's time, and those are lowered before it.
  for owner, recorded in counts {
    invariant are_lowered(parts, old parts)
    invariant every i in 0..parts.size {
      own = counts[parts[i].owner]
      held = steps_of_parts(parts, own.span) + steps_during(others, own.span)
      if parts[i].owner >= owner or own.span.start < count_once_from {
        parts[i] == (old parts)[i]
      } else {
        is_rightly_lowered((old parts)[i].count.steps, parts[i].count.steps, own, held)
      }
    }

    if recorded.span.start < count_once_from or not uploading.has(owner) { continue }
    spec before = parts
    lower_record(edit parts, counts, owner, lookup.steps_during(recorded.span))

    // This record has no part in a better one's time, so that one still fits its allowance.
    prove every better in 0..owner {
      steps_of_parts(parts, counts[better].span) == steps_of_parts(before, counts[better].span)
    } by {
      span = counts[better].span
      sums_match(parts, before, part => part.count.share_during(span))
    }
  }
}

// `elsewhere` is the steps during the record's time of the entries that aren't ours.
fn lower_record(edit parts: [Part], counts: [Count], owner: Size, elsewhere: i128) {
  proved require owner < counts.size and are_rightly_won(parts, counts)
  claim are_lowered(parts, old parts)
  claim every i in 0..parts.size {
    if parts[i].owner == owner {
      held = steps_of_parts(parts, counts[owner].span) + elsewhere
      is_rightly_lowered((old parts)[i].count.steps, parts[i].count.steps, counts[owner], held)
    } else {
      parts[i] == (old parts)[i]
    }
  }

  recorded = counts[owner]
  first = parts.partition_point(part => part.count.span.end <= recorded.span.start)
  end = parts.partition_point(part => part.count.span.start < recorded.span.end)

  // No other part has any of the record's time, so these are all that count.
  prove every i in 0..parts.size {
    first <= i < end or not overlap(parts[i].count.span, recorded.span)
  }

  fit(edit parts[first..end], owner, recorded, elsewhere)
  proof sum_of_window(parts, first, end, part => part.count.share_during(recorded.span))
}

// Lowers the record's own parts, among those in its time, if they don't fit its allowance.
fn fit(edit parts: [Part], owner: Size, recorded: Count, elsewhere: i128) {
  proved require every part in parts {
    part.owner != owner or recorded.span.contains(part.count.span)
  }

  claim are_lowered(parts, old parts)
  claim every i in 0..parts.size {
    if parts[i].owner == owner {
      held = steps_of_parts(parts, recorded.span) + elsewhere
      is_rightly_lowered((old parts)[i].count.steps, parts[i].count.steps, recorded, held)
    } else {
      parts[i] == (old parts)[i]
    }
  }

  var own: Steps = 0, taken = elsewhere
  for done, part in parts {
    invariant taken == elsewhere + rival_steps(parts[..done], owner, recorded.span)

    if part.owner == owner {
      own += part.count.steps
    } else {
      taken += part.count.share_during(recorded.span)
    }
  }

  allowance = Int(max(recorded.steps - taken, 0))
  if own > allowance { divide(edit parts, owner, allowance, own) }

  proof sums_match(parts, old parts, part => if part.owner == owner {
    0
  } else {
    part.count.share_during(recorded.span)
  })

  prove steps_of_parts(parts, recorded.span)
    == own_steps(parts, owner) + rival_steps(parts, owner, recorded.span)
}

// Divides the allowance among the record's parts, in proportion to their steps, which add up to
// `own`.
fn divide(edit parts: [Part], owner: Size, allowance: Steps, own: Steps) {
  proved require allowance < own and own == own_steps(parts, owner)
  claim are_lowered(parts, old parts) and own_steps(parts, owner) == allowance
  claim every i in 0..parts.size { parts[i].owner == owner or parts[i] == (old parts)[i] }

  var counted = 0, given = 0
  for done, edit part in parts {
    invariant are_lowered(parts, old parts)
    invariant counted == own_steps((old parts)[..done], owner)
    invariant given == own_steps(parts[..done], owner)
    invariant given * own <= allowance * counted < (given + 1) * own

    if part.owner != owner { continue }
    counted += part.count.steps
    due = allowance.mul_div(counted, own, :floor) else panic("a share is at most the whole")
    prove due - given <= part.count.steps
    part.count.steps = due - given
    given = due
  }
}

// Finds the entries near a span without looking at them all, though they may overlap each other.
// `reach[i]` is the latest end of the entries up to and including `by_start[i]`.
type Lookup { by_start: List<Count>, reach: List<Instant> }
  claim @reach.size == @by_start.size and every j in 0..@reach.size {
    every i in 0..=j {
      @by_start[i].span.start <= @by_start[j].span.start
        and @by_start[i].span.end <= @reach[i] <= @reach[j]
    }
  }

fn Lookup.new(entries: [Count]) -> Lookup {
  claim is_permutation(result.by_start, entries)

  by_start = entries.sorted_by(entry => entry.span.start)
  var reach = List<Instant>()
  for entry in by_start {
    reach.push(max(entry.span.end, reach.last() else entry.span.end))
  }

  Lookup { by_start, reach }
}

fn Lookup.steps_during(self, span: Span) -> i128 {
  claim result == steps_during(@by_start, span)

  first = @reach.partition_point(end => end <= span.start)
  end = @by_start.partition_point(entry => entry.span.start < span.end)
  proof sum_of_window(@by_start, first, end, entry => entry.share_during(span))
  @by_start[first..end].sum(entry => i128(entry.share_during(span)))
}

proof fn sum_of_window<T: Exact>(items: [T], first: Int, end: Int, term: fn(T) -> Int) {
  require 0 <= first <= end <= items.size
  require every i in 0..items.size { first <= i < end or term(items[i]) == 0 }
  claim items.sum(term) == items[first..end].sum(term)
}

proof fn sums_match<T: Exact>(a: [T], b: [T], term: fn(T) -> Int) {
  require a.size == b.size, every i in 0..a.size { term(a[i]) == term(b[i]) }
  claim a.sum(term) == b.sum(term)

  if a.size > 0 { sums_match(a[..a.size - 1], b[..b.size - 1], term) }
}
