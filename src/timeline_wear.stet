// Decides when a device wasn't worn, so that its zeros say nothing about that time. A zero is a
// record of 0 steps, a walk is any record with steps, and a device is known by its rank.
part of timeline

spec fn has_steps_during(rank: Int, span: Span, records: [Record]) -> Bool {
  any own in records {
    own.rank == rank and own.count.steps > 0 and overlap(own.count.span, span)
  }
}

// Whether it's a less preferred device's walk, of which this one counted nothing.
spec fn was_missed(walk: Record, rank: Int, records: [Record]) -> Bool {
  walk.count.steps > 0 and walk.rank > rank and not has_steps_during(rank, walk.count.span, records)
}

spec fn is_unworn(rank: Int, moment: Moment, records: [Record]) -> Bool {
  any walk in records {
    covers(walk.count.span, moment) and was_missed(walk, rank, records)
  }
}

// Whether the remnant is all or some of a zero, and its device was worn throughout.
spec fn is_worn_zero(remnant: Record, records: [Record]) -> Bool {
  remnant.count.steps == 0
    and (any zero in records {
      (zero.source, zero.rank, zero.count.steps) == (remnant.source, remnant.rank, 0)
        and zero.count.span.contains(remnant.count.span)
    })
    and every walk in records {
      if was_missed(walk, remnant.rank, records) {
        not overlap(walk.count.span, remnant.count.span)
      }
    }
}

// Whether the kept records have all of the zero's time in which its device was worn.
spec fn is_kept_while_worn(zero: Record, kept: [Record], records: [Record]) -> Bool {
  every moment: Moment {
    if covers(zero.count.span, moment) {
      is_unworn(zero.rank, moment, records) or any remnant in kept {
        remnant.rank == zero.rank and covers(remnant.count.span, moment)
      }
    }
  }
}

spec fn are_contenders(kept: [Record], records: [Record]) -> Bool {
  (every contender in kept {
    (contender.count.steps > 0 and records.has(contender)) or is_worn_zero(contender, records)
  })
    and every record in records {
      if record.count.steps > 0 {
        kept.has(record)
      } else {
        is_kept_while_worn(record, kept, records)
      }
    }
}

// The records that compete for time: every walk, and the zeros for as long as they were worn.
fn contenders(records: [Record]) -> List<Record> {
  claim are_contenders(result, records)

  var all = records.filter(record => record.count.steps > 0), ranks_done = Set<Size>()
  for record in records {
    invariant every zero in records {
      if zero.count.steps == 0 and ranks_done.has(zero.rank) {
        is_kept_while_worn(zero, all, records)
      }
    }

    if record.count.steps == 0 and ranks_done.add(record.rank) {
      all += worn_zeros(record.rank, records)
    }
  }

  all
}

fn worn_zeros(rank: Size, records: [Record]) -> List<Record> {
  claim every remnant in result { is_worn_zero(remnant, records) }
  claim every zero in records {
    if zero.rank == rank and zero.count.steps == 0 { is_kept_while_worn(zero, result, records) }
  }

  zeros = best_first(records.filter(record => record.rank == rank and record.count.steps == 0))
  cut_out(missed_walks(rank, records), zeros)
}

// What's left of the zeros without these spans.
fn cut_out(spans: [Span], zeros: [Record]) -> List<Record> {
  claim every remnant in result {
    remnant.count.steps == 0
      and (every span in spans { not overlap(span, remnant.count.span) })
      and any zero in zeros {
        (zero.source, zero.rank) == (remnant.source, remnant.rank)
          and zero.count.span.contains(remnant.count.span)
      }
  }

  claim every zero in zeros {
    every moment: Moment {
      if covers(zero.count.span, moment) {
        (any span in spans { covers(span, moment) })
          or any remnant in result { covers(remnant.count.span, moment) }
      }
    }
  }

  candidates = spans + zeros.map(zero => zero.count.span)
  stretches = sweep.winning_stretches(candidates)
  var kept = List<Record>()
  for done, stretch in stretches {
    invariant every i in 0..done {
      stretches[i].winner < spans.size
        or any remnant in kept { remnant.count.span == stretches[i].span }
    }

    if stretch.winner < spans.size { continue }
    kept.push(Record {
      ..zeros[stretch.winner - spans.size],
      count: Count { span: stretch.span, steps: 0 },
    })
  }

  kept
}

fn missed_walks(rank: Size, records: [Record]) -> List<Span> {
  claim every walk in records {
    if was_missed(walk, rank, records) { result.has(walk.count.span) }
  }

  claim every span in result {
    any walk in records { walk.count.span == span and was_missed(walk, rank, records) }
  }

  walking = time_walking(rank, records)
  var missed = List<Span>()
  for walk in records {
    if walk.count.steps > 0
        and walk.rank > rank
        and not sweep.any_overlaps(walking, walk.count.span) {
      missed.push(walk.count.span)
    }
  }

  missed
}

// The stretches in which the device counted steps.
fn time_walking(rank: Size, records: [Record]) -> List<Stretch> {
  claim sweep.are_in_order(result)
  claim every span: Span {
    has_steps_during(rank, span, records) == any stretch in result { overlap(stretch.span, span) }
  }

  walks = records.filter(own => own.rank == rank and own.count.steps > 0)
  sweep.winning_stretches(walks.map(own => own.count.span))
}
