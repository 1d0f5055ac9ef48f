// Proves that the pieces which `build` returns add up to their records' step counts.
part of timeline

spec fn steps_kept(record: Record, count_once_from: Moment?, pieces: [Piece]) -> Int {
  pieces.sum(piece => if is_piece_of(piece, record, count_once_from) {
    piece.count.steps
  } else {
    0
  })
}

spec fn steps_taken_off(record: Record, count_once_from: Moment?, pieces: [Piece]) -> Int {
  pieces.sum(piece => if is_piece_of(piece, record, count_once_from) {
    record.count.share(piece.count.span) - piece.count.steps
  } else {
    0
  })
}

// The record's shares of the gaps around its pieces, as far as `until`.
spec fn steps_displaced(
  record: Record,
  count_once_from: Moment?,
  pieces: [Piece],
  until: Instant,
) -> Int {
  claim result >= 0

  newest = pieces.last() else return record.count.share_between(record.count.span.start, until)
  earlier = pieces[..pieces.size - 1]
  if not is_piece_of(newest, record, count_once_from) {
    return steps_displaced(record, count_once_from, earlier, until)
  }

  steps_displaced(record, count_once_from, earlier, newest.count.span.start)
    + record.count.share_between(newest.count.span.end, until)
}

// Whether the rival may take time from the record where they overlap. A walk is only challenged by
// other walks, and a zero also by a walk that its device missed.
spec fn challenges(rival: Record, record: Record, records: [Record]) -> Bool {
  if record.count.steps > 0 {
    rival.rank <= record.rank and rival.count.steps > 0
  } else {
    rival.rank <= record.rank or was_missed(rival, record.rank, records)
  }
}

// Whether no other entry overlaps the record, and no other record that challenges it.
spec fn is_unchallenged(record: Record, records: [Record], others: [Count]) -> Bool {
  (every other in others { not overlap(other.span, record.count.span) })
    and every rival in records {
      rival == record
        or not challenges(rival, record, records)
        or not overlap(rival.count.span, record.count.span)
    }
}

// A record's pieces, its shares of the stretches that it lost, and the steps that the setting took
// off to go with those, add up to its whole count.
pub proof fn no_step_is_lost_or_gained(
  records: [Record],
  others: [Count],
  home: Zone,
  count_once_from: Moment?,
  record: Record,
) {
  require records.has(record)
  claim if build(records, others, home, count_once_from) returns pieces {
    steps_kept(record, count_once_from, pieces)
        + steps_taken_off(record, count_once_from, pieces)
        + steps_displaced(record, count_once_from, pieces, record.count.span.end)
      == record.count.steps
  }

  if build(records, others, home, count_once_from) returns pieces {
    sums_agree(record, count_once_from, pieces, record.count.span.end)
  }
}

// If it lost none, the timeline has exactly its count over its time, however often that was cut.
pub proof fn a_winner_keeps_every_step(
  records: [Record],
  others: [Count],
  home: Zone,
  count_once_from: Moment?,
  record: Record,
) {
  require records.has(record), is_unchallenged(record, records, others)
  claim if build(records, others, home, count_once_from) returns pieces {
    pieces.sum(piece => if overlap(piece.count.span, record.count.span) {
      piece.count.steps
    } else {
      0
    }) == record.count.steps
  }

  if build(records, others, home, count_once_from) returns pieces {
    prove every piece in pieces {
      overlap(piece.count.span, record.count.span) == is_piece_of(piece, record, count_once_from)
    }

    no_step_is_lost_or_gained(records, others, home, count_once_from, record)
    nothing_is_displaced(record, count_once_from, pieces, record.count.span.end)

    // A piece is only lowered if its record's time has its whole count anyway, and nothing else is
    // there.
    prove steps_during(others, record.count.span) == 0
    prove pieces.sum(piece => piece.count.share_during(record.count.span))
      == steps_kept(record, count_once_from, pieces)
    prove every piece in pieces {
      if is_piece_of(piece, record, count_once_from) and record.count.steps > 0 {
        fits_allowance(piece, record, pieces, others, count_once_from)
      }
    }

    prove steps_taken_off(record, count_once_from, pieces) >= 0
    prove if steps_kept(record, count_once_from, pieces) < record.count.steps {
      steps_taken_off(record, count_once_from, pieces) == 0
    }

    prove steps_kept(record, count_once_from, pieces) == record.count.steps
  }
}

spec fn has_no_piece_after(
  record: Record,
  count_once_from: Moment?,
  pieces: [Piece],
  until: Instant,
) -> Bool {
  record.count.span.start <= until <= record.count.span.end and every piece in pieces {
    if is_piece_of(piece, record, count_once_from) { piece.count.span.end <= until }
  }
}

proof fn sums_agree(record: Record, count_once_from: Moment?, pieces: [Piece], until: Instant) {
  require are_in_order(pieces), has_no_piece_after(record, count_once_from, pieces, until)
  claim steps_kept(record, count_once_from, pieces)
      + steps_taken_off(record, count_once_from, pieces)
      + steps_displaced(record, count_once_from, pieces, until)
    == record.count.share_between(record.count.span.start, until)

  if pieces.last() is some(newest) {
    earlier = pieces[..pieces.size - 1]
    if is_piece_of(newest, record, count_once_from) {
      span = newest.count.span
      sums_agree(record, count_once_from, earlier, span.start)
      spans.shares_join(record.count, record.count.span.start, span.start, span.end)
      spans.shares_join(record.count, record.count.span.start, span.end, until)
    } else {
      sums_agree(record, count_once_from, earlier, until)
    }
  }
}

proof fn nothing_is_displaced(
  record: Record,
  count_once_from: Moment?,
  pieces: [Piece],
  until: Instant,
) {
  require are_in_order(pieces), has_no_piece_after(record, count_once_from, pieces, until)
  require every moment: Moment {
    if record.count.span.start <= moment < until {
      any piece in pieces {
        is_piece_of(piece, record, count_once_from) and covers(piece.count.span, moment)
      }
    }
  }

  claim steps_displaced(record, count_once_from, pieces, until) == 0

  if pieces.last() is some(newest) {
    earlier = pieces[..pieces.size - 1]
    if is_piece_of(newest, record, count_once_from) {
      // Some piece has the moment just before `until`, and it can only be the newest.
      prove newest.count.span.end == until
      nothing_is_displaced(record, count_once_from, earlier, newest.count.span.start)
    } else {
      nothing_is_displaced(record, count_once_from, earlier, until)
    }
  }
}

// The setting changes no piece's time, raises none, and leaves those before its day as they were.
pub proof fn the_setting_only_lowers(
  records: [Record],
  others: [Count],
  home: Zone,
  count_once_from: Moment,
) {
  claim if build(records, others, home, none) returns before
      and build(records, others, home, count_once_from) returns after {
    after.size == before.size and every i in 0..after.size {
      after[i].source == before[i].source
        and after[i].count.span == before[i].count.span
        and after[i].count.steps <= before[i].count.steps
        and (count_once_from <= after[i].count.span.start or after[i] == before[i])
    }
  }
}
