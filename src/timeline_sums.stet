// Proves that the pieces which `build` returns add up to their records' step counts.
part of timeline

spec fn steps_kept(record: Record, pieces: [Piece]) -> Int {
  pieces.sum(piece => if is_part_of(piece, record) { piece.count.steps } else { 0 })
}

// The record's shares of the gaps around its pieces, as far as `until`.
spec fn steps_displaced(record: Record, pieces: [Piece], until: Instant) -> Int {
  claim result >= 0

  newest = pieces.last() else return record.count.share_between(record.count.span.start, until)
  earlier = pieces[..pieces.size - 1]
  if not is_part_of(newest, record) { return steps_displaced(record, earlier, until) }
  steps_displaced(record, earlier, newest.count.span.start)
    + record.count.share_between(newest.count.span.end, until)
}

// Whether the rival may take time from the record where they overlap. A walk is only challenged by
// other walks, and a zero also by a walk that its device missed.
spec fn challenges(rival: Record, record: Record, records: [Record]) -> Bool {
  if record.count.steps > 0 {
    rival.rank <= record.rank and rival.count.steps > 0
  } else {
    rival.rank <= record.rank or was_missed(rival, record.rank, records)
  }
}

// Whether no reserved time overlaps the record, and no other record that challenges it.
spec fn is_unchallenged(record: Record, records: [Record], reserved: [Span]) -> Bool {
  (every span in reserved { not overlap(span, record.count.span) }) and every rival in records {
    rival == record
      or not challenges(rival, record, records)
      or not overlap(rival.count.span, record.count.span)
  }
}

// A record's pieces, and its shares of the stretches that it lost, add up to its whole count.
pub proof fn no_step_is_lost_or_gained(
  records: [Record],
  reserved: [Span],
  home: Zone,
  record: Record,
) {
  require records.has(record)
  claim if build(records, reserved, home) returns pieces {
    steps_kept(record, pieces) + steps_displaced(record, pieces, record.count.span.end)
      == record.count.steps
  }

  if build(records, reserved, home) returns pieces {
    sums_agree(record, pieces, record.count.span.end)
  }
}

// If it lost none, the timeline has exactly its count over its time, however often that was cut.
pub proof fn a_winner_keeps_every_step(
  records: [Record],
  reserved: [Span],
  home: Zone,
  record: Record,
) {
  require records.has(record), is_unchallenged(record, records, reserved)
  claim if build(records, reserved, home) returns pieces {
    pieces.sum(piece => if overlap(piece.count.span, record.count.span) {
      piece.count.steps
    } else {
      0
    }) == record.count.steps
  }

  if build(records, reserved, home) returns pieces {
    prove every piece in pieces {
      overlap(piece.count.span, record.count.span) == is_part_of(piece, record)
    }

    no_step_is_lost_or_gained(records, reserved, home, record)
    nothing_is_displaced(record, pieces, record.count.span.end)
  }
}

spec fn has_no_part_after(record: Record, pieces: [Piece], until: Instant) -> Bool {
  record.count.span.start <= until <= record.count.span.end and every piece in pieces {
    if is_part_of(piece, record) { piece.count.span.end <= until }
  }
}

proof fn sums_agree(record: Record, pieces: [Piece], until: Instant) {
  require are_in_order(pieces), has_no_part_after(record, pieces, until)
  claim steps_kept(record, pieces) + steps_displaced(record, pieces, until)
    == record.count.share_between(record.count.span.start, until)

  if pieces.last() is some(newest) {
    earlier = pieces[..pieces.size - 1]
    if is_part_of(newest, record) {
      span = newest.count.span
      sums_agree(record, earlier, span.start)
      spans.shares_join(record.count, record.count.span.start, span.start, span.end)
      spans.shares_join(record.count, record.count.span.start, span.end, until)
    } else {
      sums_agree(record, earlier, until)
    }
  }
}

proof fn nothing_is_displaced(record: Record, pieces: [Piece], until: Instant) {
  require are_in_order(pieces), has_no_part_after(record, pieces, until)
  require every moment: Moment {
    if record.count.span.start <= moment < until {
      any piece in pieces {
        is_part_of(piece, record) and covers(piece.count.span, moment)
      }
    }
  }

  claim steps_displaced(record, pieces, until) == 0

  if pieces.last() is some(newest) {
    earlier = pieces[..pieces.size - 1]
    if is_part_of(newest, record) {
      prove newest.count.span.end == until
      nothing_is_displaced(record, earlier, newest.count.span.start)
    } else {
      nothing_is_displaced(record, earlier, until)
    }
  }
}
