// Turns overlapping records into one timeline.
part timeline_sums, timeline_wear

import zone { Zone }
import ./allowance { Part }
import ./calendar
import ./spans { Count, Instant, Span, covers, overlap, steps_during }
import ./sweep { Stretch }

// Names a record. `start` is by the device's own clock, so a new offset doesn't change it.
pub data Source { device: Text, start: Moment }

// A longer record comes from a device that lost its time, and could displace years of history.
pub const longest_record = 168h

// The count's span is in true time. The most preferred device has rank 0.
pub data Record { source: Source, rank: Size, count: Count }
  where count.span.length() <= longest_record

// What one entry gets of a record: a `Part`, with the record's source in place of its position. It
// lies within one of the customer's days.
pub data Piece { source: Source, count: Count }

// Whether the record is under the customer's setting. `count_once_from` is when its day begins.
spec fn counts_once(record: Record, count_once_from: Moment?) -> Bool {
  count_once_from is some(start) and start <= record.count.span.start
}

// Whether the piece has its share of the record. Under the setting it may have less, but no more.
spec fn is_piece_of(piece: Piece, record: Record, count_once_from: Moment?) -> Bool {
  piece.source == record.source
    and record.count.span.contains(piece.count.span)
    and if counts_once(record, count_once_from) {
      piece.count.steps <= record.count.share(piece.count.span)
    } else {
      piece.count.steps == record.count.share(piece.count.span)
    }
}

// Whether a more preferred device only recorded any of the span as zeros, while it wasn't worn.
spec fn is_best_worn(rank: Int, span: Span, records: [Record]) -> Bool {
  every rival in records {
    every moment: Moment {
      if rival.rank < rank and covers(rival.count.span, moment) and covers(span, moment) {
        rival.count.steps == 0 and is_unworn(rival.rank, moment, records)
      }
    }
  }
}

// Whether each walk in the span is a less preferred device's, and this one counted steps during it.
spec fn saw_every_walk(rank: Int, span: Span, records: [Record]) -> Bool {
  every walk in records {
    if walk.count.steps > 0 and overlap(walk.count.span, span) {
      walk.rank > rank and has_steps_during(rank, walk.count.span, records)
    }
  }
}

// Whether the piece is part of the record, and the record has a right to that time. A record of
// 0 steps never hides a walk that its device missed altogether, or one of its own.
pub spec fn comes_from(
  piece: Piece,
  record: Record,
  records: [Record],
  count_once_from: Moment?,
) -> Bool {
  is_piece_of(piece, record, count_once_from)
    and is_best_worn(record.rank, piece.count.span, records)
    and (record.count.steps > 0 or saw_every_walk(record.rank, piece.count.span, records))
}

// Whether the entries in the record's time have at most its count if the piece has any steps, and
// at least its count if the piece was lowered.
pub spec fn fits_allowance(
  piece: Piece,
  record: Record,
  pieces: [Piece],
  others: [Count],
  count_once_from: Moment?,
) -> Bool {
  span = record.count.span
  held = pieces.sum(entry => entry.count.share_during(span)) + steps_during(others, span)
  share = record.count.share_during(piece.count.span)
  not counts_once(record, count_once_from)
    or allowance.is_rightly_lowered(share, piece.count.steps, record.count, held)
}

pub spec fn are_in_order(pieces: [Piece]) -> Bool {
  every j in 0..pieces.size {
    every i in 0..j { pieces[i].count.span.end <= pieces[j].count.span.start }
  }
}

pub spec fn is_in_a_piece(moment: Moment, pieces: [Piece]) -> Bool {
  any piece in pieces { covers(piece.count.span, moment) }
}

// `others` are the entries that aren't ours to change, whose time is counted already. A record that
// starts at `count_once_from` or later only adds the steps that other entries don't have during its
// time.
pub fn build(
  records: [Record],
  others: [Count],
  home: Zone,
  count_once_from: Moment?,
) -> List<Piece> {
  claim are_in_order(result)
  claim every piece in result { calendar.is_within_a_day(piece.count.span, home) }
  claim every piece in result {
    any record in records {
      comes_from(piece, record, records, count_once_from)
        and fits_allowance(piece, record, result, others, count_once_from)
    }
  }

  claim every piece in result {
    every other in others { not overlap(other.span, piece.count.span) }
  }

  // No recorded moment is left out.
  claim every record in records {
    every moment: Moment {
      if covers(record.count.span, moment) {
        is_in_a_piece(moment, result) or any other in others { covers(other.span, moment) }
      }
    }
  }

  assemble(contenders(records), others, home, count_once_from)
}

// Whether the piece is part of the record, and overlaps no record of a more preferred device.
// A zero's doesn't overlap its own device's steps either.
spec fn is_won_by(
  piece: Piece,
  record: Record,
  records: [Record],
  count_once_from: Moment?,
) -> Bool {
  is_piece_of(piece, record, count_once_from) and every rival in records {
    if (rival.rank, rival.count.steps == 0) < (record.rank, record.count.steps == 0) {
      not overlap(rival.count.span, piece.count.span)
    }
  }
}

// Gives each moment that no other entry has to the best record that has it, and lowers
// the records that count once.
fn assemble(
  take records: List<Record>,
  others: [Count],
  home: Zone,
  count_once_from: Moment?,
) -> List<Piece> {
  claim are_in_order(result)
  claim every piece in result { calendar.is_within_a_day(piece.count.span, home) }
  claim every piece in result {
    any record in old records {
      is_won_by(piece, record, old records, count_once_from)
        and fits_allowance(piece, record, result, others, count_once_from)
    }
  }

  claim every piece in result {
    every other in others { not overlap(other.span, piece.count.span) }
  }

  claim every record in old records {
    every moment: Moment {
      if covers(record.count.span, moment) {
        is_in_a_piece(moment, result) or any other in others { covers(other.span, moment) }
      }
    }
  }

  ranked = best_first(records)
  counts = ranked.map(record => record.count)
  var parts = compete(counts, others.map(other => other.span), home)
  if count_once_from is some(start) { allowance.lower(edit parts, counts, others, start) }
  pieces = parts.map(part => Piece { source: ranked[part.owner].source, count: part.count })
  prove every i in 0..parts.size {
    is_won_by(pieces[i], ranked[parts[i].owner], ranked, count_once_from)
  }

  prove every count in counts {
    pieces.sum(piece => piece.count.share_during(count.span))
      == allowance.steps_of_parts(parts, count.span)
  }

  prove every i in 0..parts.size {
    fits_allowance(pieces[i], ranked[parts[i].owner], pieces, others, count_once_from)
  }

  pieces
}

spec fn is_in_a_part(moment: Moment, parts: [Part]) -> Bool {
  any part in parts { covers(part.count.span, moment) }
}

// Gives each moment that isn't reserved to the first of the counts that has it.
fn compete(counts: [Count], reserved: [Span], home: Zone) -> List<Part> {
  claim allowance.are_rightly_won(result, counts)
  claim every part in result {
    part.count.steps == counts[part.owner].share(part.count.span)
  }

  claim every part in result { calendar.is_within_a_day(part.count.span, home) }
  claim every part in result {
    every span in reserved { not overlap(span, part.count.span) }
  }

  claim every count in counts {
    every moment: Moment {
      if covers(count.span, moment) {
        is_in_a_part(moment, result) or any span in reserved { covers(span, moment) }
      }
    }
  }

  candidates = reserved + counts.map(count => count.span)
  prove every i in 0..counts.size { candidates[reserved.size + i] == counts[i].span }
  stretches = sweep.winning_stretches(candidates)

  var parts = List<Part>()
  for done, stretch in stretches {
    invariant allowance.are_rightly_won(parts, counts)
    invariant every part in parts {
      done > 0 and part.count.span.end <= stretches[done - 1].span.end
    }

    invariant every i in 0..done {
      every moment: Moment {
        if stretches[i].winner >= reserved.size and covers(stretches[i].span, moment) {
          is_in_a_part(moment, parts)
        }
      }
    }

    if stretch.winner < reserved.size { continue }
    add_parts(edit parts, counts, stretch.winner - reserved.size, stretch.span, home)
  }

  parts
}

fn add_parts(edit parts: List<Part>, counts: [Count], owner: Size, stretch: Span, home: Zone) {
  require owner < counts.size, counts[owner].span.contains(stretch)
  claim every moment: Moment {
    if is_in_a_part(moment, old parts) or covers(stretch, moment) { is_in_a_part(moment, parts) }
  }

  days = calendar.cut_at_midnights(stretch, home)
  proof spans.tiles_leave_no_gap(days, stretch)
  parts += days.map(span => Part { owner, count: Count { span, steps: counts[owner].share(span) } })
}

// Among one device's records, steps beat a zero. Otherwise a longer one or a higher count is taken
// to be an update of the other. Every tie is settled by the records themselves, so the order that
// they arrive in doesn't matter.
fn best_first(take records: List<Record>) -> List<Record> {
  records.sort_by(
    record => (
      record.rank,
      record.count.steps == 0,
      -record.count.span.length(),
      record.count.span.start,
      -record.count.steps,
      record.source.start,
    )
  )

  records
}
