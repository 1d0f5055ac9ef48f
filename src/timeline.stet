// Turns overlapping records into one timeline.
part timeline_sums, timeline_wear

import zone { Zone }
import ./calendar
import ./spans { Count, Instant, Span, covers, overlap }
import ./sweep { Stretch }

// Names a record. `start` is by the device's own clock, so a new offset doesn't change it.
pub data Source { device: Text, start: Moment }

// A longer record comes from a device that lost its time, and could displace years of history.
pub const longest_record = 168h

// The count's span is in true time. The most preferred device has rank 0.
pub data Record { source: Source, rank: Size, count: Count }
  where count.span.length() <= longest_record

// A part of a record, which lies within one of the customer's days.
pub data Piece { source: Source, count: Count }

spec fn is_part_of(piece: Piece, record: Record) -> Bool {
  piece.source == record.source
    and record.count.span.contains(piece.count.span)
    and piece.count.steps == record.count.share(piece.count.span)
}

// Whether a more preferred device only recorded any of the span as zeros, while it wasn't worn.
spec fn is_best_worn(rank: Int, span: Span, records: [Record]) -> Bool {
  every rival in records {
    every moment: Moment {
      if rival.rank < rank and covers(rival.count.span, moment) and covers(span, moment) {
        rival.count.steps == 0 and is_unworn(rival.rank, moment, records)
      }
    }
  }
}

// Whether each walk in the span is a less preferred device's, and this one counted steps during it.
spec fn saw_every_walk(rank: Int, span: Span, records: [Record]) -> Bool {
  every walk in records {
    if walk.count.steps > 0 and overlap(walk.count.span, span) {
      walk.rank > rank and has_steps_during(rank, walk.count.span, records)
    }
  }
}

// Whether the piece has its share of the record, and the record has a right to that time. A row of
// 0 steps never hides a walk that its device missed altogether, or one of its own.
pub spec fn comes_from(piece: Piece, record: Record, records: [Record]) -> Bool {
  is_part_of(piece, record)
    and is_best_worn(record.rank, piece.count.span, records)
    and (record.count.steps > 0 or saw_every_walk(record.rank, piece.count.span, records))
}

pub spec fn are_in_order(pieces: [Piece]) -> Bool {
  every j in 0..pieces.size {
    every i in 0..j { pieces[i].count.span.end <= pieces[j].count.span.start }
  }
}

pub spec fn is_in_a_piece(moment: Moment, pieces: [Piece]) -> Bool {
  any piece in pieces { covers(piece.count.span, moment) }
}

// `reserved` is the time that's counted already, by entries that aren't ours to change.
pub fn build(records: [Record], reserved: [Span], home: Zone) -> List<Piece> {
  claim are_in_order(result)
  claim every piece in result { calendar.is_within_a_day(piece.count.span, home) }
  claim every piece in result {
    any record in records { comes_from(piece, record, records) }
  }

  claim every piece in result {
    every span in reserved { not overlap(span, piece.count.span) }
  }

  // No recorded moment is left out.
  claim every record in records {
    every moment: Moment {
      if covers(record.count.span, moment) {
        is_in_a_piece(moment, result) or any span in reserved { covers(span, moment) }
      }
    }
  }

  compete(contenders(records), reserved, home)
}

// Whether the piece has its share of the record, and overlaps no record of a more preferred device.
// A zero's doesn't overlap its own device's steps either.
spec fn is_won_by(piece: Piece, record: Record, records: [Record]) -> Bool {
  is_part_of(piece, record) and every rival in records {
    if (rival.rank, rival.count.steps == 0) < (record.rank, record.count.steps == 0) {
      not overlap(rival.count.span, piece.count.span)
    }
  }
}

// Gives each moment that isn't reserved to the best record that has it.
fn compete(take records: List<Record>, reserved: [Span], home: Zone) -> List<Piece> {
  claim are_in_order(result)
  claim every piece in result { calendar.is_within_a_day(piece.count.span, home) }
  claim every piece in result {
    any record in old records { is_won_by(piece, record, old records) }
  }

  claim every piece in result {
    every span in reserved { not overlap(span, piece.count.span) }
  }

  claim every record in old records {
    every moment: Moment {
      if covers(record.count.span, moment) {
        is_in_a_piece(moment, result) or any span in reserved { covers(span, moment) }
      }
    }
  }

  ranked = best_first(records)
  candidates = reserved + ranked.map(record => record.count.span)
  prove every i in 0..ranked.size { candidates[reserved.size + i] == ranked[i].count.span }
  stretches = sweep.winning_stretches(candidates)

  var pieces = List<Piece>()
  for done, stretch in stretches {
    invariant are_in_order(pieces)
    invariant every piece in pieces {
      done > 0 and piece.count.span.end <= stretches[done - 1].span.end
    }

    invariant every i in 0..done {
      every moment: Moment {
        if stretches[i].winner >= reserved.size and covers(stretches[i].span, moment) {
          is_in_a_piece(moment, pieces)
        }
      }
    }

    if stretch.winner < reserved.size { continue }
    add_pieces(edit pieces, ranked[stretch.winner - reserved.size], stretch.span, home)
  }

  pieces
}

fn add_pieces(edit pieces: List<Piece>, record: Record, stretch: Span, home: Zone) {
  require record.count.span.contains(stretch)
  claim every moment: Moment {
    if is_in_a_piece(moment, old pieces) or covers(stretch, moment) {
      is_in_a_piece(moment, pieces)
    }
  }

  parts = calendar.cut_at_midnights(stretch, home)
  proof spans.tiles_leave_no_gap(parts, stretch)
  pieces += parts.map(span => Piece {
    source: record.source,
    count: Count { span, steps: record.count.share(span) },
  })
}

// Among one device's records, steps beat a zero. Otherwise a longer one or a higher count is taken
// to be an update of the other. Every tie is settled by the records themselves, so the order that
// they arrive in doesn't matter.
fn best_first(take records: List<Record>) -> List<Record> {
  records.sort_by(
    record => (
      record.rank,
      record.count.steps == 0,
      -record.count.span.length(),
      record.count.span.start,
      -record.count.steps,
      record.source.start,
    )
  )

  records
}
