// Turns overlapping records into one timeline.
part timeline_sums

import zone { Zone }
import ./calendar
import ./spans { Count, Instant, Span, covers, overlap }
import ./sweep

// Names a record. `start` is by the device's own clock, so a new offset doesn't change it.
pub data Source { device: Text, start: Moment }

// The count's span is in true time. The most preferred device has rank 0.
pub data Record { source: Source, rank: Size, count: Count }

// A part of a record, which lies within one of the customer's days.
pub data Piece { source: Source, count: Count }

spec fn is_part_of(piece: Piece, record: Record) -> Bool {
  piece.source == record.source
    and record.count.span.contains(piece.count.span)
    and piece.count.steps == record.count.share(piece.count.span)
}

// Whether the piece has its share of the record, and no more preferred device recorded any of it.
pub spec fn comes_from(piece: Piece, record: Record, records: [Record]) -> Bool {
  is_part_of(piece, record) and every rival in records {
    if rival.rank < record.rank { not overlap(rival.count.span, piece.count.span) }
  }
}

// Whether the device with this rank counted any steps in a record that overlaps the span.
spec fn has_steps_during(rank: Int, span: Span, records: [Record]) -> Bool {
  any own in records {
    own.rank == rank and own.count.steps > 0 and overlap(own.count.span, span)
  }
}

// Whether the record's piece has steps of its own to offer, or only takes time from walks that its
// device saw something of.
spec fn hides_no_missed_walk(piece: Piece, record: Record, records: [Record]) -> Bool {
  record.count.steps > 0 or every walk in records {
    if walk.count.steps > 0 and overlap(walk.count.span, piece.count.span) {
      walk.rank > record.rank and has_steps_during(record.rank, walk.count.span, records)
    }
  }
}

pub spec fn are_in_order(pieces: [Piece]) -> Bool {
  every j in 0..pieces.size {
    every i in 0..j { pieces[i].count.span.end <= pieces[j].count.span.start }
  }
}

pub spec fn is_in_a_piece(moment: Moment, pieces: [Piece]) -> Bool {
  any piece in pieces { covers(piece.count.span, moment) }
}

// `reserved` is the time that's counted already, by entries that aren't ours to change.
pub fn build(records: [Record], reserved: [Span], home: Zone) -> List<Piece> {
  claim are_in_order(result)
  claim every piece in result { calendar.is_within_a_day(piece.count.span, home) }
  claim every piece in result {
    any record in records { comes_from(piece, record, records) }
  }

  // A row of 0 steps never hides a walk that its device missed altogether, or one of its own.
  claim every piece in result {
    any record in records {
      is_part_of(piece, record) and hides_no_missed_walk(piece, record, records)
    }
  }

  claim every piece in result {
    every span in reserved { not overlap(span, piece.count.span) }
  }

  // No recorded moment is left out.
  claim every record in records {
    every moment: Moment {
      if covers(record.count.span, moment) {
        is_in_a_piece(moment, result) or any span in reserved { covers(span, moment) }
      }
    }
  }

  ranked = best_first(records)
  candidates = reserved + ranked.map(record => record.count.span)
  prove every i in 0..ranked.size { candidates[reserved.size + i] == ranked[i].count.span }
  stretches = sweep.winning_stretches(candidates)

  var pieces = List<Piece>()
  for done, stretch in stretches {
    invariant are_in_order(pieces)
    invariant every piece in pieces {
      done > 0 and piece.count.span.end <= stretches[done - 1].span.end
    }

    invariant every i in 0..done {
      every moment: Moment {
        if stretches[i].winner >= reserved.size and covers(stretches[i].span, moment) {
          is_in_a_piece(moment, pieces)
        }
      }
    }

    if stretch.winner < reserved.size { continue }
    add_pieces(edit pieces, ranked[stretch.winner - reserved.size], stretch.span, home)
  }

  pieces
}

fn add_pieces(edit pieces: List<Piece>, record: Record, stretch: Span, home: Zone) {
  require record.count.span.contains(stretch)
  claim every moment: Moment {
    if is_in_a_piece(moment, old pieces) or covers(stretch, moment) {
      is_in_a_piece(moment, pieces)
    }
  }

  parts = calendar.cut_at_midnights(stretch, home)
  proof spans.tiles_leave_no_gap(parts, stretch)
  pieces += parts.map(span => Piece {
    source: record.source,
    count: Count { span, steps: record.count.share(span) },
  })
}

// Among one device's records, a longer one or a higher count is taken to be an update of the other.
// Every tie is settled by the records themselves, so the order that they arrive in doesn't matter.
fn best_first(records: [Record]) -> List<Record> {
  records.sorted_by(
    record => (
      record.rank,
      -record.count.span.length(),
      record.count.span.start,
      -record.count.steps,
      record.source.start,
    )
  )
}
