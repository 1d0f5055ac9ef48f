// Fits the timeline around the entries that aren't ours, which the customer typed in or another app
// sent.
import ./customer_folder { History }
import ./service { Holdings, OtherEntry }
import ./spans { covers }
import ./timeline { Piece }

spec fn is_another_apps_zero(entry: OtherEntry) -> Bool {
  entry.origin != "manual" and entry.steps == 0
}

// The timeline that the service should have beside the other entries that it holds.
pub fn timeline_for(known: History, holdings: Holdings) -> List<Piece> {
  // No piece has any of the time of a typed entry, or of another app's that has steps.
  claim every piece in result {
    every entry in holdings.others {
      is_another_apps_zero(entry)
        or max(entry.start, piece.count.span.start) >= min(entry.end, piece.count.span.end)
    }
  }

  // Every other recorded moment is in a piece.
  claim every record in known.records {
    every moment: Moment {
      if covers(record.count.span, moment) {
        timeline.is_in_a_piece(moment, result) or any entry in holdings.others {
          not is_another_apps_zero(entry) and entry.start <= moment < entry.end
        }
      }
    }
  }

  spec count_once_from = known.customer.count_once_from
  claim every piece in result {
    any record in known.records {
      timeline.comes_from(piece, record, known.records, count_once_from)
        and timeline.fits_allowance(
          piece,
          record,
          result,
          holdings.others
            .filter(entry => not is_another_apps_zero(entry))
            .filter_map(entry => entry.count()),
          count_once_from,
        )
    }
  }

  others = holdings.others.filter(entry => entry.takes_time()).filter_map(entry => entry.count())
  timeline.build(known.records, others, known.customer.home, known.customer.count_once_from)
}

// Another app's entry of 0 steps never changes the timeline, wherever it's listed.
pub proof fn zeros_change_nothing(known: History, holdings: Holdings, without_zeros: Holdings) {
  require without_zeros.others == holdings.others.filter(entry => not is_another_apps_zero(entry))
  claim timeline_for(known, holdings) == timeline_for(known, without_zeros)
}
