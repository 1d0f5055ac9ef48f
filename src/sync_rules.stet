// What the claims mean by a service that has been brought to the timeline.
part of sync

spec fn is_left_alone(upload: Upload) -> Bool {
  every Service.delete(_, deleted) returned _ { deleted.id != upload.id }
}

// Whether the upload is right, and is the only copy.
spec fn is_needed(upload: Upload, wanted: [Piece], listed: [Upload]) -> Bool {
  wanted.has(upload.piece)
    and upload.piece.count.steps > 0
    and every twin in listed { twin.id == upload.id or twin.piece != upload.piece }
}

// Whether each piece with steps has been added, or was listed and is still there.
spec fn lacks_none_of(wanted: [Piece], listed: [Upload]) -> Bool {
  every piece in wanted {
    piece.count.steps == 0
      or Service.add(_, piece) returned _
      or any upload in listed { upload.piece == piece and is_left_alone(upload) }
  }
}

// Whether the upload has been deleted, or is right and has no copy left.
spec fn is_gone_or_right(upload: Upload, wanted: [Piece], listed: [Upload]) -> Bool {
  Service.delete(_, upload) returned _
    or (wanted.has(upload.piece) and every twin in listed {
      twin.id == upload.id or twin.piece != upload.piece or Service.delete(_, twin) returned _
    })
}

// Whether every other upload has been deleted, second copies included, and no other was added.
spec fn has_only(wanted: [Piece], listed: [Upload]) -> Bool {
  (every Service.add(_, piece) returned _ { wanted.has(piece) })
    and every upload in listed { is_gone_or_right(upload, wanted, listed) }
}

// Whether the service has been brought to the timeline on every day after the moment's. `kept` are
// listed uploads that are still there.
spec fn is_up_to_date_after(
  moment: Instant,
  known: History,
  holdings: Holdings,
  kept: [Upload],
) -> Bool {
  wanted = timeline_for(known, holdings)
  (every upload in kept { holdings.uploads.has(upload) and is_left_alone(upload) })
    and (every Service.add(_, piece) returned _ { wanted.has(piece) })
    and if calendar.day_at(moment, known.customer.home) returns day {
      (every piece in wanted {
        piece.count.span.start < day.end
          or piece.count.steps == 0
          or Service.add(_, piece) returned _
          or any upload in kept { upload.piece == piece }
      })
        and every upload in holdings.uploads {
          upload.piece.count.span.end <= day.end
            or is_gone_or_right(upload, wanted, holdings.uploads)
        }
    }
}
