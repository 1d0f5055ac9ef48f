// The two reasons to refuse a run that could erase a customer's history by mistake.
// --delete-missing lifts both.
import ./service { Holdings, Upload }
import ./spans { Span, Steps }
import ./sweep
import ./timeline { Record, Source }

pub table Lack  | message: LogLine {
  no_record     | "was uploaded, but isn't in records/"
  too_few_steps | "has fewer steps than were uploaded"
}

pub data MissingRecord { source: Source, lack: Lack }

MissingRecord is Shown {
  fn text(self) -> LogLine {
    "the {@source.device} record that starts at {@source.start} {@lack.message}"
  }
}

// A file that was moved, lost or cut off would otherwise erase that part of the customer's history,
// or take it back to an older record.
pub fn refuse_missing_records(uploads: [Upload], records: [Record]) {
  claim succeeds == every upload in uploads {
    any record in records {
      record.source == upload.piece.source and record.count.steps >= upload.piece.count.steps
    }
  }

  most_steps = most_steps_by_source(records)
  for upload in uploads {
    source = upload.piece.source
    steps = most_steps.get(source) else fail MissingRecord { source, lack: :no_record }
    if steps < upload.piece.count.steps { fail MissingRecord { source, lack: :too_few_steps } }
  }
}

fn most_steps_by_source(records: [Record]) -> Map<Source, Steps> {
  claim every record in records {
    result.get(record.source) is some(steps) and steps >= record.count.steps
  }

  claim every source, steps in result {
    any record in records { record.source == source and record.count.steps == steps }
  }

  var most_steps = Map<Source, Steps>()
  for record in records {
    edit steps = most_steps.get_or_insert(record.source, 0)
    steps = max(steps, record.count.steps)
  }

  most_steps
}

pub data LongEntry { id: Text }

LongEntry is Shown {
  fn text(self) -> LogLine {
    "another app's entry {@id} is longer than 7 days, and would replace uploads"
  }
}

// Another app's entry that's longer than this is likely to come from an app that lost its time.
const longest_trusted_entry = 168h

// Whether it overlaps another app's entry that has steps and is longer than 168 hours.
pub spec fn is_under_a_long_entry(upload: Upload, holdings: Holdings) -> Bool {
  any entry in holdings.others {
    entry.origin != "manual"
      and entry.steps > 0
      and entry.end - entry.start > 168h
      and entry.start < upload.piece.count.span.end
      and upload.piece.count.span.start < entry.end
  }
}

pub fn refuse_long_entries(holdings: Holdings) {
  claim succeeds == every upload in holdings.uploads { not is_under_a_long_entry(upload, holdings) }

  uploaded = sweep.winning_stretches(holdings.uploads.map(upload => upload.piece.count.span))
  for entry in holdings.others {
    if not entry.is_typed()
        and entry.steps > 0
        and entry.end - entry.start > longest_trusted_entry
        and sweep.any_overlaps(uploaded, Span { start: entry.start, end: entry.end }) {
      fail LongEntry { id: entry.id }
    }
  }
}
