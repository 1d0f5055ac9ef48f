// The outside service that adds up steps. README.md describes its API.
import json { Json }
import web
import ./customer { Id }
import ./spans { Count, Instant, Span, Steps }
import ./timeline { Piece, Source }

const our_origin = "step-history-uploader"

pub data Service { api: web.Client, customer: Id }

// An entry that this program uploaded. Only this module can make one, and `delete` takes nothing
// else.
pub type Upload { pub readonly id: Id, pub readonly piece: Piece }

// An entry that the customer typed in, or that another app sent. It may have no length.
pub data OtherEntry { origin: Text, start: Instant, end: Instant, steps: Steps } where start <= end

pub fn OtherEntry.span(self) -> Span? {
  if @start < @end { Span { start: @start, end: @end } } else { none }
}

pub data Holdings { uploads: List<Upload> = [], others: List<OtherEntry> = [] }

data Entry is Json {
  id: Text? = none,  // The service chooses it.
  origin: Text,
  start: Instant,
  end: Instant,
  steps: Steps,
  device: Text? = none,
  record_start: Moment? = none,
}

data Page is Json { entries: List<Entry>, next_cursor: Text? }

pub type BadAnswer =
  | malformed_entry(id: Text)
  | entry_without_id
  | endless_list
  | unconfirmed(status: u16)

BadAnswer is Shown {
  fn text(self) -> LogLine {
    match self {
      :malformed_entry(id) => "the service's entry {id} is malformed"
      :entry_without_id => "the service listed an entry with no id"
      :endless_list => "the service's list goes round in a circle"
      :unconfirmed(status) => "the service answered {status}, which doesn't say that it's done"
    }
  }
}

// The client repeats a POST only if it wasn't sent or was turned away with a 429.
pub fn connect(customer: Id) -> Service {
  api = web.from_env(url: "STEPS_URL", bearer: "STEPS_TOKEN")
  Service { api: web.Client { ..api, retry: web.Retry {} }, customer }
}

// All that the service holds for the customer.
pub fn Service.list(self) -> Holdings {
  // Pages can shift and show an entry again, which mustn't be taken for a duplicate and deleted.
  var entries = Map<Text, Entry>(), cursors = Set<Text>()
  var page = @api.get_json<Page>("/customers/{@customer}/entries")
  loop {
    for entry in page.entries {
      entries[entry.id else fail BadAnswer.entry_without_id] = entry
    }

    cursor = page.next_cursor else return sort_out(entries)
    if cursors.has(cursor) { fail BadAnswer.endless_list }
    cursors.add(cursor)
    page = @api.get_json<Page>("/customers/{@customer}/entries?cursor={cursor}")
  }
}

fn sort_out(entries: Map<Text, Entry>) -> Holdings {
  // An entry with any other origin is never taken for one of ours.
  claim if succeeds {
    every upload in result.uploads {
      entries.get(upload.id) is some(entry) and entry.origin == our_origin
    }
  }

  // None of ours is overlooked.
  claim if succeeds {
    every id, entry in entries {
      if entry.origin == our_origin {
        any upload in result.uploads {
          upload.id == id
            and upload.piece.count.span.start == entry.start
            and upload.piece.count.span.end == entry.end
        }
      }
    }
  }

  var holdings = Holdings {}
  for id, entry in entries {
    if entry.origin == our_origin {
      holdings.uploads.push(entry.as_upload(id) else fail BadAnswer.malformed_entry(id))
    } else {
      if entry.end < entry.start { fail BadAnswer.malformed_entry(id) }
      holdings.others.push(OtherEntry {
        origin: entry.origin,
        start: entry.start,
        end: entry.end,
        steps: entry.steps,
      })
    }
  }

  holdings
}

fn Entry.as_upload(self, id: Str) -> Upload? {
  if @end <= @start { return none }
  source = Source { device: try @device, start: try @record_start }
  count = Count { span: Span { start: @start, end: @end }, steps: @steps }
  Upload { id: try Id.of(id), piece: Piece { source, count } }
}

// If this returns, the entry is there. If it fails, the entry may still appear.
pub fn Service.add(self, piece: Piece) {
  entry = Entry {
    origin: our_origin,
    start: piece.count.span.start,
    end: piece.count.span.end,
    steps: piece.count.steps,
    device: piece.source.device,
    record_start: piece.source.start,
  }

  call = web.Request { method: "POST", body: :json(json.encode(entry)) }
  require_done(@api.request("/customers/{@customer}/entries", call))
}

// If this returns, the entry is gone. A 404 is a failure, since a proxy could have sent it.
pub fn Service.delete(self, upload: Upload) {
  call = web.Request { method: "DELETE" }
  require_done(@api.request("/customers/{@customer}/entries/{upload.id}", call))
}

// A 202, for one, only says that the work is waiting to be done.
fn require_done(response: web.Response) {
  if response.status is not 200 | 201 | 204 { fail BadAnswer.unconfirmed(response.status) }
}
