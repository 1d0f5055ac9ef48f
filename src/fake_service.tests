// A fake of the service. It checks the rules at every call, so they hold halfway through too.
import json { Json }
import server/scenarios { FakeResponse, PeerRequest, Peers }

pub data Entry is Json {
  id: Text = "",
  origin: Text,
  start: Moment,
  end: Moment,
  steps: Int,
  device: Text? = none,
  record_start: Moment? = none,
}

pub fn Entry.is_uploaded(self) -> Bool { @origin == "step-history-uploader" }

data Page is Json { entries: List<Entry>, next_cursor: Text? }

const page_size = 3

pub type Fault = refusal | before_the_work | after_the_work

// `writes` counts the entries that were added or deleted by a call.
pub shared type FakeService {
  pub entries: List<Entry> = [],
  pub writes: Int = 0,
  last_id: Int = 0,
  fault: Fault? = none,
}

pub fn FakeService.new() -> FakeService { FakeService {} }

pub fn FakeService.fail_writes(edit self, fault: Fault?) { @fault = fault }

pub fn FakeService.store(edit self, entry: Entry) {
  @last_id += 1
  @entries.push(Entry { ..entry, id: @last_id.zero_pad(6) })
}

pub FakeService is Peers {
  fn respond(edit self, request: PeerRequest) -> FakeResponse {
    if request.header("authorization") != "Bearer placeholder-token" {
      return FakeResponse { status: 401 }
    }

    if request.route[0] == "GET" { return @serve(request) }
    fault = @fault else return @serve(request)
    match fault {
      :refusal => FakeResponse { status: 403 }
      :before_the_work => FakeResponse { status: 500 }
      :after_the_work => FakeResponse { ..@serve(request), status: 500 }
    }
  }
}

fn FakeService.serve(edit self, request: PeerRequest) -> FakeResponse {
  match request.route {
    ["GET", "customers", "ann", "entries"] => {
      // The cursor has characters that need escaping in an address.
      after = (request.query.get("cursor") else "").trim_prefix("a+b&c=/")
      rest = @entries.filter(entry => entry.id > after)
      next_cursor = if rest.size > page_size {
        some("a+b&c=/{rest[page_size - 1].id}")
      } else {
        none
      }

      FakeResponse { body: json.encode(Page { entries: rest.first_items(page_size), next_cursor }) }
    }
    ["POST", "customers", "ann", "entries"] => {
      entry = json.try_decode<Entry>(request.body) else panic("not an entry")
      expect entry.is_uploaded() and entry.start < entry.end

      // No moment is ever covered by two uploaded entries.
      expect not @entries.any(
        other => other.is_uploaded() and other.start < entry.end and entry.start < other.end
      )
      @store(entry)
      @writes += 1
      FakeResponse { status: 201 }
    }
    ["DELETE", "customers", "ann", "entries", id] => {
      at = @entries.find_where(entry => entry.id == id) else return FakeResponse { status: 404 }

      // Entries that the customer typed in are never altered.
      expect @entries[at].is_uploaded()
      _ = @entries.remove(at)
      @writes += 1
      FakeResponse { status: 204 }
    }
    else => panic("the service has no such route")
  }
}
