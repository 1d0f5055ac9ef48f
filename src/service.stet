// The outside service that adds up steps. README.md describes its API.
import json { Json, RawJson }
import web
import ./customer { Id }
import ./patience { Patience }
import ./spans { Count, Instant, Span, Steps }
import ./timeline { Piece, Source }

const our_origin = "step-history-uploader"

// With an idempotency-key header, the client would repeat a POST that may have been carried out.
pub data Service { api: web.Client, customer: Id } where api.headers.is_empty()

type EntryId = Text where can_name_one_entry(it)

// A slash is escaped, but an id of nothing else, or with a `..`, could still reach other entries.
fn can_name_one_entry(id: Str) -> Bool {
  // `path_safe` also changes a name that begins with its own mark, `~~`, which is harmless here.
  names = id.replace("~", "_").split('/').filter(name => not name.is_empty())
  not names.is_empty() and names.all(name => web.path_safe(name) == name)
}

// An entry that this program uploaded. Only this module can make one, and `delete` takes nothing
// else.
pub type Upload { pub readonly id: EntryId, pub readonly piece: Piece }

// An entry that the customer typed in, or that another app sent. It may have no length.
pub data OtherEntry { id: Text, origin: Text, start: Instant, end: Instant, steps: Steps }
  where start <= end

pub fn OtherEntry.is_typed(self) -> Bool { @origin == "manual" }

// Whether it wins its stretch from the records.
pub fn OtherEntry.takes_time(self) -> Bool { @is_typed() or @steps > 0 }

pub fn OtherEntry.count(self) -> Count? {
  claim (result is none) == (@start == @end)
  claim if result is some(count) {
    (count.span.start, count.span.end, count.steps) == (@start, @end, @steps)
  }

  if @start < @end {
    Count { span: Span { start: @start, end: @end }, steps: @steps }
  } else {
    none
  }
}

pub data Holdings { uploads: List<Upload> = [], others: List<OtherEntry> = [] }

// An entry as it's sent. The service chooses its id.
data NewEntry is Json {
  origin: Text,
  start: Instant,
  end: Instant,
  steps: Steps,
  device: Text,
  record_start: Moment,
}

// An entry as it's listed, whoever sent it.
data Entry is Json {
  id: Text? = none,
  origin: Text,
  start: Instant,
  end: Instant,
  steps: Steps,

  // Another app may use these names for anything, so they're only decoded in our own entries.
  device: RawJson? = none,
  record_start: RawJson? = none,
}

fn decoded<T: Json + Owned>(field: RawJson?) -> T? { json.try_decode<T>((try field).text()) }

data Page is Json { entries: List<Entry>, next_cursor: Text? }

pub type BadAnswer =
  | malformed_entry(id: Text)
  | entry_without_id
  | endless_list
  | unconfirmed(status: u16)

BadAnswer is Shown {
  fn text(self) -> LogLine {
    match self {
      :malformed_entry(id) => "the service's entry {id} is malformed"
      :entry_without_id => "the service listed an entry with no id"
      :endless_list => "the service's list goes round in a circle"
      :unconfirmed(status) => "the service answered {status}, which doesn't say that it's done"
    }
  }
}

pub fn connect(customer: Id) -> Service {
  Service { api: web.from_env(url: "STEPS_URL", bearer: "STEPS_TOKEN"), customer }
}

pub spec fn have_distinct_ids(uploads: [Upload]) -> Bool {
  every j in 0..uploads.size {
    every i in 0..j { uploads[i].id != uploads[j].id }
  }
}

// Whether the entry is one of ours, and says all that the piece does.
spec fn Entry.is_upload_of(self, piece: Piece) -> Bool {
  @origin == our_origin
    and (@start, @end) == (piece.count.span.start, piece.count.span.end)
    and @steps == piece.count.steps
    and decoded<Text>(@device) == piece.source.device
    and decoded<Moment>(@record_start) == piece.source.start
}

// All that the service holds for the customer.
pub fn Service.list(self) -> Holdings {
  claim never uses network except [web.Client.send]
  claim before web.Client.send(_, _, call) { call.method == "GET" }
  claim if succeeds { have_distinct_ids(result.uploads) }
  claim if succeeds {
    last Service.read_pages(_) returned entries and result == sort_out(entries)
  }

  sort_out(@read_pages())
}

spec fn has_every_entry_shown(entries: Map<Text, Entry>) -> Bool {
  every web.Response.parse_json<Page> returned page {
    every entry in page.entries { entry.id is some(id) and entries.has(id) }
  }
}

spec fn has_only_entries_shown(entries: Map<Text, Entry>) -> Bool {
  every id, entry in entries {
    entry.id == id and any web.Response.parse_json<Page> returned page { page.entries.has(entry) }
  }
}

fn Service.read_pages(self) -> Map<Text, Entry> {
  // It reads to the end, and has every entry that a page showed, and no other.
  claim if succeeds {
    last web.Response.parse_json<Page> returned page and page.next_cursor is none
  }

  claim if succeeds {
    has_every_entry_shown(result) and has_only_entries_shown(result)
  }

  call = web.Request {
    headers: [("accept", "application/json")],
    decompress: true,
    allow_close_delimited: true,
  }

  var entries = Map<Text, Entry>(), cursors = Set<Text>()
  var address: Url = "/customers/{@customer}/entries"
  loop {
    invariant has_every_entry_shown(entries)

    page = @request(address, call).parse_json<Page>()
    add_by_id(edit entries, page.entries)
    cursor = page.next_cursor else return entries
    if cursors.has(cursor) { fail BadAnswer.endless_list }
    cursors.add(cursor)
    address = "/customers/{@customer}/entries?cursor={cursor}"
  }
}

// Pages can shift and show an entry again, which mustn't be taken for a duplicate and deleted.
fn add_by_id(edit entries: Map<Text, Entry>, shown: [Entry]) {
  claim if succeeds {
    every entry in shown { entry.id is some(id) and entries.has(id) }
  }

  claim every id, _ in old entries { entries.has(id) }
  claim every id, entry in entries {
    (old entries).get(id) == entry or (entry.id == id and shown.has(entry))
  }

  for entry in shown {
    entries[entry.id else fail BadAnswer.entry_without_id] = entry
  }
}

fn sort_out(entries: Map<Text, Entry>) -> Holdings {
  claim if succeeds { have_distinct_ids(result.uploads) }

  // An entry with any other origin is never taken for one of ours.
  claim if succeeds {
    every upload in result.uploads {
      entries.get(upload.id) is some(entry) and entry.is_upload_of(upload.piece)
    }
  }

  // None of ours is overlooked.
  claim if succeeds {
    every id, entry in entries {
      if entry.origin == our_origin {
        any upload in result.uploads { upload.id == id and entry.is_upload_of(upload.piece) }
      }
    }
  }

  // Each of the others is there once, as it was listed.
  claim if succeeds {
    result.others.map(other => (other.origin, other.start, other.end, other.steps))
      == entries.values()
        .filter(entry => entry.origin != our_origin)
        .map(entry => (entry.origin, entry.start, entry.end, entry.steps))
  }

  var holdings = Holdings {}
  for id, entry in entries {
    invariant every upload in holdings.uploads { not _rest.has(upload.id) }

    if entry.origin == our_origin {
      holdings.uploads.push(entry.as_upload(id) else fail BadAnswer.malformed_entry(id))
    } else {
      if entry.end < entry.start { fail BadAnswer.malformed_entry(id) }
      holdings.others.push(OtherEntry {
        id,
        origin: entry.origin,
        start: entry.start,
        end: entry.end,
        steps: entry.steps,
      })
    }
  }

  holdings
}

fn Entry.as_upload(self, id: Str) -> Upload? {
  if @end <= @start { return none }
  source = Source { device: try decoded<Text>(@device), start: try decoded<Moment>(@record_start) }
  count = Count { span: Span { start: @start, end: @end }, steps: @steps }
  Upload { id: try EntryId.of(id), piece: Piece { source, count } }
}

spec fn was_confirmed() -> Bool {
  last web.Client.send returned sent and sent.status() is some(status) and status is 200 | 201 | 204
}

spec fn NewEntry.is_upload_of(self, piece: Piece) -> Bool {
  @origin == our_origin
    and (@start, @end) == (piece.count.span.start, piece.count.span.end)
    and @steps == piece.count.steps
    and (@device, @record_start) == (piece.source.device, piece.source.start)
}

// Whether every try so far never left, or was turned away with a 429.
spec fn nothing_was_done() -> Bool {
  every web.Http.send(_, _, _) returned answer { web.was_not_done(web.outcome_of(answer)) }
}

// If this returns, the entry is there. If it fails, the entry may still appear.
pub fn Service.add(self, piece: Piece) {
  claim if succeeds { was_confirmed() }
  claim before web.Client.send(_, _, call) {
    call.method == "POST"
      and call.body is :json(body)
      and any entry: NewEntry { json.spells(body.bytes, entry) and entry.is_upload_of(piece) }
  }

  // It's only sent again if it can't have been stored.
  claim before web.Http.send(_, _, _) { nothing_was_done() }

  entry = NewEntry {
    origin: our_origin,
    start: piece.count.span.start,
    end: piece.count.span.end,
    steps: piece.count.steps,
    device: piece.source.device,
    record_start: piece.source.start,
  }

  call = web.Request { method: "POST", body: :json(json.encode(entry)) }
  require_done(@request("/customers/{@customer}/entries", call))
}

// If this returns, the entry is gone. A 404 is a failure, since a proxy could have sent it.
pub fn Service.delete(self, upload: Upload) {
  claim if succeeds { was_confirmed() }
  claim before web.Client.send(_, _, call) { call.method == "DELETE" }

  call = web.Request { method: "DELETE" }
  require_done(@request("/customers/{@customer}/entries/{upload.id}", call))
}

// Whether it's a POST with nothing that would let the client repeat it.
spec fn is_plain_post(call: web.Request) -> Bool {
  call.method == "POST" and call.effect is :by_method and call.headers.is_empty()
}

// Fails unless the answer is a 2xx. A call that gets a 429 is tried again while `Patience` lasts.
fn Service.request(self, address: Url, plain_call: web.Request) -> web.Response {
  // Without `truncate_body`, a 429 whose body broke off would lose its Retry-After.
  call = web.Request { ..plain_call, truncate_body: true }
  var patience = Patience()
  loop {
    // A new entry is only sent again if no try so far can have stored it.
    invariant not is_plain_post(call) or nothing_was_done()

    sent = @send(address, call)
    may_try_again = was_turned_away(sent, call)
    return sent.require_success(call) catch e {
      if may_try_again and patience.wait(e.wait()) { continue }
      fail e
    }
  }
}

// A new entry can't be sent again if the 429 leaves any doubt that it wasn't stored.
fn was_turned_away(sent: web.SendResult, call: web.Request) -> Bool {
  sent is :response(response)
    and response.status == 429
    and (call.method != "POST" or response.shows_not_done())
}

// The client retries failures other than a 429 where that's safe, and soon gives up.
fn Service.send(self, address: Url, call: web.Request) -> web.SendResult {
  claim if is_plain_post(call) and was_turned_away(result, call) { nothing_was_done() }

  // A write that gets a 503 is left unconfirmed, even a delete that could safely be repeated.
  // The client counts a 507 with a Retry-After as a 503, unless it's listed.
  statuses: List<u16> = if call.method == "GET" { [502, 503, 504] } else { [502, 504, 507] }
  web.Client { ..@api, retry: web.Retry { statuses, keep_last_response: true } }.send(address, call)
}

// A 202, for one, only says that the work is waiting to be done.
fn require_done(response: web.Response) {
  if response.status is not 200 | 201 | 204 { fail BadAnswer.unconfirmed(response.status) }
}
