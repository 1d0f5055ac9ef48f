// A fake of the service. It checks the rules at every call, so they hold halfway through too.
import json { Json }
import server/scenarios { FakeResponse, PeerRequest, Peers }

pub data Entry is Json {
  id: Text = "",
  origin: Text,
  start: Moment,
  end: Moment,
  steps: Int,
  device: Text? = none,
  record_start: Moment? = none,
}

pub fn Entry.is_uploaded(self) -> Bool { @origin == "step-history-uploader" }

// Another app's entry of 0 steps has no right to its time.
pub fn Entry.takes_time(self) -> Bool { @origin == "manual" or @steps > 0 }

fn Entry.shares_a_moment_with(self, other: Entry) -> Bool {
  max(@start, other.start) < min(@end, other.end)
}

data Page is Json { entries: List<Entry>, next_cursor: Text? }

pub type Fault = refusal | before_the_work | after_the_work

pub type Seconds = Int where 0 <= it <= 150

// For this long, every call gets a 429.
pub data BusySpell { length: Seconds, retry_after: Seconds? }

// What others can do at the service. The customer or another app can add an entry, and the customer
// can edit an entry's steps.
pub type OutsideAction = add_entry(Entry) | edit_entry(id: Text, steps: Int)

pub type Edit = added(Entry) | deleted(Entry)

// `writes` counts the entries that were added or deleted by a call, and `edits` lists them in
// order.
pub shared type FakeService {
  pub entries: List<Entry> = [],
  pub writes: Int = 0,
  pub edits: List<Edit> = [],
  pub failed_writes: Int = 0,
  pub error_reply: FakeResponse = FakeResponse { status: 500 },
  pub page_size: Int = 3,
  pub calls_per_minute: Int? = none,
  calls_by_minute: Map<Int, Int> = Map(),
  pub turned_away_at: List<Moment> = [],
  pub times_since_refusal: List<Duration> = [],
  spell: BusySpell? = none,
  calls_before_spell: Int = 0,
  last_id: Int = 0,
  listed_ids: Set<Text> = Set(),
  fault: Fault? = none,
  first_faulty_write: Int = 0,
  script: List<Fault?> = [],
  calls: Int = 0,
  actions_by_call: Map<Int, OutsideAction> = Map(),
}

pub fn FakeService.new() -> FakeService { FakeService {} }

// The fault begins once `after` more entries have been added or deleted.
pub fn FakeService.fail_writes(edit self, fault: Fault?, after: Int = 0) {
  @fault = fault
  @first_faulty_write = @writes + after
}

// Says what happens to each of the next calls that add or delete. A none is one that works.
pub fn FakeService.script_writes(edit self, faults: [Fault?]) { @script = faults }

// The spell begins with the first call after this many more.
pub fn FakeService.be_busy(edit self, spell: BusySpell?, after: Int = 0) {
  @spell = spell
  @calls_before_spell = @calls + after
  @turned_away_at = []
  @times_since_refusal = []
}

pub fn FakeService.store(edit self, entry: Entry) {
  @last_id += 1
  @entries.push(Entry { ..entry, id: @last_id.zero_pad(6) })
}

pub fn FakeService.act(edit self, action: OutsideAction) {
  match action {
    :add_entry(entry) => @store(entry)
    :edit_entry(id, steps) => {
      // If a run has just deleted the entry, the customer is too late.
      at = @entries.find_where(entry => entry.id == id) else return
      @store(Entry { ..@entries.remove(at), origin: "manual", steps })
    }
  }
}

// Someone acts in the middle of a run, once this many more calls have been answered.
pub fn FakeService.act_after(edit self, calls: Int, action: OutsideAction) {
  @actions_by_call[@calls + calls] = action
}

pub FakeService is Peers {
  fn respond(edit self, request: PeerRequest) -> FakeResponse {
    if @actions_by_call.get(@calls) is some(action) { @act(action) }
    @calls += 1

    if request.header("authorization") != "Bearer placeholder-token" {
      return FakeResponse { status: 401 }
    }

    if @is_over_limit(request.at) { return FakeResponse { status: 429 } }
    if @turn_away(request.at) is some(response) { return response }
    if request.route[0] == "GET" or @writes < @first_faulty_write { return @serve(request) }
    next_fault = if @script.is_empty() { @fault } else { @script.remove(0) }
    fault = next_fault else return @serve(request)
    @failed_writes += 1
    match fault {
      :refusal => FakeResponse { status: 403 }
      :before_the_work => @error_reply
      :after_the_work => {
        _ = @serve(request)
        @error_reply
      }
    }
  }
}

fn FakeService.is_over_limit(edit self, now: Moment) -> Bool {
  limit = @calls_per_minute else return false
  edit calls = @calls_by_minute.get_or_insert(now.seconds() / 60, 0)
  calls += 1
  calls > limit
}

fn FakeService.turn_away(edit self, now: Moment) -> FakeResponse? {
  spell = try @spell
  if @calls <= @calls_before_spell { return none }

  if @turned_away_at.last() is some(last) { @times_since_refusal.push(now - last) }
  if now - (@turned_away_at.first() else now) >= 1s * spell.length { return none }

  @turned_away_at.push(now)
  seconds = spell.retry_after else return FakeResponse { status: 429 }
  FakeResponse { status: 429, headers: [("retry-after", "{seconds}")] }
}

fn FakeService.serve(edit self, request: PeerRequest) -> FakeResponse {
  match request.route {
    ["GET", "customers", "ann", "entries"] => {
      // The cursor has characters that need escaping in an address.
      after = (request.query.get("cursor") else "").trim_prefix("a+b&c=/")
      rest = @entries.filter(entry => entry.id > after)
      next_cursor = if rest.size > @page_size {
        some("a+b&c=/{rest[@page_size - 1].id}")
      } else {
        none
      }

      entries = rest.first_items(@page_size)
      @listed_ids.extend(entries.map(entry => entry.id))
      FakeResponse { body: json.encode(Page { entries, next_cursor }) }
    }
    ["POST", "customers", "ann", "entries"] => {
      entry = json.try_decode<Entry>(request.body) else panic("not an entry")
      expect entry.is_uploaded() and entry.start < entry.end

      // No moment is ever covered by two uploaded entries.
      overlapped = @entries.filter(other => other.shares_a_moment_with(entry))
      expect not overlapped.any(other => other.is_uploaded())

      // Nor is a typed entry's time uploaded, or another app's, once the program could know of it.
      expect not overlapped.any(other => other.takes_time() and @listed_ids.has(other.id))
      @store(entry)
      @edits.push(:added(entry))
      @writes += 1
      FakeResponse { status: 201 }
    }
    ["DELETE", "customers", "ann", "entries", id] => {
      at = @entries.find_where(entry => entry.id == id) else return FakeResponse { status: 404 }

      // Entries that the customer typed in are never altered.
      expect @entries[at].is_uploaded()
      @edits.push(:deleted(@entries.remove(at)))
      @writes += 1
      FakeResponse { status: 204 }
    }
    else => panic("the service has no such route")
  }
}
