// A slow model of what the service should hold and what should be printed. It's written from
// NOTES.md and shares no code with the program. It looks at one tick, or half hour, at a time.
import ./fake_service { Edit, Entry, OutsideAction }
import ./helpers { minute }
import ./profiles { ListedDevice, Offset, Profile }

// Tick 0 is midnight in UTC, at the start of 2027-01-05. Everything happens within these ticks.
const first_tick = -8
const end_tick = 14

fn tick(number: Int) -> Moment { minute(30 * number) }
fn tick_of(moment: Moment) -> Int { (moment - minute(0)).seconds() / 1800 }

// Few values are drawn, so that things often overlap, touch or tie.
type Start = Int where -4 <= it <= 3
type Length = Int where 1 <= it <= 6
type LengthOrZero = Int where 0 <= it <= 4
type TicksAhead = Int where -2 <= it <= 2

type Device = watch | clip | phone
type Origin = manual | treadmill

// `midnight` is the tick at which 2027-01-05 begins there.
pub table Home | zone: Str          | midnight: Int {
  berlin       | "Europe/Berlin"    | -2
  utc          | "UTC"              | 0
  azores       | "Atlantic/Azores"  | 2
  st_johns     | "America/St_Johns" | 7
}

fn Home.date_at(self, at: Int) -> Text {
  if at < @midnight { "2027-01-04" } else { "2027-01-05" }
}

pub table FirstDay | date: Str    | days_after_the_5th: Int {
  fourth           | "2027-01-04" | -1
  fifth            | "2027-01-05" | 0
  sixth            | "2027-01-06" | 1
}

// `shown_start` is by the device's clock. Drawing none for 0 steps makes those common.
pub data Walk { device: Device, shown_start: Start, length: Length, count: u8? }

fn Walk.steps(self) -> Int { @count else 0 }

pub type Change =
  | record(Walk)
  | learn_offset(Device, since: Start?, TicksAhead)
  | prefer(Device)
  | move(Home)
  | count_once_from(FirstDay?)
  | enter(Origin, Start, LengthOrZero, steps: u8?)
  | edit_entry(position: u8, steps: u8)

// With so few times to choose from, longer lists would only hide one record under another.
pub type Walks = List<Walk> where it.size <= 6
pub type Changes = List<Change> where it.size <= 12

// What's in the customer's folder.
pub type Model {
  home: Home = :berlin,
  preference: List<Device> = [:watch, :clip, :phone],
  offsets: Map<(Device, Start?), TicksAhead> = Map(),
  first_day: FirstDay? = none,
  walks: List<Walk> = [],
}

pub fn Model.new(walks: [Walk], first_day: FirstDay?) -> Model { Model { walks, first_day } }

// Returns the action if the change is one that's made at the service, which holds `entries`.
pub fn Model.apply(edit self, change: Change, entries: [Entry]) -> OutsideAction? {
  match change {
    :record(walk) => @walks.push(walk)
    :learn_offset(device, since, ahead) => {
      // It replaces one that begins with it, since a profile with both is refused.
      @offsets.retain((key, old_ahead) => {
        key.0 != device or beginning(key.1, old_ahead) != beginning(since, ahead)
      })

      @offsets[(device, since)] = ahead
    }
    :prefer(device) => @preference.sort_by(other => other != device)
    :move(home) => @home = home
    :count_once_from(first_day) => @first_day = first_day
    :enter(origin, start, length, steps) => return :add_entry(Entry {
      origin: origin.name,
      start: tick(start),
      end: tick(start + length),
      steps: steps else 0,
    })
    :edit_entry(position, steps) => if not entries.is_empty() {
      return :edit_entry(entries[position % entries.size].id, steps)
    }
  }

  none
}

// A walk's file is lost, or its count is cut short or corrected.
pub type Damage = lose(position: u8) | recount(position: u8, count: u8?)

pub fn Model.damage(edit self, damage: Damage) {
  if @walks.is_empty() { return }
  match damage {
    :lose(position) => _ = @walks.remove(position % @walks.size)
    :recount(position, count) => @walks[position % @walks.size].count = count
  }
}

// Whether some row with the upload's device and start has at least its steps.
pub fn Model.accounts_for(self, upload: Entry) -> Bool {
  @walks.any(walk => {
    upload.device == walk.device.name
      and upload.record_start == tick(walk.shown_start)
      and upload.steps <= walk.steps()
  })
}

// The contents of customer.json.
pub fn Model.profile(self) -> Text {
  devices = @preference.map(device => {
    clock_offsets = @offsets.filter_map(((owner, since), ahead) => {
      if owner != device { return none }
      some(Offset { since: since.map(at => tick(at)), seconds_ahead: ahead * 1800 })
    })

    ListedDevice { name: device.name, clock_offsets }
  })

  Profile { time_zone: @home.zone, devices, count_once_from: @first_day?.date }.encode()
}

// A line of a records file for each walk.
pub fn Model.rows(self) -> List<Text> {
  @walks.map(walk => {
    end = walk.shown_start + walk.length
    "{walk.device.name},{tick(walk.shown_start)},{tick(end)},{walk.steps()}\n"
  })
}

fn beginning(since: Start?, ahead: Int) -> Int? { since.map(shown => shown - ahead) }

// What the device's clock showed during this tick.
fn Model.shown_at(self, device: Device, at: Int) -> Int {
  var latest = Int.min_value(), shown = at
  for (owner, since), ahead in @offsets {
    began = beginning(since, ahead) else Int.min_value()
    if owner == device and latest <= began <= at { (latest, shown) = (began, at + ahead) }
  }

  shown
}

// For a time that the clock didn't show, this goes by the latest `since` that it has reached.
fn Model.guess(self, device: Device, shown: Int) -> Int {
  var ahead = @offsets.get((device, none)) else 0
  for since in -4..=min(shown, 3) { ahead = @offsets.get((device, Start(since))) else ahead }
  shown - ahead
}

fn Model.true_start(self, walk: Walk) -> Int {
  for at in reverse walk.shown_start - 2..=walk.shown_start + 2 {
    if @shown_at(walk.device, at) == walk.shown_start { return at }
  }

  @guess(walk.device, walk.shown_start)
}

fn Model.true_length(self, walk: Walk) -> Int {
  start = @true_start(walk)
  shown_end = walk.shown_start + walk.length
  for end in max(start + 1, shown_end - 2)..=shown_end + 2 {
    if @shown_at(walk.device, end - 1) + 1 == shown_end { return end - start }
  }

  length = @guess(walk.device, shown_end) - start
  if length > 0 { length } else { walk.length }
}

fn Model.place(self, device: Device) -> Int {
  @preference.find(device) else panic("every device has a place")
}

fn Model.walks_at(self, at: Int) -> List<Walk> {
  @walks.filter(walk => @true_start(walk) <= at < @true_start(walk) + @true_length(walk))
}

fn Model.has_steps_during(self, device: Device, walk: Walk) -> Bool {
  for at in @true_start(walk)..@true_start(walk) + @true_length(walk) {
    if @walks_at(at).any(own => own.device == device and own.steps() > 0) { return true }
  }

  false
}

fn Model.is_worn(self, device: Device, at: Int) -> Bool {
  @walks_at(at)
    .filter(walk => walk.steps() > 0 and @place(device) < @place(walk.device))
    .all(walk => @has_steps_during(device, walk))
}

// Of two walks that overlap, the one with the lower key wins.
fn Model.key(self, walk: Walk) -> (Int, Bool, Int, Int, Int, Int) {
  (
    @place(walk.device),
    walk.steps() == 0,
    -@true_length(walk),
    @true_start(walk),
    -walk.steps(),
    walk.shown_start,
  )
}

fn Model.best_walk_at(self, at: Int) -> Walk? {
  @walks_at(at)
    .filter(walk => walk.steps() > 0 or @is_worn(walk.device, at))
    .min_by(walk => @key(walk))
}

// The steps in one tick, of a count that's spread over `length` ticks.
fn steps_in(elapsed: Int, length: Int, steps: Int) -> Int {
  steps * (elapsed + 1) / length - steps * elapsed / length
}

// An entry, and the walk that it comes from.
data Planned { walk: Walk, entry: Entry }

fn Model.steps_during(self, walk: Walk, entry: Entry) -> Int {
  length = tick_of(entry.end) - tick_of(entry.start)
  var steps = 0
  for at in @true_start(walk)..@true_start(walk) + @true_length(walk) {
    elapsed = at - tick_of(entry.start)
    if 0 <= elapsed < length { steps += steps_in(elapsed, length, entry.steps) }
  }

  steps
}

fn Model.count_once(self, edit plan: List<Planned>, others: [Entry]) {
  first_day = @first_day else return
  for walk in Set.of(@walks).keys().sorted_by(walk => @key(walk)) {
    if @true_start(walk) < @home.midnight + 48 * first_day.days_after_the_5th { continue }
    rivals = plan.filter(planned => planned.walk != walk).map(planned => planned.entry) + others
    allowance = max(walk.steps() - rivals.sum(entry => @steps_during(walk, entry)), 0)
    own = plan.filter(planned => planned.walk == walk).map(planned => planned.entry.steps)
    if own.sum() <= allowance { continue }

    var done = 0
    for edit planned in plan {
      if planned.walk != walk { continue }
      planned.entry.steps =
        allowance * own[..done + 1].sum() / own.sum() - allowance * own[..done].sum() / own.sum()
      done += 1
    }
  }
}

// The uploads that the service should hold beside the other entries, in order and with no ids.
pub fn Model.uploads(self, others: [Entry]) -> List<Entry> {
  var plan = List<Planned>(), previous: Walk? = none
  for at in first_tick..end_tick {
    is_taken = others.any(other => other.takes_time() and other.start <= tick(at) < other.end)
    best = if is_taken { none } else { @best_walk_at(at) }
    if best is some(walk) {
      if best != previous or at == @home.midnight {
        entry = Entry {
          origin: "step-history-uploader",
          start: tick(at),
          end: tick(at),
          steps: 0,
          device: walk.device.name,
          record_start: tick(walk.shown_start),
        }

        plan.push(Planned { walk, entry })
      }

      edit upload = plan[plan.size - 1].entry
      upload.end = tick(at + 1)
      upload.steps += steps_in(at - @true_start(walk), @true_length(walk), walk.steps())
    }

    previous = best
  }

  @count_once(edit plan, others)
  plan.map(planned => planned.entry).filter(upload => upload.steps > 0)
}

// Whether the entry has any time on the later of the two days.
pub fn Model.reaches_the_5th(self, entry: Entry) -> Bool { entry.end > tick(@home.midnight) }

fn forward_in_time(stale: [Entry], missing: [Entry]) -> List<Edit> {
  var edits = List<Edit>()
  for at in first_tick..=end_tick {
    edits += missing.filter(entry => entry.end == tick(at)).map(entry => Edit.added(entry))
    edits += stale.filter(entry => entry.start == tick(at)).map(entry => Edit.deleted(entry))
  }

  edits
}

// The order in which a run should delete and add these entries.
pub fn Model.edits(self, stale: [Entry], missing: [Entry], is_newest_first: Bool) -> List<Edit> {
  if not is_newest_first { return forward_in_time(stale, missing) }

  var edits = List<Edit>()
  for is_the_5th in [true, false] {
    edits += forward_in_time(
      stale.filter(entry => @reaches_the_5th(entry) == is_the_5th),
      missing.filter(entry => @reaches_the_5th(entry) == is_the_5th),
    )
  }

  edits
}

fn label(entry: Entry) -> Text {
  if entry.is_uploaded() { return entry.device else panic("an upload names its device") }
  if entry.origin == "manual" { "typed in" } else { "via {entry.origin}" }
}

// The steps of these entries, by day and by label.
fn Model.days(self, entries: [Entry]) -> Map<Text, Map<Text, Int>> {
  var days = Map<Text, Map<Text, Int>>()
  for at in first_tick..end_tick {
    for entry in entries {
      elapsed = at - tick_of(entry.start)
      length = max(tick_of(entry.end) - tick_of(entry.start), 1)
      steps = if 0 <= elapsed < length { steps_in(elapsed, length, entry.steps) } else { 0 }
      if steps == 0 { continue }
      days.get_or_insert(@home.date_at(at), Map()).get_or_insert(label(entry), 0) += steps
    }
  }

  days
}

// The totals of these entries, as the command should print them.
pub fn Model.report(self, entries: [Entry]) -> Text {
  var report = ""
  for date, sources in @days(entries) {
    listed = sources.entry_list().sorted_by(source => (-source.value, source.key[..]))
    total = "{sources.values().sum()}".pad_start(7)
    report += "{date} {total}  {listed.map(source => "{source.key} {source.value}").join(", ")}\n"
  }

  report
}

// What a preview should print, if a run would leave the service with the entries in `after`.
pub fn Model.changes(self, before: [Entry], after: [Entry]) -> Text {
  var changes = ""
  for date in ["2027-01-04", "2027-01-05"] {
    from = "{@days(before).get(date).map(day => day.values().sum()) else 0}"
    to = "{@days(after).get(date).map(day => day.values().sum()) else 0}"
    if from != to {
      changes += "{date} {from.pad_start(7)} -> {to.pad_start(7)}\n"
    }
  }

  changes
}
