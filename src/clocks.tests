// These go through customer.json and a file of records, as a run does.
import ./customer { Device }
import ./helpers { minute, minutes }
import ./profiles { ListedDevice, Offset, Profile, offset }
import ./records

// The devices of a customer who has just a clip, or none if its offsets are refused.
fn clip_with(clock_offsets: [Offset]) -> List<Device>? {
  profile = Profile { devices: [ListedDevice { name: "clip", clock_offsets }] }
  some(customer.parse(profile.encode()).devices) catch _ { none }
}

// The true times of the clip's row with these times, or none if it's refused.
fn span_of(start: Int, end: Int, devices: [Device]) -> Span? {
  text = "device,start,end,steps\nclip,{minute(start)},{minute(end)},700\n"
  parsed = records.parse(text, devices) catch _ { return none }
  expect parsed.size == 1 and parsed[0].count.steps == 700
  parsed[0].count.span
}

// How far back a record that starts at this minute is moved.
fn moved_back_by(at: Int, offsets: [Offset]) -> Duration {
  devices = clip_with(offsets) else panic("the offsets conflict")
  span = span_of(at, at + 1, devices) else panic("the row was refused")
  minute(at) - span.start
}

test "the latest offset that has begun applies, however they're listed" {
  offsets = [offset(120, 0), offset(none, 90), offset(60, -30)]
  expect [59, 60, 119, 120].map(at => moved_back_by(at, offsets)) == [90s, -30s, -30s, 0s]
}

test "a clock is right until its first offset begins" {
  expect moved_back_by(59, [offset(60, 5)]) == 0s
}

test "a record keeps its length if it may have ended before a reset, or would have none left" {
  devices = clip_with([offset(15, each(-3600, 600, 3600))]) else panic("the offsets conflict")
  expect span_of(10, 20, devices) == minutes(10, 20)
}

// ## Drawn clocks. These start from the true times, and work out what the clock showed.

type Minute = Int where 0 <= it <= 12
type MinutesAhead = Int where -4 <= it <= 4

// At this true minute the clock was set, and from then on it was this far ahead.
data Reset { at: Minute, ahead: MinutesAhead }
type Resets = List<Reset> where it.size <= 5

// A clock's true story. With no `ahead_at_first` it was right, and its profile doesn't say so.
data Story { ahead_at_first: MinutesAhead?, resets: Resets }

// The clock is never more than 4 minutes out, so these true minutes have all that a row can mean.
const first_minute = -12
const end_minute = 26

fn Story.shown_at(self, at: Int) -> Int {
  last_reset = @resets.filter(reset => reset.at <= at).max_by(reset => reset.at)
  at + (last_reset?.ahead else @ahead_at_first else 0)
}

fn Story.moments_showing(self, shown: Int) -> List<Int> {
  List
    .filled_by(end_minute - first_minute, i => first_minute + i)
    .filter(at => @shown_at(at) == shown)
}

fn Story.moments_running_up_to(self, shown: Int) -> List<Int> {
  @moments_showing(shown - 1).map(at => at + 1)
}

// The true time by the latest `since` that this time has reached.
fn Story.guess(self, shown: Int) -> Int {
  reached = @resets.filter(reset => reset.at + reset.ahead <= shown)
  shown - (reached.max_by(reset => reset.at + reset.ahead)?.ahead else @ahead_at_first else 0)
}

fn Story.span_due(self, shown_start: Int, shown_end: Int) -> Span? {
  last_showing = @moments_showing(shown_start).last()
  start = last_showing else @guess(shown_start)

  // A row that looks backward is never guessed at.
  endings = @moments_showing(shown_end) + @moments_running_up_to(shown_end)
  if shown_end <= shown_start and (last_showing is none or endings.all(at => at <= start)) {
    return none
  }

  end = @moments_running_up_to(shown_end).first_where(at => at > start) else @guess(shown_end)
  minutes(start, if start < end { end } else { start + shown_end - shown_start })
}

fn Story.devices(self) -> List<Device>? {
  var offsets = @resets.map(reset => offset(reset.at + reset.ahead, 60 * reset.ahead))
  if @ahead_at_first is some(ahead) { offsets.push(offset(none, 60 * ahead)) }
  clip_with(offsets)
}

test "offsets are refused just when two begin together or have the same `since`" (story: Story) {
  beginnings = Set.of(story.resets.map(reset => reset.at))
  sinces = Set.of(story.resets.map(reset => reset.at + reset.ahead))
  expect (story.devices() is none) == (min(beginnings.size, sinces.size) < story.resets.size)
}

test "a walk gets its true times back, whenever the clock was reset" (
  start: Minute,
  extra_length: Minute,
  ahead_at_first: MinutesAhead,
  reset: Reset,
) {
  story = Story { ahead_at_first, resets: [reset] }
  devices = story.devices() else panic("one reset conflicts with nothing")
  end = start + 1 + extra_length
  (shown_start, shown_end) = (story.shown_at(start), story.shown_at(end))

  // A clock that's put back shows some times twice, and then a row can't say which it means.
  if [shown_start, shown_end].any(shown => story.moments_showing(shown).size > 1) { return }

  // If the clock ran up to the row's end just as it was put back, the row is taken to end then.
  ran_up_at_reset = start < reset.at and story.moments_running_up_to(shown_end).has(reset.at)
  expect span_of(shown_start, shown_end, devices)
    == minutes(start, if ran_up_at_reset { reset.at } else { end })
}

test "after any resets, a walk whose times were shown just once gets its true times back" (
  story: Story,
) {
  devices = story.devices() else return
  for start in -1..=13 {
    shown_start = story.shown_at(start)
    if story.moments_showing(shown_start).size > 1 { continue }
    for end in start + 1..=14 {
      // If the clock was reset just as the walk ended, its row may have the old time or the new.
      for shown_end in [story.shown_at(end - 1) + 1, story.shown_at(end)] {
        moments = story.moments_showing(shown_end) + story.moments_running_up_to(shown_end)
        if moments.all(at => at == end) {
          expect span_of(shown_start, shown_end, devices) == minutes(start, end)
        }
      }
    }
  }
}

test "any row starts at the last showing of its start, and ends at the next run up to its end" (
  story: Story,
) {
  devices = story.devices() else return
  for start in -5..=17 {
    for end in -5..=17 {
      expect span_of(start, end, devices) == story.span_due(start, end)
    }
  }
}
