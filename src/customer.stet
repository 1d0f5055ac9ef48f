// What's known of a customer: their time zone, their devices and those devices' clocks.
import json { Json }
import time
import tzdata
import web
import zone { Zone }

// The id becomes part of an address, where `..` would reach someone else's entries.
pub type Id = Text where web.path_safe(it) == it, "can't be used in an address"

type DeviceName = Text where not it.is_blank(), "can't be blank"

type RealDate = time.Date where it.year >= 1, "there's no year 0"

// From `since` on, by the device's own clock, that clock was this far ahead. With no `since`, the
// offset holds from the beginning.
pub data ClockOffset { since: Moment? = none, seconds_ahead: Int }

pub data Device { name: DeviceName, clock_offsets: List<ClockOffset> = [] }
  where clock_offsets.map(offset => offset.beginning()).is_sorted()

// The most preferred device comes first. `count_once_from` is when that day begins at home.
pub data Customer { id: Id, home: Zone, devices: List<Device>, count_once_from: Moment? }

// What customer.json says. A device's offsets may be in any order there.
data Profile { id: Id, time_zone: Text, devices: List<DeviceProfile>, count_once_from: RealDate? }
data DeviceProfile { name: DeviceName, clock_offsets: List<ClockOffset> = [] }

Profile is Json { null_is_none = false }

pub type Problem = unknown_zone(Text) | repeated_device(Text) | conflicting_offsets(Text)

Problem is Shown {
  fn text(self) -> LogLine {
    match self {
      :unknown_zone(name) => "there's no time zone called {name}"
      :repeated_device(name) => "the device {name} is listed twice"
      :conflicting_offsets(name) => "the device {name} has two clock offsets for the same time"
    }
  }
}

// A misspelled field is refused, since skipping it would leave a clock uncorrected.
pub fn parse(contents: [u8]) -> Customer {
  profile = json.decode_strict<Profile>(contents)
  home = tzdata.load(profile.time_zone) else fail Problem.unknown_zone(profile.time_zone)
  for device in profile.devices {
    if profile.devices.count(other => other.name == device.name) > 1 {
      fail Problem.repeated_device(device.name)
    }

    beginnings = Set.of(device.clock_offsets.map(offset => offset.beginning()))
    if beginnings.size < device.clock_offsets.size { fail Problem.conflicting_offsets(device.name) }
  }

  devices = profile.devices.map(device => Device {
    name: device.name,
    clock_offsets: device.clock_offsets.sorted_by(offset => offset.beginning()),
  })

  count_once_from = profile.count_once_from.map(date => home.start_of_day(date))
  Customer { id: profile.id, home, devices, count_once_from }
}

fn ClockOffset.beginning(self) -> Int { @since?.micros() else Int.min_value() }

fn ClockOffset.ahead(self) -> Duration { Duration.from_seconds(@seconds_ahead) }

fn Device.offset_at(self, shown: Moment) -> ClockOffset {
  begun = @clock_offsets.partition_point(offset => offset.beginning() <= shown.micros())
  @clock_offsets[..begun].last() else ClockOffset { seconds_ahead: 0 }
}

// How far ahead the device's clock was when it showed this time.
pub fn Device.clock_error(self, shown: Moment) -> Duration { @offset_at(shown).ahead() }

// The same for the end of a record, during which the clock may have been reset.
pub fn Device.clock_error_at_end(self, start: Moment, end: Moment) -> Duration {
  claim result == @clock_error(start) or result == @clock_error(end)

  before = @clock_error(start)
  offset = @offset_at(end)
  after = offset.ahead()

  // A clock that's put back shows some times twice. If the record can have ended first, it did.
  may_have_ended_first = offset.since is some(since) and end - before < since - after
  if may_have_ended_first or end - after <= start - before { before } else { after }
}
