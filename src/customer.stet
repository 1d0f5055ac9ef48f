// What's known of a customer: their time zone, their devices and those devices' clocks.
import json { Json }
import time
import tzdata
import web
import zone { Zone }
import ./clocks { ClockOffset, DeviceClock }

// The id becomes part of an address, where `..` would reach someone else's entries.
pub type Id = Text where web.path_safe(it) == it, "can't be used in an address"

type DeviceName = Text where not it.is_blank(), "can't be blank"

type RealDate = time.Date where it.year >= 1, "there's no year 0"

pub data Device { name: DeviceName, clock: DeviceClock }

// The most preferred device comes first. `count_once_from` is when that day begins at home.
pub data Customer { id: Id, home: Zone, devices: List<Device>, count_once_from: Moment? }

// What customer.json says. A device's offsets may be in any order there.
data Profile { id: Id, time_zone: Text, devices: List<DeviceProfile>, count_once_from: RealDate? }
data DeviceProfile { name: DeviceName, clock_offsets: List<ClockOffset> = [] }

Profile is Json { null_is_none = false }

pub type Problem = unknown_zone(Text) | repeated_device(Text) | conflicting_offsets(Text)

Problem is Shown {
  fn text(self) -> LogLine {
    match self {
      :unknown_zone(name) => "there's no time zone called {name}"
      :repeated_device(name) => "the device {name} is listed twice"
      :conflicting_offsets(name) => "the device {name} has two clock offsets for the same time"
    }
  }
}

// A misspelled field is refused, since skipping it would leave a clock uncorrected.
pub fn parse(contents: [u8]) -> Customer {
  profile = json.decode_strict<Profile>(contents)
  home = tzdata.load(profile.time_zone) else fail Problem.unknown_zone(profile.time_zone)
  var devices = List<Device>()
  for device in profile.devices {
    if profile.devices.count(other => other.name == device.name) > 1 {
      fail Problem.repeated_device(device.name)
    }

    clock = DeviceClock.of(device.clock_offsets) else fail Problem.conflicting_offsets(device.name)
    devices.push(Device { name: device.name, clock })
  }

  count_once_from = profile.count_once_from.map(date => home.start_of_day(date))
  Customer { id: profile.id, home, devices, count_once_from }
}
