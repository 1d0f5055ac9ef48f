// Ann is the customer in every test of a whole run. These helpers fill her folder, run the command
// on it and look at the fake service.
import json
import zone
import server/scenarios {
  CommandResult, Peers, peer_address, read_file, remove_file, run_command, set_peer_deadline,
  write_file,
}
import /src/fake_service { Entry, FakeService }
import /src/helpers { minute, on_day }
import /src/main { with_command }
import /src/profiles { ListedDevice, Offset, Profile }

with scenarios
with Peers = FakeService()

// ## How a story begins

// Ann lives in UTC, and prefers her watch, then her clip, then her phone. She has no records yet.
pub fn with_folder(settings: [Str], story: fn()) {
  devices = ["watch", "clip", "phone"].map(name => ListedDevice { name })
  profile = Profile { devices }.encode()
  files: [(Str, [u8])] = [("ann/customer.json", profile), ("ann/records/.keep", "not records")]
  with_command(settings, files, story)
}

// Ann's phone has recorded two walks, and nothing has been uploaded yet.
pub fn with_ann(story: fn(), token: Str = "placeholder-token") {
  settings: [Str] = ["STEPS_URL={peer_address("steps")}", "STEPS_TOKEN={token}"]
  set_peer_deadline("steps", 60s)
  with_folder(settings, () => {
    deliver("phone.csv", [row("phone", 0, 30, 3000), row("phone", 60, 70, 500)])
    story()
  })
}

// Ann has only these rows, in first.csv, and nothing has been uploaded yet.
pub fn with_rows(rows: [Text], story: fn()) {
  with_ann(() => {
    remove_file("ann/records/phone.csv")
    deliver("first.csv", rows)
    story()
  })
}

// ## customer.json

// Whatever `change` doesn't touch stays as it was.
fn edit_profile(change: fn(edit Profile)) {
  contents = read_file("ann/customer.json") else panic("Ann has no customer.json")
  var profile = json.try_decode<Profile>(contents) else panic("it isn't a profile")
  change(edit profile)
  write_file("ann/customer.json", profile.encode())
}

pub fn set_time_zone(name: Str) { edit_profile(profile => profile.time_zone = name) }

pub fn set_count_once_from(day: Str?) { edit_profile(profile => profile.count_once_from = day) }

pub fn set_offsets(name: Str, offsets: [Offset]) {
  edit_profile(profile => {
    edit device = profile.devices.first_where(listed => listed.name == name)
      else panic("Ann has no such device")
    device.clock_offsets = offsets
  })
}

// ## records/

// A line of a records file. Its times are minutes into 2027-01-05.
pub fn row(device: Str, start: Int, end: Int, steps: Int) -> Text {
  "{device},{minute(start)},{minute(end)},{steps}\n"
}

pub fn hour_row(device: Str, day: Int, hour: Int, steps: Int) -> Text {
  row(device, on_day(day, hour), on_day(day, hour + 1), steps)
}

pub fn deliver(name: Str, rows: [Text]) {
  write_file("ann/records/{name}", "device,start,end,steps\n{rows.join("")}")
}

// ## The command

pub fn upload() -> CommandResult { run_command("ann") }

// The service has the same entries afterward, and no write was tried.
pub fn preview(options: Str = "") -> CommandResult {
  (entries, writes) = (copy Peers.entries, Peers.writes + Peers.failed_writes)
  run = run_command("--preview {options} ann")
  expect Peers.entries == entries and Peers.writes + Peers.failed_writes == writes
  run
}

// ## The service

// The service gets an entry that isn't ours. A typed entry's origin is "manual".
pub fn add_entry(origin: Str, start: Int, end: Int, steps: Int) {
  Peers.store(Entry { origin, start: minute(start), end: minute(end), steps })
}

pub fn type_in(start: Int, end: Int, steps: Int) { add_entry("manual", start, end, steps) }

// What the service holds, in order of time.
pub fn held() -> List<Text> {
  Peers.entries.sorted_by(entry => entry.start).map(entry => {
    times = "{zone.format("%R", entry.start)}-{zone.format("%R", entry.end)}"
    name = if entry.is_uploaded() { entry.device else "no device" } else { entry.origin }
    "{times} {name} {entry.steps}"
  })
}

// The steps of each entry that was added or deleted since the last look, in order.
pub fn new_edits() -> Text {
  edits = Peers.edits.map(change => match change {
    :added(entry) => "+{entry.steps}"
    :deleted(entry) => "-{entry.steps}"
  })

  Peers.edits = []
  edits.join(" ")
}
