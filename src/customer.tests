import ./helpers { minute }

fn with_devices(devices: Str) -> Customer {
  parse(`{"id": "ann", "time_zone": "UTC", "devices": [` + devices + "]}")
}

test "the latest offset that has begun applies, however they're listed" {
  clip = with_devices(
    `{"name": "clip", "clock_offsets": [`
      + `{"since": "2027-01-05T02:00:00Z", "seconds_ahead": 0}, {"seconds_ahead": 90},`
      + `{"since": "2027-01-05T01:00:00Z", "seconds_ahead": -30}]}`
  ).devices[0]
  expect [59, 60, 119, 120].map(at => clip.clock_error(minute(at))) == [90s, -30s, -30s, 0s]
}

test "a clock is right until its first offset begins" {
  clip = Device {
    name: "clip",
    clock_offsets: [ClockOffset { since: minute(60), seconds_ahead: 5 }],
  }

  expect clip.clock_error(minute(59)) == 0s
}

test "a profile that's ambiguous or misspelled is refused" {
  expect with_devices(`{"name": "clip"}, {"name": "clip"}`) fails Problem.repeated_device("clip")
  expect with_devices(
    `{"name": "clip", "clock_offsets": [{"seconds_ahead": 1}, {"seconds_ahead": 2}]}`
  ) fails Problem.conflicting_offsets("clip")
  expect with_devices(`{"name": "clip", "clock_ofsets": []}`) fails json.Error { .. }
  expect parse(`{"id": "ann", "time_zone": "Mars", "devices": []}`) fails Problem.unknown_zone(
    "Mars"
  )
}

test "an id can't reach another customer's address" {
  id = each("", "..", "../bob", "a/b")
  expect parse(`{"id": "` + id + `", "time_zone": "UTC", "devices": []}`) fails json.Error { .. }
}
