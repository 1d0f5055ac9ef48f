import ./helpers { instant, minute }

fn with_devices(devices: Str) -> Customer {
  parse(`{"id": "ann", "time_zone": "UTC", "devices": [` + devices + "]}")
}

test "a profile that's ambiguous or misspelled is refused" {
  expect with_devices(`{"name": "clip"}, {"name": "clip"}`) fails Problem.repeated_device("clip")
  expect with_devices(
    `{"name": "clip", "clock_offsets": [{"seconds_ahead": 1}, {"seconds_ahead": 2}]}`
  ) fails Problem.conflicting_offsets("clip")
  expect with_devices(`{"name": "clip", "clock_ofsets": []}`) fails json.Error { .. }
  expect parse(`{"id": "ann", "time_zone": "Mars", "devices": []}`) fails Problem.unknown_zone(
    "Mars"
  )
}

test "an id can't reach another customer's address" {
  id = each("", "..", "../bob", "a/b")
  expect parse(`{"id": "` + id + `", "time_zone": "UTC", "devices": []}`) fails json.Error { .. }
}

fn with_first_day(value: Str, zone_name: Str = "UTC") -> Customer {
  template = `{"id": "ann", "time_zone": "ZONE", "count_once_from": DAY, "devices": []}`
  parse(template.replace("ZONE", zone_name).replace("DAY", value))
}

test "counting once begins when its day does, in the customer's time zone" {
  (day, zone_name, start) = each(
    (`"2028-02-29"`, "UTC", "2028-02-29T00:00:00Z"),
    (`"2027-01-05"`, "Europe/Berlin", "2027-01-04T23:00:00Z"),
    // This day had no midnight, and the next was skipped altogether.
    (`"2018-11-04"`, "America/Sao_Paulo", "2018-11-04T03:00:00Z"),
    (`"2011-12-30"`, "Pacific/Apia", "2011-12-30T10:00:00Z"),
    // This one began twice.
    (`"2010-11-07"`, "America/St_Johns", "2010-11-07T02:30:00Z"),
  )

  expect with_first_day(day, zone_name).count_once_from == instant(start)
}

test "the first day may be any real date, in the furthest zones" {
  customer = with_first_day(each(`"0001-01-01"`, `"9999-12-31"`), each("Etc/GMT+12", "Etc/GMT-14"))
  expect customer.count_once_from is not none
}

test "a first day that isn't a real date in that form is refused by name" {
  value = each(
    `"2027-02-29"`,
    `"2027-13-01"`,
    `"0000-01-01"`,
    `"2027-01-05T00:00:00Z"`,
    `"2027-1-5"`,
    `"20270105"`,
    `" 2027-01-05"`,
    `"+027-01-05"`,
    `""`,
    "20270105",
    "null",
    "true",
    `["2027-01-05"]`,
    `{"year": 2027, "month": 1, "day": 5}`,
  )

  _ = with_first_day(value) catch e {
    expect "{e}".contains("count_once_from")
    return
  }

  panic("it was accepted")
}

test "an offset's `since` may be null" {
  clip = with_devices(`{"name": "clip", "clock_offsets": [{"since": null, "seconds_ahead": 9}]}`)
  expect clip.devices[0].clock.true_span(minute(0), minute(1))?.start == minute(0) - 9s
}
