{
  "id": "ann",
  "time_zone": "Europe/Berlin",
  "devices": [
    {"name": "watch"},
    {"name": "clip", "clock_offsets": [
      {"seconds_ahead": 120},
      {"since": "2027-01-06T12:00:00Z", "seconds_ahead": 0}
    ]},
    {"name": "phone"}
  ]
}
