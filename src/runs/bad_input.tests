// A folder or an option that makes no sense stops a run before anything is sent.
import server/scenarios { CommandResult, Peers, run_command, write_file }
import /src/fake_service { FakeService }
import /src/helpers { at }
import /src/profiles { Offset, offset }
import ./setup/ann { deliver, held, row, set_time_zone, upload, with_ann, with_folder }
import ./setup/offline { OfflineRun }

with scenarios
with Peers = FakeService()

test "one bad row stops the run before anything is sent" {
  with_ann(() => {
    deliver("ring.csv", [row("watch", 0, 5, 1), row("ring", 0, 5, 1)])
    stderr = "upload-steps: records/ring.csv: line 3: the device isn't in customer.json\n"
    expect upload() == CommandResult { exit_code: 1, stderr }
    expect run_command("bob").exit_code == 1 and run_command("").exit_code == 2
    expect Peers.writes == 0
  })
}

test "a row from a watch that lost its time doesn't replace the history" {
  with_ann(() => {
    expect upload().exit_code == 0
    lost = "watch,1970-01-01T00:00:00Z,2027-01-05T07:00:00Z,300\n"
    deliver("watch.csv", [row("watch", -900, -870, 2000), lost])
    stderr = "upload-steps: records/watch.csv: line 3: a record can't be longer than 7 days\n"
    expect upload() == CommandResult { exit_code: 1, stderr }
    expect held() == ["00:00-00:30 phone 3000", "01:00-01:10 phone 500"] and Peers.writes == 2
  })
}

test "a row's length is checked by its corrected times, before the settings are" {
  reset: List<Offset> = [offset(none, -1_799_128_800), offset(at(6, 30), 0)]
  lost = "watch,1970-01-01T00:00:00Z,2027-01-05T07:00:00Z,300\n"
  over_a_week = "phone,2026-12-29T00:00:00Z,2027-01-05T00:00:01Z,0\n"
  just_a_week = "phone,2026-12-29T00:00:00Z,2027-01-05T00:00:00Z,70000\n"
  (run, exit_code, complaint) = each(
    (OfflineRun { rows: [row("watch", -900, -870, 2000), lost] }, 1, "longer"),
    (OfflineRun { rows: [over_a_week] }, 1, "longer"),
    (OfflineRun { rows: [just_a_week] }, 2, "STEPS_URL"),
    (OfflineRun { rows: [lost], watch_offsets: reset }, 2, "STEPS_URL"),
  )

  run.expect_complaint(exit_code, complaint)
}

test "a record with no header above it isn't taken for an empty file" {
  with_ann(() => {
    write_file("ann/records/watch.csv", row("watch", 10, 20, 1200))
    stderr =
      "upload-steps: records/watch.csv: line 1: the header needs device, start, end and steps\n"
    expect upload() == CommandResult { exit_code: 1, stderr } and Peers.writes == 0
  })
}

test "a misspelled profile stops the run before anything is sent" {
  with_ann(() => {
    set_time_zone("Mars")
    stderr = "upload-steps: customer.json: there's no time zone called Mars\n"
    expect upload() == CommandResult { exit_code: 1, stderr } and Peers.writes == 0
  })
}

test "a misspelled field is refused by name, before the settings are checked" {
  with_folder([], () => {
    watch = `{"name": "watch", "clock_ofsets": [{"seconds_ahead": 60}]}`
    write_file("ann/customer.json", `{"id": "ann", "time_zone": "UTC", "devices": [` + watch + "]}")
    deliver("watch.csv", [row("watch", at(8), at(9), 6000)])
    run = upload()
    expect run.exit_code == 1 and run.stdout == "" and run.stderr.contains("clock_ofsets")
  })
}

test "the options and every file of records are checked before the settings are" {
  walk = row("watch", at(8), at(9), 6000)
  rows: List<Text> = [walk]
  header = "device,start,end,steps\n"
  no_records: List<(Text, Text)> = [
    ("empty.csv", ""),
    (".half.csv", header + "watch,2027-01-0"),
    ("state/old.csv", "not records\n"),
  ]

  (run, exit_code, complaint) = each(
    (OfflineRun { rows, other_files: no_records }, 2, "STEPS_URL"),
    (OfflineRun { rows, other_files: [("old/watch.csv", header + walk)] }, 1, "folder"),
    (OfflineRun { rows: [], other_files: [("watch.csv", walk)] }, 1, "header"),
    (OfflineRun { rows: [walk, row("ring", at(8), at(9), 6000)] }, 1, "device"),
    (OfflineRun { arguments: "--settle-time 0s ann", rows }, 2, "settle-time"),
  )

  run.expect_complaint(exit_code, complaint)
}
