// With `count_once_from`, a walk that two devices saw counts once.
import server/scenarios { CommandResult, Peers }
import /src/fake_service { FakeService }
import /src/helpers { at }
import ./setup/ann { deliver, held, preview, row, set_count_once_from, type_in, upload, with_rows }
import ./setup/offline { OfflineRun }

with scenarios
with Peers = FakeService()

test "a walk that two devices saw counts once, and the setting is an ordinary repair" {
  with_rows([row("watch", at(8), at(8, 20), 2000), row("phone", at(8), at(9), 2100)], () => {
    twice = "2027-01-05    3400  watch 2000, phone 1400\n"
    expect upload().stdout == twice

    set_count_once_from("2027-01-05")
    stderr = "keeping 1, deleting 1, adding 1\n"
    once = CommandResult { stdout: "2027-01-05    2100  watch 2000, phone 100\n", stderr }
    expect preview() == CommandResult { stdout: "2027-01-05    3400 ->    2100\n", stderr }
    expect upload() == once
    expect preview() == CommandResult { stderr: "keeping 2, deleting 0, adding 0\n" }

    set_count_once_from(none)
    expect upload() == CommandResult { stdout: twice, stderr }
    set_count_once_from("2027-01-05")
    expect upload() == once

    deliver("late.csv", [row("watch", at(8, 40), at(8, 45), 300)])
    expect upload() == CommandResult { stdout: "2027-01-05    2300  watch 2300\n", stderr }
    expect held() == ["08:00-08:20 watch 2000", "08:40-08:45 watch 300"]
  })
}

test "rows are settled best first, and pieces that fit their allowance stay as they are" {
  better = [row("watch", at(8), at(8, 10), 1000), row("clip", at(8), at(8, 30), 1000)]
  with_rows(better[..] + [row("phone", at(8), at(9), 1800)], () => {
    set_count_once_from("2027-01-05")
    expect upload().stdout == "2027-01-05    1800  watch 1000, phone 800\n"
    expect held() == ["08:00-08:10 watch 1000", "08:30-09:00 phone 800"]

    deliver("late.csv", [row("watch", at(10), at(10, 50), 100), row("phone", at(10), at(11), 1200)])
    expect upload().stderr == "keeping 2, deleting 0, adding 2\n"
    expect held()[2..] == ["10:00-10:50 watch 100", "10:50-11:00 phone 200"]
  })
}

test "a row across midnight goes by the day that it starts on" {
  with_rows([row("phone", at(23), at(25), 1000), row("watch", at(23, 20), at(23, 30), 699)], () => {
    set_count_once_from("2027-01-05")
    expect upload().stdout
      == "2027-01-05     835  watch 699, phone 136\n2027-01-06     165  phone 165\n"
    expect held() == [
      "23:00-23:20 phone 54",
      "23:20-23:30 watch 699",
      "23:30-00:00 phone 82",
      "00:00-01:00 phone 165",
    ]

    set_count_once_from("2027-01-06")
    expect preview().stdout == "2027-01-05     835 ->    1115\n2027-01-06     165 ->     500\n"
    expect upload().exit_code == 0
    expect held() == [
      "23:00-23:20 phone 166",
      "23:20-23:30 watch 699",
      "23:30-00:00 phone 250",
      "00:00-01:00 phone 500",
    ]
  })
}

test "a typed entry lowers a row by its share of that row's time" {
  with_rows([row("phone", at(8), at(9), 1300)], () => {
    set_count_once_from("2027-01-05")
    type_in(at(7, 55), at(8, 10), 1500)
    type_in(at(8, 30), at(8, 30), 400)
    expect preview().stdout == "2027-01-05    1900 ->    2200\n"
    expect upload() == CommandResult {
      stdout: "2027-01-05    2200  typed in 1900, phone 300\n",
      stderr: "keeping 0, deleting 0, adding 1\n",
    }

    expect held()[1] == "08:10-09:00 phone 300"
  })
}

test "the first day is checked before the service's address is" {
  rows: List<Text> = [row("watch", at(8), at(8, 20), 2000), row("phone", at(8), at(9), 2100)]
  too_long: Text = "clip,2026-12-20T00:00:00Z,2027-01-05T00:00:00Z,300\n"
  arguments = "--preview --delete-missing ann"
  (run, exit_code, complaint) = each(
    (OfflineRun { rows, count_once_from: "2028-02-29" }, 2, "STEPS_URL"),
    (OfflineRun { rows, count_once_from: "2027-02-29" }, 1, "count_once_from"),
    (OfflineRun { rows, count_once_from: "2027-01-05T00:00:00Z" }, 1, "count_once_from"),
    (OfflineRun { arguments, rows, count_once_from: "2027-01-05" }, 2, "STEPS_URL"),
    (OfflineRun { arguments: "--preview ann", rows: rows + [too_long] }, 1, "longer"),
  )

  run.expect_complaint(exit_code, complaint)
}
