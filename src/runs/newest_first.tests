// With --newest-first, a run finishes each day before the day before it.
import tasks
import server/scenarios { CommandResult, Peers, remove_file, run_command }
import /src/fake_service { Entry, FakeService, Fault }
import /src/helpers { at, minute, on_day }
import ./setup/ann {
  deliver, held, hour_row, new_edits, preview, row, set_time_zone, upload, with_folder, with_rows,
}
import ./setup/offline { OfflineRun }

with scenarios
with Peers = FakeService()

// The phone's row of the 6th is in a file of its own.
fn with_three_days(story: fn()) {
  rows = [hour_row("phone", 4, 8, 100), hour_row("phone", 5, 8, 200), hour_row("phone", 5, 10, 300)]
  with_rows(rows, () => {
    deliver("sixth.csv", [hour_row("phone", 6, 8, 400)])
    story()
  })
}

const three_days =
  "2027-01-04     100  phone 100\n2027-01-05     500  phone 500\n2027-01-06     400  phone 400\n"

fn with_three_days_uploaded(story: fn()) {
  with_three_days(() => {
    expect upload().stdout == three_days and new_edits() == "+100 +200 +300 +400"
    story()
  })
}

fn deliver_watch_for_two_days() {
  deliver("watch.csv", [hour_row("watch", 4, 8, 150), hour_row("watch", 6, 8, 450)])
}

test "the latest day is sent first if that's asked for, and the totals stay in order" {
  (arguments, edits) =
    each(("--newest-first ann", "+400 +200 +300 +100"), ("ann", "+100 +200 +300 +400"))
  with_three_days(() => {
    expect run_command(arguments)
      == CommandResult { stdout: three_days, stderr: "keeping 0, deleting 0, adding 4\n" }
    expect new_edits() == edits
  })
}

test "a day's repair is finished before the day before it, and a preview is the same" {
  with_three_days_uploaded(() => {
    deliver_watch_for_two_days()
    stdout = "2027-01-04     100 ->     150\n2027-01-06     400 ->     450\n"
    stderr = "keeping 2, deleting 2, adding 2\n"
    expect preview(each("--newest-first", "")) == CommandResult { stdout, stderr }

    run = run_command("--newest-first ann")
    expect run.exit_code == 0 and run.stderr == stderr and new_edits() == "-400 +450 -100 +150"
  })
}

test "the days that take turns are the customer's own" {
  rows = [hour_row("phone", 6, 1, 50), row("phone", on_day(6, 4), on_day(6, 6), 1201)]
  with_rows(rows, () => {
    set_time_zone("America/New_York")
    expect run_command("--newest-first ann").stdout
      == "2027-01-05     650  phone 650\n2027-01-06     601  phone 601\n"
    expect new_edits() == "+601 +50 +600"
    expect held() == ["01:00-02:00 phone 50", "04:00-05:00 phone 600", "05:00-06:00 phone 601"]
  })
}

test "a run that's cut short leaves the old days, and can be finished in either order" {
  (arguments, edits) = each(("ann", "+100 +300"), ("--newest-first ann", "+300 +100"))
  with_three_days(() => {
    Peers.script_writes([none, none, :refusal])
    run = run_command("--newest-first ann")
    expect run.exit_code == 3 and run.stdout == "" and new_edits() == "+400 +200"
    expect held() == ["08:00-09:00 phone 200", "08:00-09:00 phone 400"]

    expect run_command(arguments).stdout == three_days and new_edits() == edits
  })
}

test "a day with only deletes takes its turn, as does one with only adds" {
  with_three_days_uploaded(() => {
    remove_file("ann/records/sixth.csv")
    deliver("noon.csv", [hour_row("phone", 5, 12, 500)])
    expect run_command("--newest-first --delete-missing ann").stdout
      == "2027-01-04     100  phone 100\n2027-01-05    1000  phone 1000\n"
    expect new_edits() == "-400 +500"
  })
}

test "days far in the future or the past take their turns" {
  with_three_days(() => {
    zone_name = each("Etc/GMT+12", "Etc/GMT-14")
    set_time_zone(zone_name)
    remove_file("ann/records/first.csv")
    deliver("far.csv", [
      "phone,0001-01-01T00:00:00Z,0001-01-01T00:00:00.000001Z,1\n",
      "phone,9998-12-31T23:00:00Z,9998-12-31T23:59:59.999999Z,9998\n",
    ])
    expect run_command("--newest-first ann").exit_code == 0 and new_edits() == "+9998 +400 +1"
  })
}

test "after an unconfirmed call, a run goes on from the latest day that needs a change" {
  with_three_days_uploaded(() => {
    deliver_watch_for_two_days()
    Peers.script_writes([none, each(Fault.before_the_work, Fault.after_the_work)])
    run = run_command("--newest-first --settle-time 5s ann")
    expect run.exit_code == 0 and run.stderr.count("waiting 5s") == 1
    expect new_edits() == "-400 +450 -100 +150"
  })
}

test "an entry that's typed in while a run waits takes it back to a later day" {
  with_three_days(() => {
    // The calls are a list, the 400, the 200 and the 300, which fails.
    Peers.script_writes([none, none, :before_the_work])
    typed = Entry { origin: "manual", start: minute(at(32)), end: minute(at(32, 15)), steps: 7 }
    Peers.act_after(4, :add_entry(typed))
    expect run_command("--newest-first ann").exit_code == 0
    expect new_edits() == "+400 +200 -400 +300 +300 +100"
    expect held()[3..] == ["08:00-08:15 manual 7", "08:15-09:00 phone 300"]
  })
}

test "an upload that now crosses midnight goes with its last day, unless it only ends there" {
  // In the Azores, the 5th begins at 01:00 UTC.
  (end, edits) = each((80, "-400 +200 +9 +200"), (60, "+9 -400 +400"))
  with_rows([row("phone", 40, end, 400)], () => {
    expect upload().exit_code == 0 and new_edits() == "+400"
    set_time_zone("Atlantic/Azores")
    deliver("late.csv", [row("watch", 40, end, 400), row("phone", 120, 130, 9)])
    expect run_command("--newest-first ann").exit_code == 0 and new_edits() == edits
  })
}

test "the option is in the help" {
  with_folder([], () => {
    expect run_command("--help").stdout.contains("--newest-first")
  })
}

test "the option takes no value, and goes with any other" {
  rows: List<Text> = [hour_row("phone", 4, 8, 100), hour_row("phone", 6, 8, 400)]
  too_long: Text = "watch,2025-03-01T00:00:00Z,2025-03-09T00:00:00Z,300\n"
  every_option = "--preview --newest-first --delete-missing --settle-time 5s ann"
  (run, exit_code, complaint) = each(
    (OfflineRun { arguments: "--newest-first ann", rows }, 2, "STEPS_URL"),
    (OfflineRun { arguments: every_option, rows, count_once_from: "2027-01-05" }, 2, "STEPS_URL"),
    (OfflineRun { arguments: "--newest-first=yes ann", rows }, 2, "value"),
    (OfflineRun { arguments: "--newest-first ann", rows: rows + [too_long] }, 1, "longer"),
  )

  run.expect_complaint(exit_code, complaint)
}

test "runs in both orders at once make each change once" {
  with_three_days_uploaded(() => {
    deliver_watch_for_two_days()
    arguments = ["--newest-first ann", "ann"]
    runs = simulate(only: [], () => tasks.map_index(2, i => run_command(arguments[i])))
    expect runs.all(run => run.exit_code == 0) and runs[0].stdout == runs[1].stdout
    expect new_edits() is "-400 +450 -100 +150" | "-100 +150 -400 +450"
  })
}
