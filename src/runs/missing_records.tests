// A record that was uploaded is lost or lowered, and the run needs --delete-missing.
import server/scenarios { CommandResult, Peers, remove_file, run_command }
import /src/fake_service { FakeService }
import /src/helpers { at }
import ./setup/ann { deliver, held, row, upload, with_ann, with_rows }
import ./setup/late_watch { deliver_late_watch, repaired }

with scenarios
with Peers = FakeService()

// The watch's day has been uploaded from two files, of which later.csv updates the other.
fn with_updated_day(story: fn()) {
  with_rows([row("watch", 0, at(9), 1000)], () => {
    deliver("later.csv", [row("watch", 0, at(22), 9000)])
    expect upload().stdout == "2027-01-05    9000  watch 9000\n"
    story()
  })
}

fn expect_refusal_to_lower_the_day() {
  stderr = "upload-steps: the watch record that starts at 2027-01-05T00:00:00.000Z has fewer steps "
    + "than were uploaded. Put it back, or pass --delete-missing\n"
  expect upload() == CommandResult { exit_code: 1, stderr }
  expect held() == ["00:00-22:00 watch 9000"] and Peers.writes == 1
}

test "a lost file erases nothing, unless that's asked for" {
  with_ann(() => {
    deliver_late_watch()
    expect upload().exit_code == 0
    remove_file("ann/records/watch.csv")

    stderr = "upload-steps: the watch record that starts at 2027-01-05T00:10:00.000Z was uploaded, "
      + "but isn't in records/. Put it back, or pass --delete-missing\n"
    expect upload() == CommandResult { exit_code: 1, stderr } and held() == repaired

    expect run_command("ann --delete-missing").exit_code == 0
    expect held() == ["00:00-00:30 phone 3000", "01:00-01:10 phone 500"]
  })
}

test "a lost update takes no steps back, unless that's asked for" {
  with_updated_day(() => {
    remove_file("ann/records/later.csv")
    expect_refusal_to_lower_the_day()

    lowered = "2027-01-05    1000  watch 1000\n"
    expect run_command("ann --delete-missing").stdout == lowered
    expect upload()
      == CommandResult { stdout: lowered, stderr: "keeping 1, deleting 0, adding 0\n" }
    expect held() == ["00:00-09:00 watch 1000"] and Peers.writes == 3
  })
}

test "a file that's cut off in its last number takes no steps back" {
  with_updated_day(() => {
    deliver("later.csv", [row("watch", 0, at(22), 9000).trim_suffix("00\n")])
    expect_refusal_to_lower_the_day()
  })
}
