// What's uploaded for a device whose clock was wrong or was changed.
import server/scenarios { CommandResult, Peers }
import /src/fake_service { FakeService }
import /src/helpers { at, minute }
import /src/profiles { Offset, offset }
import ./setup/ann { deliver, held, hour_row, row, set_offsets, upload, with_ann, with_rows }
import ./setup/offline { OfflineRun }

with scenarios
with Peers = FakeService()

// The watch started again from 1970 at 06:00, and was set right at 06:30.
fn lost_time() -> List<Offset> {
  [Offset { since: Moment.epoch(), seconds_ahead: -1_799_128_800 }, offset(at(6, 30), 0)]
}

// At 08:00 the watch was set to 20:00, and at 08:10 it was put right.
fn brief_mistake() -> List<Offset> { [offset(at(20), 43_200), offset(at(8, 10), 0)] }

fn put_back_an_hour() -> List<Offset> { [offset(none, 3600), offset(at(10), 0)] }

test "a clock offset that becomes known moves the entries, here across midnight" {
  with_ann(() => {
    expect upload().exit_code == 0
    set_offsets("phone", [offset(none, 600)])
    expect upload().stdout == "2027-01-04    1000  phone 1000\n2027-01-05    2500  phone 2500\n"
    expect held() == ["23:50-00:00 phone 1000", "00:00-00:20 phone 2000", "00:50-01:00 phone 500"]
  })
}

test "a record that runs through a clock change doesn't hide the ones after it" {
  with_ann(() => {
    // The watch was an hour slow until it was put forward, from 02:00 to 03:00.
    set_offsets("watch", [offset(none, -3600), offset(at(3), 0)])
    deliver("watch.csv", [row("watch", 115, 185, 100), row("watch", 185, 245, 6000)])
    expect upload().stdout == "2027-01-05    9600  watch 6100, phone 3500\n"
    expect held()[2..] == ["02:55-03:05 watch 100", "03:05-04:05 watch 6000"]
  })
}

test "a watch that lost its time keeps its earlier history where it was" {
  with_rows([hour_row("watch", 4, 9, 5000)], () => {
    expect upload().exit_code == 0
    set_offsets("watch", lost_time())
    deliver("lost.csv", ["watch,1970-01-01T00:05:00Z,1970-01-01T00:25:00Z,300\n"])
    expect upload() == CommandResult {
      stdout: "2027-01-04    5000  watch 5000\n2027-01-05     300  watch 300\n",
      stderr: "keeping 1, deleting 0, adding 1\n",
    }

    expect held() == ["09:00-10:00 watch 5000", "06:05-06:25 watch 300"]
  })
}

test "a walk during which the watch lost its time is uploaded at its true time" {
  with_rows(["watch,2027-01-05T05:50:00Z,1970-01-01T00:10:00Z,2000\n"], () => {
    set_offsets("watch", lost_time())
    expect upload().exit_code == 0 and held() == ["05:50-06:10 watch 2000"]
  })
}

test "a row that ends before it starts in a repeated hour stops the run" {
  with_rows([row("watch", at(10, 50), at(10, 10), 2000)], () => {
    set_offsets("watch", put_back_an_hour())
    stderr = "upload-steps: records/first.csv: line 2: the end has to be after the start\n"
    expect upload() == CommandResult { exit_code: 1, stderr }
  })
}

test "an offset that lasted ten minutes doesn't apply to later days" {
  offsets = each(brief_mistake(), brief_mistake().reversed())
  with_rows([hour_row("watch", 7, 9, 5000), hour_row("phone", 7, 9, 4800)], () => {
    set_offsets("watch", offsets)
    expect upload().stdout == "2027-01-07    5000  watch 5000\n"
  })
}

test "a row that runs through a reset and a later drift gets its true end" {
  with_rows([row("watch", at(8), at(18), 6000), row("phone", at(17), at(18), 3000)], () => {
    set_offsets("watch", put_back_an_hour() + [offset(at(17, 30), 5)])
    expect upload().stdout == "2027-01-05    6005  watch 6000, phone 5\n"
    expect (Peers.entries[0].start, Peers.entries[0].end) == (minute(at(7)), minute(at(18)) - 5s)
  })
}

test "a row that runs through two resets gets its true end" {
  rows = [row("watch", at(8), at(16, 30), 6000), row("phone", at(14, 30), at(16, 30), 3000)]
  with_rows(rows, () => {
    set_offsets("watch", [offset(none, 7200), offset(at(10), 3600), offset(at(15), 0)])
    expect upload().exit_code == 0 and held() == ["06:00-16:30 watch 6000"]
  })
}

test "a row that ends just as the clock is put back gains no hour" {
  with_rows([row("watch", at(9), at(11), 2000), row("phone", at(10), at(11), 3000)], () => {
    set_offsets("watch", put_back_an_hour())
    expect upload().stdout == "2027-01-05    5000  phone 3000, watch 2000\n"
    expect held() == ["08:00-10:00 watch 2000", "10:00-11:00 phone 3000"]
  })
}

test "offsets and the lengths that they give are checked before the settings are" {
  drifted = put_back_an_hour() + [offset(at(17, 30), 5)]
  together: List<Offset> = [offset(at(10), 0), offset(at(11), 3600)]
  (watch_offsets, times, exit_code, complaint) = each(
    (brief_mistake(), "2026-12-31T09:00:00Z,2027-01-07T10:00:00Z", 1, "longer"),
    (drifted, "2026-12-29T18:30:00Z,2027-01-05T18:00:00Z", 1, "longer"),
    (put_back_an_hour(), "2026-12-29T11:00:00Z,2027-01-05T11:00:00Z", 2, "STEPS_URL"),
    (together, "2027-01-05T08:00:00Z,2027-01-05T09:00:00Z", 1, "offsets"),
    (lost_time(), "2027-01-05T05:50:00Z,1970-01-01T00:10:00Z", 2, "STEPS_URL"),
    (put_back_an_hour(), "2027-01-05T10:50:00Z,2027-01-05T10:10:00Z", 1, "after"),
  )

  run = OfflineRun { rows: ["watch,{times},6000\n"], watch_offsets }
  run.expect_complaint(exit_code, complaint)
}
