// The repair that many tests share: a watch's record arrives late, and cuts the phone's in two.
import server/scenarios { Peers, wait }
import /src/fake_service { FakeService }
import ./ann { deliver, held, row, type_in, upload, with_ann }

with scenarios
with Peers = FakeService()

pub fn deliver_late_watch() { deliver("watch.csv", [row("watch", 10, 20, 1200)]) }

// What `held` shows once the repair is finished, apart from any typed entry.
pub const repaired: List<Text> = [
  "00:00-00:10 phone 1000",
  "00:10-00:20 watch 1200",
  "00:20-00:30 phone 1000",
  "01:00-01:10 phone 500",
]

// The phone's walks have been uploaded beside a typed entry, and the watch's has just arrived.
pub fn with_repair_due(story: fn()) {
  with_ann(() => {
    type_in(120, 130, 777)
    expect upload().exit_code == 0
    deliver_late_watch()
    story()
  })
}

// The repair that's due makes five calls: a list, a delete, and three adds.
pub const calls_in_repair = 5

// Another run finishes the repair, and no call that was still on its way spoils it afterward.
pub fn expect_next_run_to_finish() {
  run = upload()
  expect run.exit_code == 0
  expect run.stdout == "2027-01-05    4477  phone 2500, watch 1200, typed in 777\n"
  wait(2m)
  expect held() == repaired + ["02:00-02:10 manual 777"]
}
