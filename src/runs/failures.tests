// Faults, crashes and runs that start at once. The fake checks for overlaps at every call.
import tasks
import server/scenarios { Peers, power_loss, set_peer, start_command, wait }
import /src/fake_service { FakeService }
import ./setup/ann { held, type_in, upload, with_ann }
import ./setup/late_watch {
  deliver_late_watch, expect_next_run_to_finish, repaired, with_repair_due,
}

with scenarios
with Peers = FakeService()

test "whatever fails in a repair, the next run finishes it" {
  with_repair_due(() => {
    _ = simulate(() => upload())
    expect_next_run_to_finish()
  })
}

test "whatever fails in an upload, a better source can follow at once" {
  with_ann(() => {
    type_in(120, 130, 777)
    _ = simulate(() => upload())
    deliver_late_watch()
    expect_next_run_to_finish()
  })
}

test "an entry that's on its way at a kill or a power cut is waited for" {
  is_power_cut = each(false, true)
  with_ann(() => {
    // The list takes until 8 s, and the first entry until 16 s.
    set_peer("steps", :slow(8s))
    doomed = start_command("ann")
    wait(9s)
    if is_power_cut { power_loss() } else { doomed.signal(:kill) }
    set_peer("steps", :ok)
    expect Peers.writes == 0

    expect upload().stderr
      == "waiting 60s for unconfirmed calls to settle\nkeeping 1, deleting 0, adding 1\n"
    expect held() == ["00:00-00:30 phone 3000", "01:00-01:10 phone 500"]
  })
}

test "a run that had to wait uploads the records that arrived meanwhile" {
  with_ann(() => {
    set_peer("steps", :slow(5s))
    runs = [start_command("ann"), start_command("ann")]
    wait(1s)
    deliver_late_watch()
    for run in runs { expect run.wait_for_exit(2m) == 0 }
    expect held() == repaired
  })
}

test "two runs at once upload each entry once" {
  with_ann(() => {
    runs = simulate(only: [], () => tasks.map_index(2, _ => upload()))
    expect runs.all(run => run.exit_code == 0) and Peers.writes == 2
  })
}

test "several runs can start at once against a flaky service" {
  with_repair_due(() => {
    set_peer("steps", :flaky(30))
    _ = simulate(only: [], () => tasks.map_index(3, _ => upload()))
    set_peer("steps", :ok)
    expect_next_run_to_finish()
  })
}
