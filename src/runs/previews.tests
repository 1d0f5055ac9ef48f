// With --preview, a run shows what it would do, and changes nothing.
import server/scenarios {
  CommandResult, Peers, remove_file, run_command, set_peer, start_command, wait,
}
import /src/fake_service { FakeService }
import /src/helpers { at }
import ./setup/ann {
  deliver, held, preview, row, set_time_zone, type_in, upload, with_ann, with_rows,
}
import ./setup/late_watch { expect_next_run_to_finish, with_repair_due }

with scenarios
with Peers = FakeService()

test "a preview prints the days whose totals would change, in order" {
  with_ann(() => {
    expect upload().exit_code == 0
    expect preview() == CommandResult { stderr: "keeping 2, deleting 0, adding 0\n" }

    // The 5th gets another source, but its total stays the same.
    deliver("watch.csv", [
      row("watch", at(24), at(25), 12_345_678),
      row("watch", 60, 70, 500),
      row("watch", -20, -10, 40),
    ])
    expect preview() == CommandResult {
      stdout: "2027-01-04       0 ->      40\n2027-01-06       0 -> 12345678\n",
      stderr: "keeping 1, deleting 1, adding 3\n",
    }

    expect upload().stderr == "keeping 1, deleting 1, adding 3\n"
  })
}

test "a preview counts second copies, and divides an upload that now crosses midnight" {
  with_rows([row("phone", 50, 80, 100)], () => {
    expect upload().exit_code == 0
    Peers.store(copy Peers.entries[0])
    type_in(40, 40, 7)
    set_time_zone("Atlantic/Azores")
    expect preview() == CommandResult {
      stdout: "2027-01-04      73 ->      40\n2027-01-05     134 ->      67\n",
      stderr: "keeping 0, deleting 2, adding 2\n",
    }
  })
}

test "a preview is refused for a lost file, and deletes nothing even if that's asked for" {
  with_rows([row("phone", at(8), at(8, 30), 700)], () => {
    expect upload().exit_code == 0
    remove_file("ann/records/first.csv")
    refusal = preview()
    expect refusal.exit_code == 1 and refusal.stdout == "" and refusal == upload()

    expect preview("--delete-missing") == CommandResult {
      stdout: "2027-01-05     700 ->       0\n",
      stderr: "keeping 0, deleting 1, adding 0\n",
    }

    expect held() == ["08:00-08:30 phone 700"]
  })
}

test "a preview fails as a real run does if the service can't be listed" {
  with_ann(token: "wrong", story: () => {
    run = preview()
    expect run.exit_code == 3 and run == upload()
  })
}

test "a preview waits for a run that's under way" {
  with_ann(() => {
    set_peer("steps", :slow(5s))
    running = start_command("ann")
    wait(1s)
    run = run_command("--preview ann")
    expect run.exit_code == 0
      and run.stdout == ""
      and run.stderr.starts_with("waiting for the lock")
    expect run.stderr.lines()[1..] == ["keeping 2, deleting 0, adding 0"]
    expect running.wait_for_exit(2m) == 0
  })
}

test "a preview waits for an entry that was on its way at a kill" {
  with_ann(() => {
    // The list takes until 8 s, and the first entry until 16 s.
    set_peer("steps", :slow(8s))
    doomed = start_command("ann")
    wait(9s)
    doomed.signal(:kill)
    set_peer("steps", :ok)
    expect Peers.writes == 0

    expect run_command("--preview ann") == CommandResult {
      stdout: "2027-01-05    3000 ->    3500\n",
      stderr: "waiting 60s for unconfirmed calls to settle\nkeeping 1, deleting 0, adding 1\n",
    }

    expect Peers.writes == 1
  })
}

test "whatever fails in a preview, it changes nothing and shows nothing false" {
  with_repair_due(() => {
    run = simulate(() => preview())
    expect run.stdout == if run.exit_code == 0 { "2027-01-05    4277 ->    4477\n" } else { "" }
    expect_next_run_to_finish()
  })
}
