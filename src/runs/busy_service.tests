// A service that answers with a 429 or a 503 is waited for.
import server/scenarios { CommandResult, FakeResponse, Peers }
import /src/fake_service { BusySpell, FakeService, Fault }
import ./setup/ann { held, row, upload, with_ann, with_rows }
import ./setup/late_watch { calls_in_repair, expect_next_run_to_finish, with_repair_due }

with scenarios
with Peers = FakeService()

test "one run finishes under a limit of 20 calls a minute, and so does a long listing" {
  with_rows(List.filled_by(72, i => row("phone", 10 * i, 10 * i + 5, 100)), () => {
    Peers.calls_per_minute = 20
    stdout = "2027-01-05    7200  phone 7200\n"
    expect upload() == CommandResult { stdout, stderr: "keeping 0, deleting 0, adding 72\n" }

    Peers.page_size = 2
    expect upload() == CommandResult { stdout, stderr: "keeping 72, deleting 0, adding 0\n" }
    expect Peers.entries.size == 72 and Peers.writes == 72
  })
}

test "an entry that gets a 503 with a Retry-After is waited for, and the run goes on" {
  (fault, rest) = each(
    (Fault.before_the_work, "keeping 0, deleting 0, adding 2\n"),
    (Fault.after_the_work, "keeping 1, deleting 0, adding 1\n"),
  )

  with_ann(() => {
    Peers.error_reply = FakeResponse { status: 503, headers: [("retry-after", "1")] }
    Peers.script_writes([fault])
    run = upload()
    expect run.exit_code == 0 and held() == ["00:00-00:30 phone 3000", "01:00-01:10 phone 500"]
    expect run.stderr.ends_with("waiting 60s for unconfirmed calls to settle\n{rest}")
  })
}

type CallInRepair = Int where 0 <= it < calls_in_repair

test "whichever call is turned away, a run only gives up once it can't be done in two minutes" (
  call: CallInRepair,
  spell: BusySpell,
) {
  with_repair_due(() => {
    Peers.be_busy(spell, after: call)
    writes_due = Peers.writes + 4
    run = upload()
    expect Peers.times_since_refusal.all(time => time >= 1s * (spell.retry_after else 0))

    // The service isn't hammered, and no wait goes far past the two minutes.
    times = Peers.turned_away_at.map(time => (time - Peers.turned_away_at[0]).seconds())
    expect times.size <= 20 and times.all(time => time <= 130)

    if times.last() is some(last) and last + (spell.retry_after else 0) > 120 {
      expect run.exit_code == 3 and run.stdout == "" and run.stderr.count("keeping") <= 1
    } else {
      expect run.exit_code == 0 and Peers.writes == writes_due
      expect not run.stderr.contains("unconfirmed")
    }

    Peers.be_busy(none)
    expect_next_run_to_finish()
  })
}
