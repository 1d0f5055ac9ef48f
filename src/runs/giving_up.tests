// When writes fail, a run goes on for as long as it gets further.
import server/scenarios { FakeResponse, Peers }
import /src/fake_service { FakeService, Fault, Seconds }
import ./setup/ann { held, upload }
import ./setup/late_watch { expect_next_run_to_finish, repaired, with_repair_due }

with scenarios
with Peers = FakeService()

test "a run goes on by itself for as long as it gets further" {
  with_repair_due(() => {
    Peers.fail_writes(:after_the_work)
    expect upload().exit_code == 0
    expect held() == repaired + ["02:00-02:10 manual 777"] and Peers.writes == 6
  })
}

test "a third try that gets further isn't the last" {
  with_repair_due(() => {
    Peers.script_writes([:before_the_work, :before_the_work, none, none, :before_the_work])
    expect upload().exit_code == 0 and held() == repaired + ["02:00-02:10 manual 777"]
  })
}

type Write = works | fails_after_the_work | fails_before_the_work
type Writes = List<Write> where it.size <= 12

// How many of the repair's four changes are made before three tries in a row have made none.
fn changes_made(writes: [Write]) -> Int {
  var made = 0, made_before_this_try = 0, fruitless_tries = 0
  for write in writes {
    if write is not :fails_before_the_work { made += 1 }
    if made == 4 { break }
    if write is :works { continue }
    fruitless_tries = if made == made_before_this_try { fruitless_tries + 1 } else { 0 }
    if fruitless_tries == 3 { return made }
    made_before_this_try = made
  }

  4
}

data ErrorReply { is_503: Bool, retry_after: Seconds?, should_retry: Bool? }

fn ErrorReply.response(self) -> FakeResponse {
  var response = FakeResponse { status: if @is_503 { 503 } else { 500 } }
  if @retry_after is some(seconds) { response.headers.push(("retry-after", "{seconds}")) }
  if @should_retry is some(advice) { response.headers.push(("x-should-retry", "{advice}")) }
  response
}

test "however writes fail, a run gives up just when three tries in a row get nowhere" (
  writes: Writes,
  reply: ErrorReply,
) {
  with_repair_due(() => {
    Peers.error_reply = reply.response()
    Peers.script_writes(writes.map(write => match write {
      :works => none
      :fails_after_the_work => some(Fault.after_the_work)
      :fails_before_the_work => some(Fault.before_the_work)
    }))

    writes_due = Peers.writes + changes_made(writes)
    run = upload()
    expect run.exit_code == if changes_made(writes) == 4 { 0 } else { 3 }
    expect Peers.writes == writes_due

    // Each write that failed, a delete too, was waited out.
    expect run.stderr.count("waiting 60s") == Peers.failed_writes
  })
}

test "a run that gets nowhere gives up after three tries, and a refused one at once" {
  (fault, tries) = each((Fault.before_the_work, 3), (Fault.refusal, 1))
  with_repair_due(() => {
    Peers.fail_writes(fault)
    run = upload()
    expect run.exit_code == 3 and run.stdout == "" and run.stderr.count("keeping") == tries

    Peers.fail_writes(none)
    expect_next_run_to_finish()
  })
}
