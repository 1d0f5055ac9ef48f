// These tests run the real main against a fake service, on a simulated machine.
import tasks
import server/scenarios {
  CommandResult, FakeResponse, Peers, power_loss, remove_file, run_command, set_peer, start_command,
  wait, write_file,
}
import ./fake_service { BusySpell, Entry, FakeService, Fault, Seconds }
import ./helpers { minute }
import ./model { Change, Changes, Damage, FirstDay, Home, Model, Walk, Walks }
import ./runs/setup/ann {
  deliver, held, preview, row, set_time_zone, type_in, upload, with_ann, with_rows,
}
import ./runs/setup/late_watch {
  calls_in_repair, deliver_late_watch, expect_next_run_to_finish, repaired, with_repair_due,
}

with scenarios
with Peers = FakeService()

// Installs the command on a simulated machine. Only this file can name `main`.
pub fn with_command(settings: [Str], files: [(Str, [u8])], story: fn()) {
  scenarios.run(main, autostart: false, settings: settings, files: files, story)
}

test "a late watch replaces only the entry that it overlaps" {
  with_ann(() => {
    expect upload() == CommandResult {
      stdout: "2027-01-05    3500  phone 3500\n",
      stderr: "keeping 0, deleting 0, adding 2\n",
    }

    untouched = Peers.entries[1]

    deliver_late_watch()
    expect upload() == CommandResult {
      stdout: "2027-01-05    3700  phone 2500, watch 1200\n",
      stderr: "keeping 1, deleting 1, adding 3\n",
    }

    expect held() == repaired and Peers.entries.has(untouched)

    expect upload().stderr == "keeping 4, deleting 0, adding 0\n" and Peers.writes == 6
  })
}

test "days are the customer's own" {
  with_ann(() => {
    set_time_zone("Atlantic/Azores")
    expect upload().stdout == "2027-01-04    3000  phone 3000\n2027-01-05     500  phone 500\n"
  })
}

test "times and counts come back from the service exactly, so nothing is sent again" {
  with_ann(() => {
    times = "2027-01-05T00:05:00.000123456Z,2027-01-05T01:05:00.000900+01:00"
    deliver("watch.csv", ["watch,{times},{(1 << 53) + 1}\n"])
    expect upload().stderr == "keeping 0, deleting 0, adding 4\n"
    expect upload() == CommandResult {
      stdout: "2027-01-05 9007199254744493  watch 9007199254740993, phone 3500\n",
      stderr: "keeping 4, deleting 0, adding 0\n",
    }
  })
}

test "a wrong token is reported, and no totals are printed" {
  with_ann(token: "wrong", story: () => {
    run = upload()
    expect run.exit_code == 3 and run.stdout == "" and run.stderr.contains("401")
  })
}

// ## Failures. The fake checks for overlaps at every call.

test "whatever fails in a repair, the next run finishes it" {
  with_repair_due(() => {
    _ = simulate(() => upload())
    expect_next_run_to_finish()
  })
}

test "whatever fails in an upload, a better source can follow at once" {
  with_ann(() => {
    type_in(120, 130, 777)
    _ = simulate(() => upload())
    deliver_late_watch()
    expect_next_run_to_finish()
  })
}

test "an entry that's on its way at a kill or a power cut is waited for" {
  is_power_cut = each(false, true)
  with_ann(() => {
    // The list takes until 8 s, and the first entry until 16 s.
    set_peer("steps", :slow(8s))
    doomed = start_command("ann")
    wait(9s)
    if is_power_cut { power_loss() } else { doomed.signal(:kill) }
    set_peer("steps", :ok)
    expect Peers.writes == 0

    expect upload().stderr
      == "waiting 60s for unconfirmed calls to settle\nkeeping 1, deleting 0, adding 1\n"
    expect held() == ["00:00-00:30 phone 3000", "01:00-01:10 phone 500"]
  })
}

test "a run that had to wait uploads the records that arrived meanwhile" {
  with_ann(() => {
    set_peer("steps", :slow(5s))
    runs = [start_command("ann"), start_command("ann")]
    wait(1s)
    deliver_late_watch()
    for run in runs { expect run.wait_for_exit(2m) == 0 }
    expect held() == repaired
  })
}

test "two runs at once upload each entry once" {
  with_ann(() => {
    runs = simulate(only: [], () => tasks.map_index(2, _ => upload()))
    expect runs.all(run => run.exit_code == 0) and Peers.writes == 2
  })
}

test "several runs can start at once against a flaky service" {
  with_repair_due(() => {
    set_peer("steps", :flaky(30))
    _ = simulate(only: [], () => tasks.map_index(3, _ => upload()))
    set_peer("steps", :ok)
    expect_next_run_to_finish()
  })
}

test "a run goes on by itself for as long as it gets further" {
  with_repair_due(() => {
    Peers.fail_writes(:after_the_work)
    expect upload().exit_code == 0
    expect held() == repaired + ["02:00-02:10 manual 777"] and Peers.writes == 6
  })
}

test "a third try that gets further isn't the last" {
  with_repair_due(() => {
    Peers.script_writes([:before_the_work, :before_the_work, none, none, :before_the_work])
    expect upload().exit_code == 0 and held() == repaired + ["02:00-02:10 manual 777"]
  })
}

type Write = works | fails_after_the_work | fails_before_the_work
type Writes = List<Write> where it.size <= 12

// How many of the repair's four changes are made before three tries in a row have made none.
fn changes_made(writes: [Write]) -> Int {
  var made = 0, made_before_this_try = 0, fruitless_tries = 0
  for write in writes {
    if write is not :fails_before_the_work { made += 1 }
    if made == 4 { break }
    if write is :works { continue }
    fruitless_tries = if made == made_before_this_try { fruitless_tries + 1 } else { 0 }
    if fruitless_tries == 3 { return made }
    made_before_this_try = made
  }

  4
}

data ErrorReply { is_503: Bool, retry_after: Seconds?, should_retry: Bool? }

fn ErrorReply.response(self) -> FakeResponse {
  var response = FakeResponse { status: if @is_503 { 503 } else { 500 } }
  if @retry_after is some(seconds) { response.headers.push(("retry-after", "{seconds}")) }
  if @should_retry is some(advice) { response.headers.push(("x-should-retry", "{advice}")) }
  response
}

test "however writes fail, a run gives up just when three tries in a row get nowhere" (
  writes: Writes,
  reply: ErrorReply,
) {
  with_repair_due(() => {
    Peers.error_reply = reply.response()
    Peers.script_writes(writes.map(write => match write {
      :works => none
      :fails_after_the_work => some(Fault.after_the_work)
      :fails_before_the_work => some(Fault.before_the_work)
    }))

    writes_due = Peers.writes + changes_made(writes)
    run = upload()
    expect run.exit_code == if changes_made(writes) == 4 { 0 } else { 3 }
    expect Peers.writes == writes_due

    // Each write that failed, a delete too, was waited out.
    expect run.stderr.count("waiting 60s") == Peers.failed_writes
  })
}

test "a run that gets nowhere gives up after three tries, and a refused one at once" {
  (fault, tries) = each((Fault.before_the_work, 3), (Fault.refusal, 1))
  with_repair_due(() => {
    Peers.fail_writes(fault)
    run = upload()
    expect run.exit_code == 3 and run.stdout == "" and run.stderr.count("keeping") == tries

    Peers.fail_writes(none)
    expect_next_run_to_finish()
  })
}

// ## A busy service

test "one run finishes under a limit of 20 calls a minute, and so does a long listing" {
  with_rows(List.filled_by(72, i => row("phone", 10 * i, 10 * i + 5, 100)), () => {
    Peers.calls_per_minute = 20
    stdout = "2027-01-05    7200  phone 7200\n"
    expect upload() == CommandResult { stdout, stderr: "keeping 0, deleting 0, adding 72\n" }

    Peers.page_size = 2
    expect upload() == CommandResult { stdout, stderr: "keeping 72, deleting 0, adding 0\n" }
    expect Peers.entries.size == 72 and Peers.writes == 72
  })
}

test "an entry that gets a 503 with a Retry-After is waited for, and the run goes on" {
  (fault, rest) = each(
    (Fault.before_the_work, "keeping 0, deleting 0, adding 2\n"),
    (Fault.after_the_work, "keeping 1, deleting 0, adding 1\n"),
  )

  with_ann(() => {
    Peers.error_reply = FakeResponse { status: 503, headers: [("retry-after", "1")] }
    Peers.script_writes([fault])
    run = upload()
    expect run.exit_code == 0 and held() == ["00:00-00:30 phone 3000", "01:00-01:10 phone 500"]
    expect run.stderr.ends_with("waiting 60s for unconfirmed calls to settle\n{rest}")
  })
}

type CallInRepair = Int where 0 <= it < calls_in_repair

test "whichever call is turned away, a run only gives up once it can't be done in two minutes" (
  call: CallInRepair,
  spell: BusySpell,
) {
  with_repair_due(() => {
    Peers.be_busy(spell, after: call)
    writes_due = Peers.writes + 4
    run = upload()
    expect Peers.times_since_refusal.all(time => time >= 1s * (spell.retry_after else 0))

    // The service isn't hammered, and no wait goes far past the two minutes.
    times = Peers.turned_away_at.map(time => (time - Peers.turned_away_at[0]).seconds())
    expect times.size <= 20 and times.all(time => time <= 130)

    if times.last() is some(last) and last + (spell.retry_after else 0) > 120 {
      expect run.exit_code == 3 and run.stdout == "" and run.stderr.count("keeping") <= 1
    } else {
      expect run.exit_code == 0 and Peers.writes == writes_due
      expect not run.stderr.contains("unconfirmed")
    }

    Peers.be_busy(none)
    expect_next_run_to_finish()
  })
}

// ## The customer acts during a run. The fake checks that no entry of theirs is deleted.

test "an entry that's typed in during a run is left alone, and the next run makes room for it" {
  calls = each(0..calls_in_repair)
  with_repair_due(() => {
    typed = Entry { origin: "manual", start: minute(5), end: minute(15), steps: 42 }
    Peers.act_after(calls, :add_entry(typed))
    with_it = "2027-01-05    3419  phone 2000, typed in 819, watch 600\n"
    without_it = "2027-01-05    4477  phone 2500, watch 1200, typed in 777\n"
    run = upload()
    expect run.exit_code == 0 and run.stdout == if calls == 0 { with_it } else { without_it }

    expect upload().stdout == with_it
    expect held() == [
      "00:00-00:05 phone 500",
      "00:05-00:15 manual 42",
      "00:15-00:20 watch 600",
      "00:20-00:30 phone 1000",
      "01:00-01:10 phone 500",
      "02:00-02:10 manual 777",
    ]
  })
}

fn id_at(start: Int) -> Text {
  Peers.entries.first_where(entry => entry.start == minute(start))?.id else panic("no such entry")
}

test "an upload that's edited just before it would be deleted is the customer's from then on" {
  with_repair_due(() => {
    Peers.act_after(each(0, 1), :edit_entry(id_at(0), 42))
    run = upload()
    expect run.exit_code == 0 and run.stdout == "2027-01-05    1319  typed in 819, phone 500\n"
    expect held() == ["00:00-00:30 manual 42", "01:00-01:10 phone 500", "02:00-02:10 manual 777"]
  })
}

test "an upload that's edited while it's being kept isn't put back" {
  calls = each(0..calls_in_repair)
  with_repair_due(() => {
    Peers.act_after(calls, :edit_entry(id_at(60), 42))
    expect upload().exit_code == 0
    expect upload() == CommandResult {
      stdout: "2027-01-05    4019  phone 2000, watch 1200, typed in 819\n",
      stderr: "keeping 3, deleting 0, adding 0\n",
    }

    expect held() == repaired[..3] + ["01:00-01:10 manual 42", "02:00-02:10 manual 777"]
  })
}

test "an upload that's edited between two pages of the list is counted once" {
  with_repair_due(() => {
    expect upload().exit_code == 0

    // The first page shows the entry as ours, and the second shows it as typed in.
    Peers.act_after(1, :edit_entry(id_at(60), 42))
    run = upload()
    expect run.exit_code == 0
    expect run.stdout == "2027-01-05    4019  phone 2000, watch 1200, typed in 819\n"
    expect held() == repaired[..3] + ["01:00-01:10 manual 42", "02:00-02:10 manual 777"]
  })
}

// ## Drawn stories, which are compared with the model

fn write_folder(model: Model) {
  write_file("ann/customer.json", model.profile())
  for number, line in model.rows() { deliver("{number}.csv", [line]) }
}

// The folder has only these walks, and nothing has been uploaded yet.
fn start_model(walks: [Walk], first_day: FirstDay?) -> Model {
  remove_file("ann/records/phone.csv")
  model = Model(walks, first_day)
  write_folder(model)
  model
}

fn make_change(edit model: Model, change: Change) {
  if model.apply(change, Peers.entries) is some(action) { Peers.act(action) }
  write_folder(model)
}

// Afterward, the fake's `edits` are just this run's.
fn upload_in_order(is_newest_first: Bool) -> CommandResult {
  Peers.edits = []
  run_command(if is_newest_first { "--newest-first ann" } else { "ann" })
}

fn without_id(entry: Entry) -> Entry { Entry { ..entry, id: "" } }
fn uploads_held() -> List<Entry> { Peers.entries.filter(entry => entry.is_uploaded()) }

fn uploads_due(model: Model) -> List<Entry> {
  model.uploads(Peers.entries.filter(entry => not entry.is_uploaded()))
}

// The service holds the model's entries, each of them once, and the run printed their totals.
fn expect_finished(run: CommandResult, model: Model) {
  expect run.exit_code == 0
  expect uploads_held().sorted_by(entry => entry.start).map(without_id) == uploads_due(model)
  expect run.stdout == model.report(Peers.entries)
}

test "whatever changes, each entry, total and preview matches the model, and no write is wasted" (
  walks: Walks,
  first_day: FirstDay?,
  changes: Changes,
  is_newest_first: Bool,
) {
  set_time_limit(120s)
  with_ann(() => {
    var model = start_model(walks, first_day)
    expect_finished(upload(), model)
    for change in changes {
      make_change(edit model, change)
      due = uploads_due(model)
      still_right = uploads_held().filter(entry => due.has(without_id(entry)))
      writes = Peers.writes + uploads_held().size + due.size - 2 * still_right.size

      stale = uploads_held().filter(entry => not still_right.has(entry))
      missing = due.filter(entry => not still_right.map(without_id).has(entry))

      (before, foreseen) = (copy Peers.entries, preview())
      run = upload_in_order(is_newest_first)
      expect_finished(run, model)
      expect Peers.edits == model.edits(stale, missing, is_newest_first)
      expect foreseen
        == CommandResult { stdout: model.changes(before, Peers.entries), stderr: run.stderr }
      expect still_right.all(entry => Peers.entries.has(entry)) and Peers.writes == writes
    }

    writes = Peers.writes
    expect upload().exit_code == 0 and Peers.writes == writes
  })
}

test "whichever row is lost or changed, a run is refused just when an upload has too many steps" (
  walks: Walks,
  first_day: FirstDay?,
  damage: Damage,
) {
  with_ann(() => {
    var model = start_model(walks, first_day)
    expect_finished(upload(), model)
    for number in 0..walks.size { remove_file("ann/records/{number}.csv") }
    model.damage(damage)
    write_folder(model)

    if uploads_held().all(entry => model.accounts_for(entry)) {
      expect_finished(upload(), model)
    } else {
      writes = Peers.writes
      run = upload()
      expect run.exit_code == 1 and run.stdout == "" and Peers.writes == writes
      expect_finished(run_command("ann --delete-missing"), model)
    }
  })
}

// A run under faults may give up or be killed. But if it says that it's finished, it has to be.
fn expect_honest(run: CommandResult, model: Model) {
  if run.exit_code == 0 { expect_finished(run, model) } else { expect run.stdout == "" }
}

// No call that was still on its way spoils the result afterward.
fn expect_next_run_to_match(model: Model) {
  run = upload()
  expect_finished(run, model)
  wait(2m)
  expect_finished(run, model)
}

type FewWrites = Int where 0 <= it <= 3
type Outage = failing_writes(Fault, after: FewWrites) | flaky | busy(BusySpell, after: FewWrites)
type Rounds = List<(Change, Outage, Bool)> where it.size <= 8

test "changes can keep arriving while repairs are left unfinished" (
  walks: Walks,
  first_day: FirstDay?,
  rounds: Rounds,
) {
  set_time_limit(120s)
  with_ann(() => {
    var model = start_model(walks, first_day)
    for (change, outage, is_newest_first) in rounds {
      make_change(edit model, change)
      match outage {
        :failing_writes(fault, after) => Peers.fail_writes(fault, after)
        :flaky => set_peer("steps", :flaky(50))
        :busy(spell, after) => Peers.be_busy(spell, after)
      }

      run = upload_in_order(is_newest_first)
      expect run.exit_code is 0 | 3
      expect_honest(run, model)
      Peers.fail_writes(none)
      Peers.be_busy(none)
      set_peer("steps", :ok)
    }

    expect_next_run_to_match(model)
  })
}

// Once a run has changed anything that's only on the 4th, the 5th has to be up to date.
fn expect_later_day_to_be_done(model: Model) {
  has_moved_on = Peers.edits.any(change => match change {
    :added(entry) | :deleted(entry) => not model.reaches_the_5th(entry)
  })

  if not has_moved_on { return }
  later = uploads_held().filter(entry => model.reaches_the_5th(entry))
  expect later.sorted_by(entry => entry.start).map(without_id)
    == uploads_due(model).filter(entry => model.reaches_the_5th(entry))
}

test "wherever a newest-first repair stops after a move, the later day is up to date" (
  walks: Walks,
  homes: [Home; 2],
  change: Change,
) {
  set_time_limit(120s)
  with_ann(() => {
    var model = start_model(walks, none)
    make_change(edit model, :move(homes[0]))
    expect_finished(upload(), model)
    make_change(edit model, :move(homes[1]))
    make_change(edit model, change)

    // Each run is refused its second write.
    loop {
      Peers.fail_writes(:refusal, after: 1)
      run = upload_in_order(true)
      expect_later_day_to_be_done(model)
      if run.exit_code == 0 { return expect_finished(run, model) }
      expect run.exit_code == 3 and run.stdout == "" and Peers.edits.size == 1
    }
  })
}

test "whatever fails in a drawn repair, the next run finishes it with newer records" (
  walks: Walks,
  first_day: FirstDay?,
  late_walks: [Walk; 2],
  change: Change,
  is_newest_first: Bool,
) {
  set_time_limit(120s)
  with_ann(() => {
    var model = start_model(walks, first_day)
    expect_finished(upload(), model)
    make_change(edit model, change)
    make_change(edit model, :record(late_walks[0]))
    expect_honest(simulate(() => upload_in_order(is_newest_first)), model)
    if is_newest_first { expect_later_day_to_be_done(model) }

    make_change(edit model, :record(late_walks[1]))
    expect_next_run_to_match(model)
  })
}
