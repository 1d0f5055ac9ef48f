// Drawn stories, which are compared with the model in src/model.tests.
import server/scenarios {
  CommandResult, Peers, remove_file, run_command, set_peer, wait, write_file,
}
import /src/fake_service { BusySpell, Entry, FakeService, Fault }
import /src/model { Change, Changes, Damage, FirstDay, Home, Model, Walk, Walks }
import ./setup/ann { deliver, preview, upload, with_ann }

with scenarios
with Peers = FakeService()

fn write_folder(model: Model) {
  write_file("ann/customer.json", model.profile())
  for number, line in model.rows() { deliver("{number}.csv", [line]) }
}

// The folder has only these walks, and nothing has been uploaded yet.
fn start_model(walks: [Walk], first_day: FirstDay?) -> Model {
  remove_file("ann/records/phone.csv")
  model = Model(walks, first_day)
  write_folder(model)
  model
}

fn make_change(edit model: Model, change: Change) {
  if model.apply(change, Peers.entries) is some(action) { Peers.act(action) }
  write_folder(model)
}

// Afterward, the fake's `edits` are just this run's.
fn upload_in_order(is_newest_first: Bool) -> CommandResult {
  Peers.edits = []
  run_command(if is_newest_first { "--newest-first ann" } else { "ann" })
}

fn without_id(entry: Entry) -> Entry { Entry { ..entry, id: "" } }
fn uploads_held() -> List<Entry> { Peers.entries.filter(entry => entry.is_uploaded()) }

fn uploads_due(model: Model) -> List<Entry> {
  model.uploads(Peers.entries.filter(entry => not entry.is_uploaded()))
}

// The service holds the model's entries, each of them once, and the run printed their totals.
fn expect_finished(run: CommandResult, model: Model) {
  expect run.exit_code == 0
  expect uploads_held().sorted_by(entry => entry.start).map(without_id) == uploads_due(model)
  expect run.stdout == model.report(Peers.entries)
}

// A run under faults may give up or be killed. But if it says that it's finished, it has to be.
fn expect_honest(run: CommandResult, model: Model) {
  if run.exit_code == 0 { expect_finished(run, model) } else { expect run.stdout == "" }
}

// No call that was still on its way spoils the result afterward.
fn expect_next_run_to_match(model: Model) {
  run = upload()
  expect_finished(run, model)
  wait(2m)
  expect_finished(run, model)
}

// Once a run has changed anything that's only on the 4th, the 5th has to be up to date.
fn expect_later_day_to_be_done(model: Model) {
  has_moved_on = Peers.edits.any(change => match change {
    :added(entry) | :deleted(entry) => not model.reaches_the_5th(entry)
  })

  if not has_moved_on { return }
  later = uploads_held().filter(entry => model.reaches_the_5th(entry))
  expect later.sorted_by(entry => entry.start).map(without_id)
    == uploads_due(model).filter(entry => model.reaches_the_5th(entry))
}

test "whatever changes, each entry, total and preview matches the model, and no write is wasted" (
  walks: Walks,
  first_day: FirstDay?,
  changes: Changes,
  is_newest_first: Bool,
) {
  set_time_limit(120s)
  with_ann(() => {
    var model = start_model(walks, first_day)
    expect_finished(upload(), model)
    for change in changes {
      make_change(edit model, change)
      due = uploads_due(model)
      still_right = uploads_held().filter(entry => due.has(without_id(entry)))
      writes = Peers.writes + uploads_held().size + due.size - 2 * still_right.size

      stale = uploads_held().filter(entry => not still_right.has(entry))
      missing = due.filter(entry => not still_right.map(without_id).has(entry))

      (before, foreseen) = (copy Peers.entries, preview())
      run = upload_in_order(is_newest_first)
      expect_finished(run, model)
      expect Peers.edits == model.edits(stale, missing, is_newest_first)
      expect foreseen
        == CommandResult { stdout: model.changes(before, Peers.entries), stderr: run.stderr }
      expect still_right.all(entry => Peers.entries.has(entry)) and Peers.writes == writes
    }

    writes = Peers.writes
    expect upload().exit_code == 0 and Peers.writes == writes
  })
}

test "whichever row is lost or changed, a run is refused just when an upload has too many steps" (
  walks: Walks,
  first_day: FirstDay?,
  damage: Damage,
) {
  with_ann(() => {
    var model = start_model(walks, first_day)
    expect_finished(upload(), model)
    for number in 0..walks.size { remove_file("ann/records/{number}.csv") }
    model.damage(damage)
    write_folder(model)

    if uploads_held().all(entry => model.accounts_for(entry)) {
      expect_finished(upload(), model)
    } else {
      writes = Peers.writes
      run = upload()
      expect run.exit_code == 1 and run.stdout == "" and Peers.writes == writes
      expect_finished(run_command("ann --delete-missing"), model)
    }
  })
}

type FewWrites = Int where 0 <= it <= 3
type Outage = failing_writes(Fault, after: FewWrites) | flaky | busy(BusySpell, after: FewWrites)
type Rounds = List<(Change, Outage, Bool)> where it.size <= 8

test "changes can keep arriving while repairs are left unfinished" (
  walks: Walks,
  first_day: FirstDay?,
  rounds: Rounds,
) {
  set_time_limit(120s)
  with_ann(() => {
    var model = start_model(walks, first_day)
    for (change, outage, is_newest_first) in rounds {
      make_change(edit model, change)
      match outage {
        :failing_writes(fault, after) => Peers.fail_writes(fault, after)
        :flaky => set_peer("steps", :flaky(50))
        :busy(spell, after) => Peers.be_busy(spell, after)
      }

      run = upload_in_order(is_newest_first)
      expect run.exit_code is 0 | 3
      expect_honest(run, model)
      Peers.fail_writes(none)
      Peers.be_busy(none)
      set_peer("steps", :ok)
    }

    expect_next_run_to_match(model)
  })
}

test "wherever a newest-first repair stops after a move, the later day is up to date" (
  walks: Walks,
  homes: [Home; 2],
  change: Change,
) {
  set_time_limit(120s)
  with_ann(() => {
    var model = start_model(walks, none)
    make_change(edit model, :move(homes[0]))
    expect_finished(upload(), model)
    make_change(edit model, :move(homes[1]))
    make_change(edit model, change)

    // Each run is refused its second write.
    loop {
      Peers.fail_writes(:refusal, after: 1)
      run = upload_in_order(true)
      expect_later_day_to_be_done(model)
      if run.exit_code == 0 { return expect_finished(run, model) }
      expect run.exit_code == 3 and run.stdout == "" and Peers.edits.size == 1
    }
  })
}

test "whatever fails in a drawn repair, the next run finishes it with newer records" (
  walks: Walks,
  first_day: FirstDay?,
  late_walks: [Walk; 2],
  change: Change,
  is_newest_first: Bool,
) {
  set_time_limit(120s)
  with_ann(() => {
    var model = start_model(walks, first_day)
    expect_finished(upload(), model)
    make_change(edit model, change)
    make_change(edit model, :record(late_walks[0]))
    expect_honest(simulate(() => upload_in_order(is_newest_first)), model)
    if is_newest_first { expect_later_day_to_be_done(model) }

    make_change(edit model, :record(late_walks[1]))
    expect_next_run_to_match(model)
  })
}
