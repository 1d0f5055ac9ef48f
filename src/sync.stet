// Compares a customer's history with what the service holds, and makes the two agree.
import error
import ./history { History }
import ./repair { Plan }
import ./service { Service, Upload }
import ./spans { overlap }
import ./timeline { Record, Source }
import ./totals
import ./turn { Turn }

// `report` has the totals of what the service holds once the plan has been carried out.
data Survey { plan: Plan, report: Text }

pub data MissingRecord { source: Source }

MissingRecord is Shown {
  fn text(self) -> LogLine {
    "the {@source.device} record that starts at {@source.start} was uploaded, but isn't in records/"
  }
}

// A file that was moved or lost would otherwise erase that part of the customer's history.
fn require_sources(uploads: [Upload], records: [Record]) {
  claim succeeds == every upload in uploads {
    any record in records { record.source == upload.piece.source }
  }

  sources = Set.of(records.map(record => record.source))
  for upload in uploads {
    if not sources.has(upload.piece.source) { fail MissingRecord { source: upload.piece.source } }
  }
}

fn survey(remote: Service, known: History, delete_missing: Bool) -> Survey {
  holdings = remote.list()
  if not delete_missing { require_sources(holdings.uploads, known.records) }

  home = known.customer.home
  wanted = timeline.build(known.records, holdings.others.filter_map(entry => entry.span()), home)
  Survey {
    plan: Plan(holdings.uploads, wanted),
    report: totals.report(wanted, holdings.others, home),
  }
}

// Returns the daily totals. After a call that's in doubt, it starts again from what the service
// lists.
pub fn upload(remote: Service, known: History, our_turn: Turn, delete_missing: Bool) -> Text {
  // A new entry overlaps no upload that the service listed, unless that one's been deleted.
  claim before Service.add(_, piece) {
    last Service.list(_) returned holdings and every upload in holdings.uploads {
      if overlap(upload.piece.count.span, piece.count.span) { Service.delete(_, upload) returned _ }
    }
  }

  var progress = Progress {}
  loop {
    our_turn.settle()
    Survey { plan, report } = survey(remote, known, delete_missing)
    progress.note(plan.change_count())
    Log.line("keeping {plan.kept.size}, deleting {plan.stale.size}, adding {plan.missing.size}")
    if plan.change_count() == 0 { return report }

    our_turn.write(() => plan.carry_out(remote)) catch error.Error(e) {
      if not needs_a_fresh_look(e) or progress.has_stalled() { fail e }
      Log.line("a change wasn't confirmed: {e}")
      continue
    }

    return report
  }
}

// A call may have worked after all, or an entry that was to be deleted may be gone already.
fn needs_a_fresh_look(failure: error.Error) -> Bool {
  not failure.had_no_effect() or failure.cause is :missing
}

// A long upload can survive any number of failures, as long as it keeps getting further.
type Progress { fewest_changes: Int = Int.max_value(), tries: Int = 0 }

const max_tries = 3

fn Progress.note(edit self, changes: Int) {
  if changes < @fewest_changes { self = Progress { fewest_changes: changes } }
  @tries += 1
}

fn Progress.has_stalled(self) -> Bool { @tries >= max_tries }
