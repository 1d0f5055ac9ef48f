// Compares a customer's history with what the service holds, and makes the two agree.
import error
import ./history { History }
import ./repair { Plan }
import ./service { Service }
import ./spans { overlap }
import ./timeline
import ./totals
import ./turn { Turn }

// `report` has the totals of what the service holds once the plan has been carried out.
data Survey { plan: Plan, report: Text }

fn survey(remote: Service, known: History) -> Survey {
  holdings = remote.list()
  home = known.customer.home
  wanted = timeline.build(known.records, holdings.others.filter_map(entry => entry.span()), home)
  Survey {
    plan: Plan(holdings.uploads, wanted),
    report: totals.report(wanted, holdings.others, home),
  }
}

// Returns the daily totals. After a call that's in doubt, it starts again from what the service
// lists.
pub fn upload(remote: Service, known: History, our_turn: Turn) -> Text {
  // A new entry overlaps no upload that the service listed, unless that one's been deleted.
  claim before Service.add(_, piece) {
    last Service.list(_) returned holdings and every upload in holdings.uploads {
      if overlap(upload.piece.count.span, piece.count.span) { Service.delete(_, upload) returned _ }
    }
  }

  var progress = Progress {}
  loop {
    our_turn.settle()
    Survey { plan, report } = survey(remote, known)
    progress.note(plan.change_count())
    Log.line("keeping {plan.kept.size}, deleting {plan.stale.size}, adding {plan.missing.size}")
    if plan.change_count() == 0 { return report }

    our_turn.write(() => plan.carry_out(remote)) catch error.Error(e) {
      if not needs_a_fresh_look(e) or progress.has_stalled() { fail e }
      Log.line("a change wasn't confirmed: {e}")
      continue
    }

    return report
  }
}

// A call may have worked after all, or an entry that was to be deleted may be gone already.
fn needs_a_fresh_look(failure: error.Error) -> Bool {
  not failure.had_no_effect() or failure.cause is :missing
}

// A long upload can survive any number of failures, as long as it keeps getting further.
type Progress { fewest_changes: Int = Int.max_value(), tries: Int = 0 }

const max_tries = 3

fn Progress.note(edit self, changes: Int) {
  if changes < @fewest_changes { self = Progress { fewest_changes: changes } }
  @tries += 1
}

fn Progress.has_stalled(self) -> Bool { @tries >= max_tries }
