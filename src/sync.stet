// Compares a customer's history with what the service holds, and makes the two agree.
import ./history { History }
import ./repair { Plan }
import ./service { Service }
import ./spans { overlap }
import ./timeline
import ./totals
import ./turn { Turn }

// `totals` is the report of what the service holds once the plan has been carried out.
pub data Outcome { plan: Plan, totals: Text }

fn survey(remote: Service, known: History) -> Outcome {
  holdings = remote.list()
  home = known.customer.home
  wanted = timeline.build(known.records, holdings.others.filter_map(entry => entry.span()), home)
  Outcome {
    plan: Plan(holdings.uploads, wanted),
    totals: totals.report(wanted, holdings.others, home),
  }
}

pub fn upload(remote: Service, known: History, our_turn: Turn) -> Outcome {
  // A new entry overlaps no upload that the service listed, unless that one's been deleted.
  claim before Service.add(_, piece) {
    last Service.list(_) returned holdings and every upload in holdings.uploads {
      if overlap(upload.piece.count.span, piece.count.span) { Service.delete(_, upload) returned _ }
    }
  }

  our_turn.settle()
  outcome = survey(remote, known)
  if outcome.plan.change_count() > 0 { our_turn.write(() => outcome.plan.carry_out(remote)) }
  outcome
}
