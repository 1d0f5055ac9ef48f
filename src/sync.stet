// Compares a customer's history with what the service holds, and makes the two agree.
import ./history { History }
import ./repair { Plan }
import ./service { Service }
import ./timeline
import ./totals

// `totals` is the report of what the service holds once the plan has been carried out.
pub data Outcome { plan: Plan, totals: Text }

fn survey(remote: Service, known: History) -> Outcome {
  holdings = remote.list()
  home = known.customer.home
  wanted = timeline.build(known.records, holdings.others.filter_map(entry => entry.span()), home)
  Outcome {
    plan: Plan(holdings.uploads, wanted),
    totals: totals.report(wanted, holdings.others, home),
  }
}

pub fn upload(remote: Service, known: History) -> Outcome {
  outcome = survey(remote, known)
  outcome.plan.carry_out(remote)
  outcome
}
