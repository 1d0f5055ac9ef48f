// Compares a customer's history with what the service holds, and makes the two agree.
part sync_rules

import error
import io
import ./calendar
import ./customer_folder { History }
import ./other_entries { timeline_for }
import ./progress { Progress, needs_a_fresh_look }
import ./refusals { is_under_a_long_entry }
import ./repair { Order, Plan }
import ./service { Holdings, OtherEntry, Service, Upload }
import ./spans { Instant, overlap }
import ./timeline { Piece }
import ./totals
import ./turn { Turn }

// Returns the daily totals. After a call that's in doubt, it starts again from what the service
// lists.
pub fn upload(
  remote: Service,
  known: History,
  our_turn: Turn,
  delete_missing: Bool,
  order: Order,
) -> Text {
  // It only succeeds with the totals of a try that finished, after which nothing is sent.
  claim if succeeds { last try_upload returned some(report) and result == report }
  claim never uses network except [try_upload]
  claim before try_upload(_, each_history, _, may_delete, each_order, _) {
    identical(each_history, known) and may_delete == delete_missing and each_order == order
  }

  var progress = Progress()
  loop {
    if try_upload(remote, known, our_turn, delete_missing, order, edit progress) is some(report) {
      return report
    }
  }
}

// Lists the entries and repairs them. Returns none if the repair wasn't finished, and another try
// is worthwhile.
fn try_upload(
  remote: Service,
  known: History,
  our_turn: Turn,
  delete_missing: Bool,
  order: Order,
  edit progress: Progress,
) -> Text? {
  // Each plan has a listing of its own, which shows what an earlier one did.
  claim Service.list.calls.size <= 1 and Plan.carry_out.calls.size <= 1

  // Earlier calls are waited out before the listing, and the marker is there before any write.
  claim before Service.list(_) { our_turn.calls_have_settled() }
  claim before Plan.carry_out(_, _, _, _) { our_turn.is_marked() }

  // The marker only goes when no call is in doubt.
  claim never uses files except [io.exists, io.save, io.remove]
  claim before io.remove(_, _) {
    our_turn.calls_have_settled() and Plan.carry_out never failed
  }

  // A new entry overlaps no upload that the service listed, unless that one's been deleted.
  claim before Service.add(_, piece) {
    last Service.list(_) returned holdings and every upload in holdings.uploads {
      if overlap(upload.piece.count.span, piece.count.span) { Service.delete(_, upload) returned _ }
    }
  }

  // Even a try that's cut short only sends pieces of the timeline that the service lacks.
  claim before Service.add(_, piece) {
    last Service.list(_) returned holdings
      and timeline_for(known, holdings).has(piece)
      and every upload in holdings.uploads { upload.piece != piece }
  }

  // It only deletes a listed upload, and only one that's wrong, empty or a second copy.
  claim before Service.delete(_, upload) {
    last Service.list(_) returned holdings
      and holdings.uploads.has(upload)
      and not is_needed(upload, timeline_for(known, holdings), holdings.uploads)
  }

  // Unless it was asked for, no upload is deleted whose record is gone or has fewer steps.
  claim before Service.delete(_, upload) {
    delete_missing or any record in known.records {
      record.source == upload.piece.source and record.count.steps >= upload.piece.count.steps
    }
  }

  // Nor is one that's under another app's entry of over a week.
  claim before Service.delete(_, upload) {
    delete_missing
      or (last Service.list(_) returned holdings and not is_under_a_long_entry(upload, holdings))
  }

  // With the newest first, wherever it's cut short, the days after the one in hand are up to date.
  claim before Service.add(_, piece) {
    order is :oldest_first
      or (last Service.list(_) returned holdings
        and last survey returned seen
        and is_up_to_date_after(piece.count.span.start, known, holdings, seen.plan.kept))
  }

  claim before Service.delete(_, upload) {
    order is :oldest_first
      or (last Service.list(_) returned holdings
        and last survey returned seen
        and is_up_to_date_after(
          upload.piece.count.span.last_moment(),
          known,
          holdings,
          seen.plan.kept,
        ))
  }

  // When it returns totals, the service has been brought to the timeline that they come from.
  claim if succeeds and result is some(report) {
    Service.add never failed
      and Service.delete never failed
      and last Service.list(_) returned holdings
      and lacks_none_of(timeline_for(known, holdings), holdings.uploads)
      and has_only(timeline_for(known, holdings), holdings.uploads)
      and report
        == totals.report(timeline_for(known, holdings), holdings.others, known.customer.home)
  }

  our_turn.let_calls_settle()
  found = survey(remote, known, delete_missing)
  plan = found.plan
  report = totals.report(found.wanted, found.holdings.others, known.customer.home)
  progress.note(plan.change_count())
  Log.line(plan.summary())
  if plan.change_count() == 0 { return report }

  // Once a day's changes are made, that day has its pieces and no other uploads.
  spec listed = found.holdings.uploads
  prove every upload in plan.kept {
    listed.has(upload) and every doomed in plan.stale { doomed.id != upload.id }
  }

  prove every piece in plan.missing { found.wanted.has(piece) }
  prove every piece in found.wanted {
    piece.count.steps == 0
      or plan.missing.has(piece)
      or any upload in plan.kept { upload.piece == piece }
  }

  prove every upload in listed {
    plan.stale.has(upload)
      or (found.wanted.has(upload.piece) and every twin in listed {
        twin.id == upload.id or twin.piece != upload.piece or plan.stale.has(twin)
      })
  }

  our_turn.write(() => plan.carry_out(remote, order, known.customer.home)) catch error.Error(e) {
    if not needs_a_fresh_look(e) { fail e }
    Log.line("a change wasn't confirmed: {e}")
    return none
  }

  // The plan is done, and what it didn't name is still there.
  prove every piece in plan.missing { Service.add(_, piece) returned _ }
  prove every upload: Upload {
    is_left_alone(upload) or any doomed in plan.stale { doomed.id == upload.id }
  }

  report
}

// Returns the days whose totals `upload` would change.
pub fn preview(remote: Service, known: History, our_turn: Turn, delete_missing: Bool) -> Text {
  claim never uses network except [Service.list]

  // Earlier calls are waited out before the listing, and only then does their marker go.
  claim before Service.list(_) { our_turn.calls_have_settled() }
  claim never uses files except [io.exists, io.remove]
  claim before io.remove(_, _) { our_turn.calls_have_settled() }

  // It shows the same timeline that `try_upload` would bring the service to.
  claim if succeeds {
    last Service.list(_) returned holdings
      and result == totals.changes(timeline_for(known, holdings), holdings, known.customer.home)
  }

  our_turn.let_calls_settle()
  found = survey(remote, known, delete_missing)
  Log.line(found.plan.summary())
  totals.changes(found.wanted, found.holdings, known.customer.home)
}

// What the service holds, the uploads that it should have, and how to get there.
data Survey { holdings: Holdings, wanted: List<Piece>, plan: Plan }

fn survey(remote: Service, known: History, delete_missing: Bool) -> Survey {
  // The plan deletes nothing that's needed, and leaves no piece out.
  claim if succeeds {
    last Service.list(_) returned holdings and every upload in result.plan.stale {
      holdings.uploads.has(upload)
        and not is_needed(upload, timeline_for(known, holdings), holdings.uploads)
    }
  }

  claim if succeeds {
    last Service.list(_) returned holdings and every piece in timeline_for(known, holdings) {
      piece.count.steps == 0 or result.plan.missing.has(piece) or any upload in holdings.uploads {
        upload.piece == piece and every doomed in result.plan.stale { doomed.id != upload.id }
      }
    }
  }

  // What it keeps was listed, and no delete can take it.
  claim if succeeds {
    last Service.list(_) returned holdings and every upload in result.plan.kept {
      holdings.uploads.has(upload) and every doomed in result.plan.stale { doomed.id != upload.id }
    }
  }

  // It only adds pieces of the timeline that the service lacks.
  claim if succeeds {
    last Service.list(_) returned holdings and every piece in result.plan.missing {
      timeline_for(known, holdings).has(piece)
        and every upload in holdings.uploads { upload.piece != piece }
    }
  }

  // It deletes whatever is in the way of a new entry.
  claim if succeeds {
    last Service.list(_) returned holdings and every upload in holdings.uploads {
      result.plan.stale.has(upload) or every piece in result.plan.missing {
        not overlap(upload.piece.count.span, piece.count.span)
      }
    }
  }

  holdings = remote.list()
  if not delete_missing {
    refusals.refuse_long_entries(holdings)
    refusals.refuse_missing_records(holdings.uploads, known.records)
  }

  wanted = timeline_for(known, holdings)
  plan = Plan(holdings.uploads, wanted)
  Survey { holdings, wanted, plan }
}
