// Brings the service's entries in line with the timeline, in an order that's safe to stop at.
import zone { Zone }
import ./calendar
import ./service { Service, Upload, have_distinct_ids }
import ./spans { Instant, overlap }
import ./timeline { Piece, are_in_order }

pub type Plan {
  pub readonly kept: List<Upload>,
  pub readonly stale: List<Upload>,
  pub readonly missing: List<Piece>,
}
  claim are_in_order(@missing)
  claim every upload in @kept {
    every piece in @missing { not overlap(upload.piece.count.span, piece.count.span) }
  }

// A piece with no steps isn't worth an entry.
pub fn Plan.new(uploads: [Upload], wanted: [Piece]) -> Plan {
  proved require are_in_order(wanted)

  // Every upload is either kept or deleted.
  claim is_permutation(result.kept + result.stale, uploads)

  // A delete goes by id, so it can't take a kept upload with it.
  claim if have_distinct_ids(uploads) {
    every upload in result.kept {
      every doomed in result.stale { doomed.id != upload.id }
    }
  }

  // No two uploads that are kept overlap, even if two that were listed did.
  claim every j in 0..result.kept.size {
    every i in 0..j {
      not overlap(result.kept[i].piece.count.span, result.kept[j].piece.count.span)
    }
  }

  // Afterward, the service has the timeline's pieces and no others.
  claim every upload in result.kept { uploads.has(upload) and wanted.has(upload.piece) }
  claim every piece in result.missing { wanted.has(piece) and piece.count.steps > 0 }
  claim every piece in wanted {
    piece.count.steps == 0
      or result.missing.has(piece)
      or any upload in result.kept { upload.piece == piece }
  }

  // What's there isn't sent again, and what's right is only deleted if it's a second copy.
  claim every piece in result.missing {
    every upload in uploads { upload.piece != piece }
  }

  claim every upload in result.stale {
    upload.piece.count.steps == 0
      or not wanted.has(upload.piece)
      or any twin in result.kept { twin.piece == upload.piece }
  }

  var unmatched = Set.of(wanted), kept = List<Upload>(), stale = List<Upload>()
  for done, upload in uploads {
    invariant is_permutation(kept + stale, uploads[..done])
    invariant every j in 0..kept.size {
      every i in 0..j { kept[i].piece != kept[j].piece }
    }

    invariant every seen in kept + stale { uploads[..done].has(seen) }
    invariant if have_distinct_ids(uploads) {
      every each_kept in kept {
        every doomed in stale { doomed.id != each_kept.id }
      }
    }

    invariant every piece in unmatched { wanted.has(piece) }
    invariant every piece in wanted {
      unmatched.has(piece) or any twin in kept { twin.piece == piece }
    }

    invariant every each_kept in kept {
      uploads.has(each_kept) and wanted.has(each_kept.piece) and not unmatched.has(each_kept.piece)
    }

    invariant every seen in uploads[..done] { kept.has(seen) or stale.has(seen) }
    invariant every seen in uploads[..done] {
      seen.piece.count.steps == 0 or not unmatched.has(seen.piece)
    }

    invariant every seen in stale { seen.piece.count.steps == 0 or not unmatched.has(seen.piece) }

    if upload.piece.count.steps > 0 and unmatched.swap_remove(upload.piece) {
      kept.push(upload)
    } else {
      stale.push(upload)
    }
  }

  Plan {
    kept,
    stale,
    missing: wanted.filter(piece => piece.count.steps > 0 and unmatched.has(piece)),
  }
}

pub fn Plan.change_count(self) -> Int { @stale.size + @missing.size }

pub fn Plan.summary(self) -> LogLine {
  "keeping {@kept.size}, deleting {@stale.size}, adding {@missing.size}"
}

// Which of the customer's days a run begins with. Within a day, it always works forward in time.
pub type Order = oldest_first | newest_first

type Change = delete(Upload) | add(Piece)

// Orders changes forward in time. A delete sorts by its entry's start and an add by its end, and an
// add wins a tie. So each stale entry goes just before the first add that it could overlap, and a
// repair that's cut short leaves only a small hole.
fn Change.sort_key(self) -> (Instant, Bool) {
  match self {
    :add(piece) => (piece.count.span.end, false)
    :delete(upload) => (upload.piece.count.span.start, true)
  }
}

// Says which day the change belongs to. A piece lies within one day, so any of its moments will do.
// An upload can cross midnight after a change of time zone. It goes with its last day, since that's
// where a run that takes the newest first finds it in the way.
fn Change.moment_in_its_day(self) -> Instant {
  match self {
    :add(piece) => piece.count.span.start
    :delete(upload) => upload.piece.count.span.last_moment()
  }
}

spec fn are_overlapping_adds(a: Change, b: Change) -> Bool {
  a is :add(first) and b is :add(second) and overlap(first.count.span, second.count.span)
}

spec fn clears_the_way_for(a: Change, b: Change) -> Bool {
  a is :delete(upload) and b is :add(piece) and overlap(upload.piece.count.span, piece.count.span)
}

// The changes in the order that they're made.
fn Plan.changes(self, order: Order, home: Zone) -> List<Change> {
  // They're the plan's changes and no others.
  claim every upload in @stale { result.has(:delete(upload)) }
  claim every piece in @missing { result.has(:add(piece)) }
  claim every change in result {
    match change {
      :delete(upload) => @stale.has(upload)
      :add(piece) => @missing.has(piece)
    }
  }

  claim every j in 0..result.size {
    every i in 0..j { not are_overlapping_adds(result[i], result[j]) }
  }

  claim every j in 0..result.size {
    every i in 0..j { not clears_the_way_for(result[j], result[i]) }
  }

  claim every j in 0..result.size {
    every i in 0..j {
      match order {
        :oldest_first => result[i].sort_key() <= result[j].sort_key()
        :newest_first => if calendar.day_at(result[i].moment_in_its_day(), home) returns day {
          result[j].moment_in_its_day() < day.end
        }
      }
    }
  }

  unsorted = @stale.map(upload => Change.delete(upload)) + @missing.map(piece => Change.add(piece))

  // A delete has to come before each add that it overlaps, so a later moment must never sort into
  // an earlier day. That isn't proved of `day_at`, which depends on a time zone's rules. So instead
  // of sorting by day, this counts the midnights that have passed, which can only grow with time.
  // Oldest first needs none, since `sort_key` alone gives that order.
  midnights: List<Moment> = match order {
    :oldest_first => []
    :newest_first =>
      unsorted.map(change => calendar.day_at(change.moment_in_its_day(), home).end).sorted()
  }

  prove midnights.is_sorted()
  prove every a in unsorted {
    every b in unsorted {
      if clears_the_way_for(a, b) {
        day_number(midnights, a.moment_in_its_day()) >= day_number(midnights, b.moment_in_its_day())
          and a.sort_key() < b.sort_key()
      }
    }
  }

  unsorted.sorted_by(
    change => (-day_number(midnights, change.moment_in_its_day()), change.sort_key())
  )
}

// How many of the midnights have passed by this moment.
fn day_number(midnights: [Moment], moment: Moment) -> Int {
  claim 0 <= result <= midnights.size
  claim result == 0 or midnights[result - 1] <= moment
  claim if midnights.is_sorted() {
    every i in 0..midnights.size { (i < result) == (midnights[i] <= moment) }
  }

  midnights.partition_point(midnight => midnight <= moment)
}

// Whether each change that has been confirmed is in the plan.
spec fn Plan.is_followed(self) -> Bool {
  (every Service.add(_, piece) returned _ { @missing.has(piece) })
    and every Service.delete(_, upload) returned _ { @stale.has(upload) }
}

// Whether each change to a later day than the moment's has been confirmed, and none that isn't in
// the plan.
spec fn Plan.is_done_after(self, moment: Instant, home: Zone) -> Bool {
  @is_followed()
    and if calendar.day_at(moment, home) returns day {
      (every piece in @missing {
        piece.count.span.start < day.end or Service.add(_, piece) returned _
      })
        and every upload in @stale {
          upload.piece.count.span.end <= day.end or Service.delete(_, upload) returned _
        }
    }
}

// It stops at the first call that isn't confirmed.
pub fn Plan.carry_out(self, remote: Service, order: Order, home: Zone) {
  // Whatever overlaps a new entry is gone before that entry is sent.
  claim before Service.add(_, piece) {
    every upload in @stale {
      if overlap(upload.piece.count.span, piece.count.span) { Service.delete(_, upload) returned _ }
    }
  }

  claim before Service.add(_, piece) {
    Service.add never failed
      and every Service.add(_, earlier) returned _ {
        not overlap(earlier.count.span, piece.count.span)
      }
  }

  // With the newest first, no day is begun until all the later ones are finished.
  claim before Service.add(_, piece) {
    order is :oldest_first or @is_done_after(piece.count.span.start, home)
  }

  claim before Service.delete(_, upload) {
    order is :oldest_first or @is_done_after(upload.piece.count.span.last_moment(), home)
  }

  // It makes the plan's changes and no others.
  claim @is_followed()
  claim before Service.add(_, piece) { @missing.has(piece) }
  claim before Service.delete(_, upload) { @stale.has(upload) }
  claim if succeeds {
    every piece in @missing { Service.add(_, piece) returned _ }
  }

  claim if succeeds {
    every upload in @stale { Service.delete(_, upload) returned _ }
  }

  // It doesn't hide a call that's in doubt, or touch the marker that says there may be one.
  claim if succeeds { Service.add never failed and Service.delete never failed }
  claim never uses files

  changes = @changes(order, home)
  for done, change in changes {
    invariant every i in 0..done {
      match changes[i] {
        :delete(upload) => Service.delete(_, upload) returned _
        :add(piece) => Service.add(_, piece) returned _
      }
    }

    invariant every Service.add(_, piece) returned _ { changes[..done].has(:add(piece)) }

    match change {
      :delete(upload) => remote.delete(upload)
      :add(piece) => remote.add(piece)
    }
  }
}
