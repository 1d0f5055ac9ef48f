// Decides which of many overlapping spans gets each stretch of time.
import ./spans { Instant, Span, covers, earliest, overlap }

// `winner` is a position in the list of candidates.
pub data Stretch { span: Span, winner: Size }

// Whether the winner spans the whole stretch, and no better candidate has any moment of it.
pub spec fn is_rightly_won(stretch: Stretch, candidates: [Span]) -> Bool {
  stretch.winner < candidates.size
    and candidates[stretch.winner].contains(stretch.span)
    and every rival in 0..stretch.winner { not overlap(candidates[rival], stretch.span) }
}

pub spec fn are_in_order(stretches: [Stretch]) -> Bool {
  every j in 0..stretches.size {
    every i in 0..j { stretches[i].span.end <= stretches[j].span.start }
  }
}

pub spec fn is_given_out(moment: Moment, stretches: [Stretch]) -> Bool {
  any stretch in stretches { covers(stretch.span, moment) }
}

// Gives each moment to the first of the candidates that covers it.
pub fn winning_stretches(candidates: [Span]) -> List<Stretch> {
  claim are_in_order(result)
  claim every stretch in result { is_rightly_won(stretch, candidates) }
  claim every candidate in candidates {
    every moment: Moment {
      if covers(candidate, moment) { is_given_out(moment, result) }
    }
  }

  by_start = order_by_start(candidates)
  var stretches = List<Stretch>(), now: Instant = earliest

  // The first `begun` of `by_start` have entered the heap. One that has ended stays there until it
  // reaches the top.
  var begun = 0, running = Heap<Size>()
  loop {
    invariant is_heap(running.items(), is_better)
    invariant every i in running.items() { i < candidates.size and candidates[i].start <= now }
    invariant every k in 0..begun {
      candidates[by_start[k]].end <= now or running.items().has(by_start[k])
    }

    invariant every stretch in stretches { stretch.span.end <= now }
    invariant every stretch in stretches { is_rightly_won(stretch, candidates) }
    invariant every candidate in candidates {
      every moment: Moment {
        if covers(candidate, moment) and moment < now { is_given_out(moment, stretches) }
      }
    }

    next_start = by_start.get(begun).map(i => candidates[i].start)
    if next_start is some(start) and start <= now {
      running.push(by_start[begun], is_better)
      begun += 1
    } else if running.peek() is some(best) {
      if candidates[best].end <= now {
        running.pop(is_better)
      } else {
        end = min(candidates[best].end, next_start else candidates[best].end)

        // The top of the heap is the best that's running, so a better one is over or yet to begin.
        proof heap_root_is_minimum(running.items(), is_better)
        prove every rival in 0..best {
          candidates[rival].end <= now or end <= candidates[rival].start
        }

        append(edit stretches, Stretch { span: Span { start: now, end }, winner: best })
        now = end
      }
    } else {
      now = next_start else return stretches
    }
  }
}

pub fn any_overlaps(stretches: [Stretch], span: Span) -> Bool {
  proved require are_in_order(stretches)
  claim result == any stretch in stretches { overlap(stretch.span, span) }

  ended = stretches.partition_point(stretch => stretch.span.end <= span.start)
  stretches.get(ended) is some(next) and next.span.start < span.end
}

pub fn stretch_at(stretches: [Stretch], moment: Moment) -> Stretch? {
  proved require are_in_order(stretches)
  claim (result is not none) == is_given_out(moment, stretches)
  claim if result is some(stretch) { stretches.has(stretch) and covers(stretch.span, moment) }

  next = try stretches.get(stretches.partition_point(stretch => stretch.span.end <= moment))
  if next.span.start <= moment { next } else { none }
}

fn order_by_start(candidates: [Span]) -> List<Size> {
  claim every i in result { i < candidates.size }
  claim every i in 0..candidates.size {
    any position in result { position == i }
  }

  claim every k in 0..result.size {
    every j in 0..k { candidates[result[j]].start <= candidates[result[k]].start }
  }

  List.filled_by(candidates.size, i => Size(i)).sorted_by(i => candidates[i].start)
}

fn is_better(a: Size, b: Size) -> Bool { a < b }

// A stretch that continues the last one is joined to it, so a losing candidate never causes a cut.
fn append(edit stretches: List<Stretch>, next: Stretch) {
  claim every moment: Moment {
    if is_given_out(moment, old stretches) or covers(next.span, moment) {
      is_given_out(moment, stretches)
    }
  }

  if stretches.last() is some(last)
      and last.winner == next.winner
      and last.span.end == next.span.start {
    stretches[stretches.size - 1].span = Span { start: last.span.start, end: next.span.end }
  } else {
    stretches.push(next)
  }
}
