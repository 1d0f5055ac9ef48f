// The customer's days, which begin at midnight in their own time zone.
import time
import zone { Zone }
import ./spans { Instant, Span, tile }

pub data Day { date: time.Date, end: Moment }

pub fn day_at(moment: Instant, home: Zone) -> Day {
  claim moment < result.end

  // Some zones have set their clocks back across midnight. The new day isn't taken back then.
  var date = home.to_local(moment).date
  loop {
    next = date.plus_days(1) else panic("an Instant is well before the end of 9999")
    end = home.start_of_day(next)
    if moment < end { return Day { date, end } }
    date = next
  }
}

pub spec fn is_within_a_day(span: Span, home: Zone) -> Bool {
  span.end <= day_at(span.start, home).end
}

pub fn cut_at_midnights(span: Span, home: Zone) -> List<Span> {
  claim tile(result, span)
  claim every segment in result { is_within_a_day(segment, home) }
  claim every j in 0..result.size {
    every i in 0..j { result[i].end <= result[j].start }
  }

  var segments = List<Span>(), start = span.start
  while start < span.end {
    invariant if start > span.start { tile(segments, Span { start: span.start, end: start }) }

    end = min(day_at(start, home).end, span.end)
    segments.push(Span { start, end })
    start = end
  }

  segments
}
