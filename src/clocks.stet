// Works out when a record was really made, from the times that its device's clock showed.
part clocks_rules

import ./spans { Instant, Span, covers, earliest, latest }
import ./sweep { Stretch }

// From `since` on, by the device's own clock, that clock was this far ahead. With no `since`, the
// offset holds from the beginning.
pub data ClockOffset { since: Moment? = none, seconds_ahead: Int }

// A Moment can't hold all that an offset can give, so true times are microseconds since 1970.
fn ClockOffset.ahead(self) -> i128 { i128(@seconds_ahead) * 1_000_000 }

fn ClockOffset.true_time(self, shown: Moment) -> i128 { shown.micros() - @ahead() }

// The true time from which it lasts, until the next one begins.
fn ClockOffset.beginning(self) -> i128 {
  @since.map(since => @true_time(since)) else i128.min_value()
}

// The last moment of 9998, which no span includes.
const last_instant = latest - 1us

// The times that the clock showed while an offset lasted.
data Period { offset: ClockOffset, shown: Span }

pub type DeviceClock {
  by_since: List<ClockOffset>,

  // The latest is first, so each stretch of shown time is won by the period that showed it last.
  periods: List<Period>,
  last_shown: List<Stretch>,
}
  claim every j in 0..@by_since.size {
    every i in 0..j { @by_since[i].since_key() < @by_since[j].since_key() }
  }

  claim every a in @by_since {
    every b in @by_since { a == b or a.beginning() != b.beginning() }
  }

  claim are_periods_of(@periods, @by_since) and are_latest_first(@periods)
  claim sweep.are_in_order(@last_shown)
  claim every stretch in @last_shown {
    sweep.is_rightly_won(stretch, @periods.map(period => period.shown))
  }

  claim every period in @periods {
    every shown: Moment {
      if covers(period.shown, shown) { sweep.is_given_out(shown, @last_shown) }
    }
  }

// The offsets may be in any order. Returns none if two begin together or have the same `since`.
pub fn DeviceClock.of(listed: [ClockOffset]) -> DeviceClock? {
  // It has the listed offsets. If they all have a `since`, it was right until the first began.
  claim if result is some(clock) {
    (every offset in listed { clock.by_since.has(offset) }) and every offset in clock.by_since {
      listed.has(offset)
        or (offset == ClockOffset { seconds_ahead: 0 }
          and every other in listed { other.since is not none })
    }
  }

  var offsets = copy listed
  if offsets.all(offset => offset.since is not none) {
    offsets.push(ClockOffset { seconds_ahead: 0 })
  }

  by_since = offsets.sorted_by(offset => offset.since_key())
  by_beginning = by_since.sorted_by(offset => offset.beginning())
  for i in 1..offsets.size {
    if by_since[i - 1].since == by_since[i].since { return none }
    if by_beginning[i - 1].beginning() == by_beginning[i].beginning() { return none }
  }

  periods = latest_periods_first(by_beginning)

  // What the clock showed doesn't depend on the order of the list.
  prove every offset in by_since { by_beginning.has(offset) }
  prove every offset in by_beginning { by_since.has(offset) }
  prove every offset in by_since {
    every shown: Moment {
      offset.showed(shown, by_since) == offset.showed(shown, by_beginning)
    }
  }

  DeviceClock {
    by_since,
    periods,
    last_shown: sweep.winning_stretches(periods.map(period => period.shown)),
  }
}

fn ClockOffset.since_key(self) -> Int { @since?.micros() else Int.min_value() }

fn latest_periods_first(offsets: [ClockOffset]) -> List<Period> {
  proved require every j in 0..offsets.size {
    every i in 0..j { offsets[i].beginning() < offsets[j].beginning() }
  }

  claim are_periods_of(result, offsets) and are_latest_first(result)

  var periods = List<Period>()
  for i, offset in reverse offsets {
    invariant every period in periods {
      i < offsets.size and offsets[i].beginning() <= period.offset.true_time(period.shown.start)
    }

    // Only the times that a record can have are kept.
    start = max(offset.since else earliest, earliest)
    end = offsets.get(i + 1).map(next => nearest_instant(next.beginning() + offset.ahead()))
      else last_instant
    if start < end { periods.push(Period { offset, shown: Span { start, end } }) }
  }

  periods
}

fn nearest_instant(micros: i128) -> Instant {
  Moment.epoch() + 1us * Int(min(max(micros, earliest.micros()), last_instant.micros()))
}

fn instant_at(micros: i128) -> Instant? {
  Instant.of(try Moment.checked_from_micros(try Int.of(micros)))
}

fn DeviceClock.last_showing(self, shown: Instant) -> i128? {
  claim if result is some(last) { @showed(shown, last) }
  claim every at: i128 {
    if shown < last_instant and @showed(shown, at) { result is some(last) and at <= last }
  }

  stretch = try sweep.stretch_at(@last_shown, shown)
  @periods[stretch.winner].offset.true_time(shown)
}

// The first moment after the true time `start` when the clock ran up to `shown`.
fn DeviceClock.first_run_up(self, shown: Instant, start: i128) -> i128? {
  claim if result is some(first) { start < first and @ran_up_to(shown, first) }
  claim every at: i128 {
    if earliest < shown and start < at and @ran_up_to(shown, at) {
      result is some(first) and first <= at
    }
  }

  before = try Instant.of(shown - 1us)

  // These two lines are for speed. They keep the search to the periods that the record ran in.
  if (try @last_showing(before)) < start { return none }
  not_over = @periods.partition_point(period => period.offset.true_time(period.shown.end) > start)

  period = try @periods[..not_over].last_where(period => {
    period.shown.start <= before < period.shown.end and period.offset.true_time(before) >= start
  })

  period.offset.true_time(shown)
}

// For a time that the clock didn't show, the latest `since` that it has reached is all there is to
// go by.
fn DeviceClock.guess(self, shown: Instant) -> i128 {
  claim every offset in @by_since {
    if offset.since == shown { result == offset.beginning() }
  }

  reached = @by_since.partition_point(offset => offset.since_key() <= shown.micros())
  @by_since[reached - 1].true_time(shown)
}

// Whether a record can have these times. Its end can only look no later than its start if the clock
// was put back while it ran.
pub fn DeviceClock.has_in_order(self, shown_start: Instant, shown_end: Instant) -> Bool {
  if shown_start < shown_end { return true }
  start = @last_showing(shown_start) else return false
  @first_run_up(shown_end, start) is not none or (@last_showing(shown_end) else start) > start
}

// The true time of a record with these times, or none if that isn't in the years 1 to 9998.
pub fn DeviceClock.true_span(self, shown_start: Instant, shown_end: Instant) -> Span? {
  require @has_in_order(shown_start, shown_end)

  // It starts at the last moment when the clock showed its start.
  claim every at: i128 {
    if result is some(span) and shown_start < last_instant and @showed(shown_start, at) {
      @showed(shown_start, span.start.micros()) and at <= span.start.micros()
    }
  }

  // It ends at the first moment after that when the clock ran up to its end.
  claim every at: i128 {
    if result is some(span)
        and earliest < shown_end
        and @ran_up_to(shown_end, at)
        and span.start.micros() < at {
      @ran_up_to(shown_end, span.end.micros()) and span.end.micros() <= at
    }
  }

  // It keeps its length unless the offset changed while it ran.
  claim every offset in @by_since {
    if result is some(span)
        and shown_start < shown_end
        and offset.true_time(shown_start) == span.start.micros()
        and offset.showed(shown_start, @by_since)
        and offset.showed(shown_end - 1us, @by_since) {
      span.length() == shown_end - shown_start
    }
  }

  start = @last_showing(shown_start) else @guess(shown_start)
  var end = @first_run_up(shown_end, start) else @guess(shown_end)
  prove every offset in @by_since {
    if offset.showed(shown_end - 1us, @by_since) {
      @ran_up_to(shown_end, offset.true_time(shown_end))
    }
  }

  if end <= start { end = start + (shown_end - shown_start).micros() }
  Span { start: try instant_at(start), end: try instant_at(end) }
}
