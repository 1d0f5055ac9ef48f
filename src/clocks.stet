// Works out when a record was really made, from the times that its device's clock showed.
import ./spans { Instant, Span, earliest, latest }
import ./sweep { Stretch }

// From `since` on, by the device's own clock, that clock was this far ahead. With no `since`, the
// offset holds from the beginning.
pub data ClockOffset { since: Moment? = none, seconds_ahead: Int }

// A Moment can't hold all that an offset can give, so true times are microseconds since 1970.
fn ClockOffset.ahead(self) -> i128 { i128(@seconds_ahead) * 1_000_000 }

fn ClockOffset.true_time(self, shown: Moment) -> i128 { shown.micros() - @ahead() }

// The true time from which it lasts, until the next one begins.
fn ClockOffset.beginning(self) -> i128 {
  @since.map(since => @true_time(since)) else i128.min_value()
}

// The times that the clock showed while an offset lasted.
data Period { offset: ClockOffset, shown: Span }

pub type DeviceClock {
  by_since: List<ClockOffset>,

  // The latest is first, so each stretch of shown time is won by the period that showed it last.
  periods: List<Period>,
  last_shown: List<Stretch>,
}
  claim sweep.are_in_order(@last_shown)

// The offsets may be in any order. Returns none if two begin together or have the same `since`.
pub fn DeviceClock.of(listed: [ClockOffset]) -> DeviceClock? {
  var offsets = copy listed
  if offsets.all(offset => offset.since is not none) {
    offsets.push(ClockOffset { seconds_ahead: 0 })
  }

  if Set.of(offsets.map(offset => offset.since)).size < offsets.size { return none }
  if Set.of(offsets.map(offset => offset.beginning())).size < offsets.size { return none }

  periods = latest_periods_first(offsets)
  DeviceClock {
    by_since: offsets.sorted_by(offset => offset.since?.micros() else Int.min_value()),
    periods,
    last_shown: sweep.winning_stretches(periods.map(period => period.shown)),
  }
}

fn latest_periods_first(offsets: [ClockOffset]) -> List<Period> {
  var periods = List<Period>(), next: ClockOffset? = none
  for offset in reverse offsets.sorted_by(offset => offset.beginning()) {
    // Only the times that a row can have are kept.
    start = max(offset.since else earliest, earliest)
    end = nearest_instant(
      next.map(later => later.beginning() + offset.ahead()) else i128.max_value()
    )
    if start < end { periods.push(Period { offset, shown: Span { start, end } }) }
    next = offset
  }

  periods
}

fn nearest_instant(micros: i128) -> Instant {
  Moment.epoch() + 1us * Int(min(max(micros, earliest.micros()), latest.micros() - 1))
}

fn instant_at(micros: i128) -> Instant? {
  Instant.of(try Moment.checked_from_micros(try Int.of(micros)))
}

fn DeviceClock.last_showing(self, shown: Instant) -> i128? {
  stretch = try sweep.stretch_at(@last_shown, shown)
  @periods[stretch.winner].offset.true_time(shown)
}

// The first moment after the true time `start` when the clock ran up to `shown`. That's just after
// it showed the microsecond before, whatever it showed next.
fn DeviceClock.first_run_up(self, shown: Instant, start: i128) -> i128? {
  before = try Instant.of(shown - 1us)

  // With these two, the search only goes through the periods that the record ran in.
  if (try @last_showing(before)) < start { return none }
  not_over = @periods.partition_point(period => period.offset.true_time(period.shown.end) > start)

  period = try @periods[..not_over].last_where(period => {
    period.shown.start <= before < period.shown.end and period.offset.true_time(before) >= start
  })

  period.offset.true_time(shown)
}

// For a time that the clock didn't show, the latest `since` that it has reached is all there is to
// go by.
fn DeviceClock.guess(self, shown: Instant) -> i128 {
  reached = @by_since.partition_point(offset => (offset.since else shown) <= shown)
  @by_since[reached - 1].true_time(shown)
}

// Whether a record can have these times. Its end can only look no later than its start if the clock
// was put back while it ran.
pub fn DeviceClock.has_in_order(self, shown_start: Instant, shown_end: Instant) -> Bool {
  if shown_start < shown_end { return true }
  start = @last_showing(shown_start) else return false
  @first_run_up(shown_end, start) is not none or (@last_showing(shown_end) else start) > start
}

// The true time of a record with these times, or none if that isn't in the years 1 to 9998.
pub fn DeviceClock.true_span(self, shown_start: Instant, shown_end: Instant) -> Span? {
  require @has_in_order(shown_start, shown_end)

  start = @last_showing(shown_start) else @guess(shown_start)
  var end = @first_run_up(shown_end, start) else @guess(shown_end)
  if end <= start { end = start + (shown_end - shown_start).micros() }
  Span { start: try instant_at(start), end: try instant_at(end) }
}
