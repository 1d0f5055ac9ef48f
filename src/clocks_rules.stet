// What it means for a clock to show a time, and that a walk gets its true time back.
part of clocks

// Whether the clock showed this time while the offset lasted.
spec fn ClockOffset.showed(self, shown: Moment, offsets: [ClockOffset]) -> Bool {
  @beginning() <= @true_time(shown) and every other in offsets {
    other.beginning() <= @beginning() or @true_time(shown) < other.beginning()
  }
}

// Whether the clock showed this time at the true time `at`.
spec fn DeviceClock.showed(self, shown: Moment, at: Int) -> Bool {
  any offset in @by_since {
    offset.showed(shown, @by_since) and offset.true_time(shown) == at
  }
}

// Whether it ran up to this time at the true time `at`, whatever it showed next.
spec fn DeviceClock.ran_up_to(self, shown: Moment, at: Int) -> Bool { @showed(shown - 1us, at - 1) }

// Whether the clock showed the time at that moment, or ran up to it.
spec fn DeviceClock.read(self, shown: Moment, at: Int) -> Bool {
  @showed(shown, at) or @ran_up_to(shown, at)
}

spec fn are_periods_of(periods: [Period], offsets: [ClockOffset]) -> Bool {
  (every period in periods {
    offsets.has(period.offset) and every shown: Instant {
      if covers(period.shown, shown) { period.offset.showed(shown, offsets) }
    }
  })
    and every offset in offsets {
      every shown: Instant {
        if shown < last_instant and offset.showed(shown, offsets) {
          any period in periods { period.offset == offset and covers(period.shown, shown) }
        }
      }
    }
}

spec fn are_latest_first(periods: [Period]) -> Bool {
  every j in 0..periods.size {
    every i in 0..j {
      periods[j].offset.true_time(periods[j].shown.end)
        <= periods[i].offset.true_time(periods[i].shown.start)
    }
  }
}

// A walk whose start and end the clock showed just once is read, and gets its true time.
pub proof fn a_walk_gets_its_true_time(
  clock: DeviceClock,
  walk: Span,
  start: Instant,
  end: Instant,
) {
  require start < last_instant, earliest < end < last_instant
  require every at: i128 { clock.showed(start, at) == (at == walk.start.micros()) }
  require every at: i128 { clock.read(end, at) == (at == walk.end.micros()) }
  claim clock.has_in_order(start, end) and clock.true_span(start, end) == walk

  prove clock.showed(start, walk.start.micros()) and clock.read(end, walk.end.micros())
  prove clock.ran_up_to(end, walk.end.micros()) or any offset in clock.by_since {
    offset.since == end and offset.beginning() == walk.end.micros()
  }
}
