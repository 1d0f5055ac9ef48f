// Stretches of time, and how a step count is divided when its stretch is cut.

// 0001-01-01 and 9999-01-01. In between, every time zone can name the day and the one after it.
pub const earliest = Moment.from_seconds(-62_135_596_800)
pub const latest = Moment.from_seconds(253_370_764_800)

pub type Instant = Moment where earliest <= it < latest, "must be in the years 1 to 9998"
pub type Steps = Int where 0 <= it

// A span includes its start but not its end, so two that only touch share no moment.
pub data Span { start: Instant, end: Instant } where start < end

pub fn Span.length(self) -> Duration { @end - @start }

pub fn Span.last_moment(self) -> Instant { @end - 1us }

pub fn Span.contains(self, inner: Span) -> Bool { @start <= inner.start and inner.end <= @end }

pub spec fn covers(span: Span, moment: Moment) -> Bool { span.start <= moment < span.end }

pub spec fn overlap(a: Span, b: Span) -> Bool { a.start < b.end and b.start < a.end }

// `overlap` means what the rules mean by it.
pub proof fn overlap_is_sharing_a_moment(a: Span, b: Span) {
  claim overlap(a, b) == any moment: Moment { covers(a, moment) and covers(b, moment) }
}

// The steps that were counted over a span. They're taken to be spread evenly.
pub data Count { span: Span, steps: Steps }

// The whole steps that had been taken by this moment.
fn Count.steps_by(self, moment: Instant) -> Steps {
  require @span.start <= moment <= @span.end

  @steps.mul_div((moment - @span.start).micros(), @span.length().micros(), :floor)
    else panic("a share is at most the whole")
}

// The steps that fall in one segment of the span. Rounding the running count, and not each share,
// is what makes the shares add up. It also means that a share depends only on its own two ends, so
// a new cut elsewhere doesn't change an entry that's already uploaded.
pub fn Count.share(self, segment: Span) -> Steps {
  require @span.contains(segment)

  // A share is less than one step away from the exact proportion.
  spec whole = @span.length().micros()
  claim (result - 1) * whole < @steps * segment.length().micros() < (result + 1) * whole

  before = @steps_by(segment.start)
  after = @steps_by(segment.end)
  prove @steps * segment.length().micros()
    == @steps * (segment.end - @span.start).micros()
      - @steps * (segment.start - @span.start).micros()
  after - before
}

// The share of the time between two moments, or 0 if that isn't a segment of the span.
pub spec fn Count.share_between(self, start: Instant, end: Instant) -> Int {
  claim result >= 0

  if @span.start <= start < end <= @span.end { @share(Span { start, end }) } else { 0 }
}

// The steps that fall in another span, which may have all, some or none of this one's time.
pub fn Count.share_during(self, other: Span) -> Steps {
  claim result == @share_between(max(@span.start, other.start), min(@span.end, other.end))

  if other.contains(@span) { return @steps }
  (start, end) = (max(@span.start, other.start), min(@span.end, other.end))
  if start < end { @share(Span { start, end }) } else { 0 }
}

pub spec fn steps_during(counts: [Count], span: Span) -> Int {
  counts.sum(count => count.share_during(span))
}

// One cut loses no step, and with no cut the share is the whole.
pub proof fn shares_join(count: Count, start: Instant, cut: Instant, end: Instant) {
  require count.span.start <= start <= cut <= end <= count.span.end
  claim count.share_between(start, cut) + count.share_between(cut, end)
    == count.share_between(start, end)
  claim count.share_between(count.span.start, count.span.end) == count.steps
}

// Whether each segment begins where the one before it ends, and together they make up the whole.
pub spec fn tile(segments: [Span], whole: Span) -> Bool {
  segments.size > 0
    and segments[0].start == whole.start
    and segments[segments.size - 1].end == whole.end
    and (every segment in segments { whole.contains(segment) })
    and every i in 1..segments.size { segments[i - 1].end == segments[i].start }
}

pub proof fn tiles_leave_no_gap(segments: [Span], whole: Span) {
  require tile(segments, whole)
  claim every moment: Moment {
    if covers(whole, moment) {
      any segment in segments { covers(segment, moment) }
    }
  }

  prove every n in 0..segments.size {
    every moment: Moment {
      if whole.start <= moment < segments[n].end {
        any segment in segments { covers(segment, moment) }
      }
    }
  }
}

// However an interval is cut, its pieces add up to its whole step count.
pub proof fn shares_add_up(count: Count, segments: [Span]) {
  require tile(segments, count.span)
  claim segments.sum(segment => count.share(segment)) == count.steps

  first_shares_add_up(count, segments, segments.size)
}

// Each share starts from the running count that the one before it reached.
proof fn first_shares_add_up(count: Count, segments: [Span], n: Int) {
  require tile(segments, count.span), 1 <= n <= segments.size
  claim segments[..n].sum(segment => count.share(segment)) == count.steps_by(segments[n - 1].end)

  newest = segments[n - 1]
  prove count.share(newest) == count.steps_by(newest.end) - count.steps_by(newest.start)
  if n > 1 {
    first_shares_add_up(count, segments, n - 1)

    // The newest share is added to the earlier ones.
    prove segments[..n].sum(segment => count.share(segment))
      == segments[..n - 1].sum(segment => count.share(segment)) + count.share(newest)

    // It begins where they end.
    prove segments[n - 2].end == newest.start
  }
}
