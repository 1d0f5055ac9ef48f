// Decides how long to wait before a call that a busy service has turned away is tried again.
import backoff
import tasks

const time_limit = 2m
const first_wait = 100ms
const longest_wait = 10s

// Each call has its own, so a long run can be turned away any number of times.
pub type Patience { first_refusal: MonotonicTime? = none, refusals: Int = 0 }

pub fn Patience.new() -> Patience { Patience {} }

// Returns false if it's time to give up. `asked` is the refusal's Retry-After, or 0s.
pub fn Patience.wait(edit self, asked: Duration) -> Bool {
  now = Clock.monotonic()
  first_refusal = @first_refusal else now
  self = Patience { first_refusal, refusals: @refusals + 1 }

  // Retry-After is in whole seconds. Counting in those leaves room for two waits of a minute.
  if Duration.from_seconds((now - first_refusal).seconds()) + asked > time_limit { return false }
  tasks.sleep(max(asked, backoff.delay_after(@refusals, first_wait, longest_wait))) is :woke
}
