// Decides whether an upload is tried again after a failure, and when it's given up.
import error

// A call may have worked after all, or an entry that was to be deleted may be gone already.
// `had_no_effect` is true of a 503 with a Retry-After, but the service makes no such promise.
pub fn needs_a_fresh_look(failure: error.Error) -> Bool {
  not failure.had_no_effect() or failure.code == "503" or failure.cause is :missing
}

const max_fruitless_tries = 3

pub data Stalled {}

Stalled is Shown {
  fn text(self) -> LogLine { "{max_fruitless_tries} tries in a row got no further" }
}

// A long upload can survive any number of failures, as long as it keeps getting further.
pub type Progress { fewest_changes: Int = Int.max_value(), fruitless_tries: Int = 0 }

pub fn Progress.new() -> Progress { Progress {} }

// Only the next listing shows how far a try got, since a call that failed may have worked.
pub fn Progress.note(edit self, changes_left: Int) {
  if changes_left < @fewest_changes {
    self = Progress { fewest_changes: changes_left }
  } else {
    @fruitless_tries += 1
    if @fruitless_tries >= max_fruitless_tries { fail Stalled {} }
  }
}
