// Makes sure that the service's list can be relied on, by keeping out other runs and waiting out
// calls that may still be on their way.
//
// The service can't tell a repeated entry from a new one. So if a run listed the entries while an
// earlier call had yet to take effect, it would add that entry a second time.
import io
import tasks

// The right to change one customer's entries, which lasts until it's dropped.
pub type Turn { lock: io.Lock, marker: Path, settle_time: Duration }

// `settle_time` is how long after it was sent a call may still take effect.
pub fn wait_for(folder: Path, settle_time: Duration) -> Turn {
  if not io.exists(folder) { fail io.error(folder, :missing) }
  io.make_folders("{folder}/state")
  Turn { lock: io.lock("{folder}/state/"), marker: "{folder}/state/unconfirmed", settle_time }
}

// The whole wait begins now, whenever the call was sent, so a clock that's been reset can't cut it
// short.
pub fn Turn.settle(self) {
  if not io.exists(@marker) { return }
  Log.line("waiting {@settle_time} for unconfirmed calls to settle")
  if tasks.sleep(@settle_time) is not :woke { fail NoAnswer {} }
  io.remove(@marker)
}

// The marker is on disk before the first call, and stays there through a failure or a crash.
pub fn Turn.write<E>(self, calls: fn() fails E) {
  io.save(@marker, "A call to the service may still take effect. Don't remove this file.\n")
  calls()
  io.remove(@marker)
}
