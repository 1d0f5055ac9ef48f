// Makes sure that the service's list can be relied on, by keeping out other runs and waiting out
// calls that may still be on their way.
//
// The service can't tell a repeated entry from a new one. So if a run listed the entries while an
// earlier call had yet to take effect, it would add that entry a second time.
import io
import ./customer_folder { CustomerFolder }

// The right to change one customer's entries, which lasts until it's dropped.
pub type Turn { lock: io.Lock, marker: Path, pub readonly settle_time: Duration }

// `settle_time` is how long after it was sent a call may still take effect.
pub fn wait_for(folder: CustomerFolder, settle_time: Duration) -> Turn {
  claim if succeeds { result.settle_time == settle_time }

  // It keeps out every other run, and leaves an earlier one's marker where it is.
  claim if succeeds {
    any io.lock(_, _, is_shared) returned _ { not is_shared }
  }

  claim never uses files except [files.read, io.make_folders, io.lock]

  state = folder.state_path()
  io.make_folders(state)
  Turn { lock: io.lock("{state}/"), marker: "{state}/unconfirmed", settle_time }
}

// Whether the marker has been looked for and, if it was there, the whole wait has passed since.
pub spec fn Turn.calls_have_settled(self) -> Bool {
  (any io.exists(path) returned _ { path == @marker }) and after io.exists(_) returned true {
    any Timer.sleep(time) returned :woke { time >= @settle_time }
  }
}

spec fn Turn.was_marked(self) -> Bool {
  any io.save(path, _, is_durable) returned _ { path == @marker and is_durable }
}

// Whether the marker has been saved so that it survives a power cut, and not removed since.
pub spec fn Turn.is_marked(self) -> Bool {
  @was_marked() and io.remove never failed and after io.remove returned _ { @was_marked() }
}

// The whole wait begins now, whenever the call was sent, so a clock that's been reset can't cut it
// short.
pub fn Turn.let_calls_settle(self) {
  if not io.exists(@marker) { return }
  Log.line("waiting {@settle_time} for unconfirmed calls to settle")
  if Timer.sleep(@settle_time) is not :woke { fail NoAnswer {} }
  io.remove(@marker)
}

// The marker is on disk before the first call, and stays there through a failure or a crash.
pub fn Turn.write<E>(self, calls: fn() fails E) {
  io.save(@marker, "A call to the service may still take effect. Don't remove this file.\n")
  calls()
  io.remove(@marker)
}
