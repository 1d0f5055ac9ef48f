// A customer's folder has customer.json, every file of records that has arrived, and the state that
// runs keep. No other module knows where those are.
import io
import ./customer { Customer }
import ./records
import ./timeline { Record }

// Only `open` makes one, so nothing is ever made in a folder that was named by mistake.
pub type CustomerFolder { path: Path }

pub fn open(path: Path) -> CustomerFolder {
  claim never uses files except [files.read]

  if not io.exists(path) { fail io.error(path, :missing) }
  folder = CustomerFolder { path }
  if io.stat(folder.profile_path()) is none { fail io.error(folder.profile_path(), :missing) }
  folder
}

fn CustomerFolder.profile_path(self) -> Path { "{@path}/customer.json" }

// The only place that a run may change. It may be a link to somewhere else, which would be denied
// if its name were filled in from a constant.
pub fn CustomerFolder.state_path(self) -> Path { "{@path}/state" }

// All that the folder says of the customer.
pub data History { customer: Customer, records: List<Record> }

pub data BadInput { message: LogLine }

BadInput is Shown {
  fn text(self) -> LogLine { @message }
}

pub fn CustomerFolder.read_history(self) -> History {
  claim never uses files except [files.read]

  profile = io.read(@profile_path())
  owner = customer.parse(profile) catch e { fail BadInput { message: "customer.json: {e}" } }

  var all = List<Record>()
  for name in io.list_names("{@path}/records") {
    if @is_passed_over(name) { continue }
    text = io.read_text("{@path}/records/{name}")
    all += records.parse(text, owner.devices) catch e {
      fail BadInput { message: "records/{name}: {e}" }
    }
  }

  History { customer: owner, records: all }
}

// Whether this name in records/ is left unread.
fn CustomerFolder.is_passed_over(self, name: Str) -> Bool {
  // A file can be written under a hidden name, and renamed once it's whole.
  if name.starts_with(".") { return true }

  // If an older version was run on records/ by mistake, it made its `state_path` there.
  name == "state" and io.stat("{@path}/records/{name}")?.kind == :folder
}
