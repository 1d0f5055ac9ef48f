// Reads a customer's folder: customer.json, and every file of records that has arrived.
import io
import ./customer { Customer }
import ./records
import ./timeline { Record }

pub data History { customer: Customer, records: List<Record> }

pub data BadInput { message: LogLine }

BadInput is Shown {
  fn text(self) -> LogLine { @message }
}

pub fn read(folder: Path) -> History {
  claim never uses files except [files.read]

  profile = io.read("{folder}/customer.json")
  owner = customer.parse(profile) catch e { fail BadInput { message: "customer.json: {e}" } }

  var all = List<Record>()
  for name in io.list_names("{folder}/records") {
    // A file can be written under a hidden name, and renamed once it's whole.
    if name.starts_with(".") { continue }
    path: Path = "{folder}/records/{name}"

    // Older versions left this folder behind if they were run on records/ by mistake.
    if name == "state" and io.stat(path)?.kind == :folder { continue }
    text = io.read_text(path)
    all += records.parse(text, owner.devices) catch e {
      fail BadInput { message: "records/{name}: {e}" }
    }
  }

  History { customer: owner, records: all }
}
