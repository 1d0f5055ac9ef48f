// upload-steps [--preview] [--delete-missing] [--newest-first] [--settle-time 60s] FOLDER
//
// Uploads the records in a customer's folder as one timeline, and prints the daily totals.
// STEPS_URL says where the service is, and STEPS_TOKEN is its token.
import cli
import io
import ./customer_folder { CustomerFolder }
import ./refusals
import ./repair { Order }
import ./service
import ./sync
import ./turn

// Nothing is changed on the service except by carrying out a plan.
claim never uses network except [service.connect, service.Service.list, repair.Plan.carry_out]

// So the claims of `try_upload` and `preview` cover every call to the service, and every change to
// the marker.
claim never uses network except [service.connect, sync.try_upload, sync.preview]

claim never uses files except [
  customer_folder.open,
  turn.wait_for,
  CustomerFolder.read_history,
  sync.try_upload,
  sync.preview,
]

// Uploads a customer's step records as one timeline, and repairs earlier uploads.
data Options {
  folder: cli.File,  // has customer.json and records/
  preview: Bool,     // change nothing, and print the days whose totals would change

  // delete the entries whose records are gone or have fewer steps, or that overlap another app's
  // entry of over 7 days
  delete_missing: Bool,
  newest_first: Bool,             // work through the days from the latest to the earliest
  settle_time: SettleTime = 60s,  // how long after it's sent a call may still take effect
}

type SettleTime = Duration where it > 0s, "must be more than 0s"

Options is cli.Cli { folder as "FOLDER" }

table Trouble | exit_code: u8 {
  bad_input   | 1
  bad_setting | 2
  unfinished  | 3
  output_lost | 4
}

data Failure { trouble: Trouble, message: LogLine }

fn Trouble.because(self, take message: LogLine) -> Failure { Failure { trouble: self, message } }

fn run(options: Options) {
  // There's one turn. It begins before the folder is read, and lasts while the upload borrows it.
  claim turn.wait_for.calls.size <= 1
  claim before CustomerFolder.read_history(folder) { turn.wait_for(folder) returned _ }
  claim before sync.try_upload(_, _, our_turn, _, _, _) {
    turn.wait_for returned _ and our_turn.settle_time == options.settle_time
  }

  claim before sync.preview(_, _, our_turn, _) {
    turn.wait_for returned _ and our_turn.settle_time == options.settle_time
  }

  // A preview changes nothing on the service.
  claim if options.preview { repair.Plan.carry_out never called }

  // What's printed is what a finished upload or preview of the folder returned, and success means
  // that it was.
  claim before io.write_stdout(text) {
    if options.preview {
      last sync.preview returned changes and text == changes.bytes
    } else {
      last sync.upload returned totals and text == totals.bytes
    }
  }

  claim if succeeds { io.write_stdout returned _ }
  claim never uses Stdout except [io.write_stdout]
  claim before sync.upload(_, known, _, delete_missing, order) {
    last CustomerFolder.read_history returned read
      and identical(known, read)
      and delete_missing == options.delete_missing
      and (order is :newest_first) == options.newest_first
  }

  claim before sync.preview(_, known, _, delete_missing) {
    last CustomerFolder.read_history returned read
      and identical(known, read)
      and delete_missing == options.delete_missing
  }

  folder = customer_folder.open(options.folder.path()) catch e {
    fail Trouble.bad_input.because("{e}")
  }

  our_turn = turn.wait_for(folder, options.settle_time) catch e {
    fail Trouble.bad_input.because("{e}")
  }

  // Reading only now keeps a run that had to wait from undoing a newer one's work.
  known = folder.read_history() catch e { fail Trouble.bad_input.because("{e}") }
  remote = service.connect(known.customer.id) catch e { fail Trouble.bad_setting.because("{e}") }
  output = (if options.preview {
    sync.preview(remote, known, our_turn, options.delete_missing)
  } else {
    order: Order = if options.newest_first { :newest_first } else { :oldest_first }
    sync.upload(remote, known, our_turn, options.delete_missing, order)
  }) catch e {
    fail match e {
      refusals.MissingRecord(missing) =>
        Trouble.bad_input.because("{missing}. Put it back, or pass --delete-missing")
      refusals.LongEntry(entry) =>
        Trouble.bad_input.because("{entry}. Have it removed, or pass --delete-missing")
      else => Trouble.unfinished.because("the upload isn't finished: {e}")
    }
  }

  io.write_stdout(output) catch e {
    fail Trouble.output_lost.because("can't print the totals: {e}")
  }
}

fn main() -> u8 {
  options = cli.read<Options>("upload-steps") catch e { return cli.report(e) }
  run(options) catch failure {
    return io.report(failure.trouble.exit_code, "upload-steps: {failure.message}")
  }

  0
}
