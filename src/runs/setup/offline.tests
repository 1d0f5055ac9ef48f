// Runs with no service, which show what the command checks before it makes any call.
import server/scenarios { Peers, run_command, write_file }
import /src/fake_service { FakeService }
import /src/profiles { Offset }
import ./ann { deliver, set_count_once_from, set_offsets, with_folder }

with scenarios
with Peers = FakeService()

// A run of a folder with these rows, offsets and setting, when there's no STEPS_URL. So a run that
// accepts its options and its folder goes on to complain of that, with exit code 2.
pub data OfflineRun {
  arguments: Text = "ann",
  rows: List<Text>,
  other_files: List<(Text, Text)> = [],
  watch_offsets: List<Offset> = [],
  count_once_from: Text? = none,
}

pub fn OfflineRun.expect_complaint(self, exit_code: Int, complaint: Str) {
  with_folder([], () => {
    set_offsets("watch", @watch_offsets)
    set_count_once_from(@count_once_from)
    deliver("first.csv", @rows)
    for (name, contents) in @other_files { write_file("ann/records/{name}", contents) }

    run = run_command(@arguments)
    expect run.exit_code == exit_code and run.stdout == "" and run.stderr.contains(complaint)
  })
}
