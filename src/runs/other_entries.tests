// Entries that the customer typed in or that another app sent, which were there before the run.
import server/scenarios { CommandResult, Peers, run_command }
import /src/fake_service { Entry, FakeService }
import /src/helpers { minute, on_day }
import ./setup/ann { add_entry, held, hour_row, preview, type_in, upload, with_ann, with_rows }

with scenarios
with Peers = FakeService()

fn with_two_walks(story: fn()) {
  with_rows([hour_row("watch", 4, 9, 4000), hour_row("watch", 5, 8, 5000)], story)
}

const two_walks = "2027-01-04    4000  watch 4000\n2027-01-05    5000  watch 5000\n"

// Adds an entry that lasts from 1970 to the 7th.
fn enter_since_1970(origin: Str, steps: Int) {
  Peers.store(Entry { origin, start: Moment.epoch(), end: minute(on_day(7, 0)), steps })
}

test "uploads make room for what's typed in or sent by another app" {
  with_ann(() => {
    expect upload().exit_code == 0
    type_in(20, 40, 777)
    add_entry("treadmill", 60, 70, 50)
    expect upload().stdout == "2027-01-05    2827  phone 2000, typed in 777, via treadmill 50\n"
    expect held()
      == ["00:00-00:20 phone 2000", "00:20-00:40 manual 777", "01:00-01:10 treadmill 50"]
  })
}

test "a typed entry or another app's may last more than a week" {
  with_ann(() => {
    add_entry(each("manual", "treadmill"), 30 - 10 * 1440, 30, 1)
    expect upload().exit_code == 0 and held()[1..] == ["01:00-01:10 phone 500"]
  })
}

test "another app's entry of 0 steps erases nothing" {
  with_two_walks(() => {
    expect upload().stdout == two_walks
    enter_since_1970("treadmill", 0)
    expect upload()
      == CommandResult { stdout: two_walks, stderr: "keeping 2, deleting 0, adding 0\n" }
  })
}

test "another app's entry of 0 steps doesn't hold up a first upload" {
  with_two_walks(() => {
    enter_since_1970("treadmill", 0)
    expect upload()
      == CommandResult { stdout: two_walks, stderr: "keeping 0, deleting 0, adding 2\n" }
  })
}

test "a typed entry wins its stretch, however long, even with 0 steps" {
  steps = each(0, 300)
  with_two_walks(() => {
    expect upload().stdout == two_walks
    enter_since_1970("manual", steps)
    run = upload()
    expect run.exit_code == 0 and run.stderr == "keeping 0, deleting 2, adding 0\n"
    expect held() == ["00:00-00:00 manual {steps}"]
  })
}

test "another app's entry of over a week erases nothing, unless that's asked for" {
  with_two_walks(() => {
    expect upload().stdout == two_walks
    enter_since_1970("treadmill", 300)
    entries = copy Peers.entries

    stderr = "upload-steps: another app's entry 000003 is longer than 7 days, and would replace "
      + "uploads. Have it removed, or pass --delete-missing\n"
    expect preview() == CommandResult { exit_code: 1, stderr }
    expect upload() == CommandResult { exit_code: 1, stderr } and Peers.entries == entries

    run = run_command("ann --delete-missing")
    expect run.exit_code == 0 and held() == ["00:00-00:00 treadmill 300"]
    expect upload()
      == CommandResult { stdout: run.stdout, stderr: "keeping 0, deleting 0, adding 0\n" }
  })
}

test "another app's entry of just a week needs no option" {
  with_two_walks(() => {
    expect upload().stdout == two_walks
    add_entry("treadmill", on_day(1, 0), on_day(8, 0), 300)
    expect upload().exit_code == 0 and held() == ["00:00-00:00 treadmill 300"]
  })
}

type Writer = manual | treadmill
type Nudge = Int where -1 <= it <= 1

// An entry of about a week, which begins about as the 5th's walk ends, or ends about as the 4th's
// begins.
data WeekLong { writer: Writer, has_steps: Bool, is_after: Bool, overlap: Nudge, extra: Nudge }

fn WeekLong.entry(self) -> Entry {
  length = 168h + 1us * @extra
  start = if @is_after {
    minute(on_day(5, 9)) - 1us * @overlap
  } else {
    minute(on_day(4, 9)) + 1us * @overlap - length
  }

  Entry {
    origin: @writer.name,
    start,
    end: start + length,
    steps: if @has_steps { 300 } else { 0 },
  }
}

test "a run is refused just when another app's steps of over a week overlap an upload" (
  drawn: [WeekLong; 4],
  is_preview: Bool,
) {
  with_two_walks(() => {
    expect upload().stdout == two_walks
    var culprits = List<Text>()
    for week in drawn {
      Peers.store(week.entry())
      if week.writer is :treadmill and week.has_steps and week.extra > 0 and week.overlap > 0 {
        culprits.push(Peers.entries[Peers.entries.size - 1].id)
      }
    }

    run = if is_preview { preview() } else { upload() }
    if culprits.is_empty() {
      expect run.exit_code == 0
    } else {
      expect run.exit_code == 1 and run.stdout == "" and Peers.writes == 2
      expect culprits.any(id => run.stderr.contains(id))
      expect preview("--delete-missing").exit_code == 0
    }
  })
}
