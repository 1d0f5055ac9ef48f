// The plainest tests of a whole run, with the real main and a fake service on a simulated machine.
// runs/ has the others, in a file for each subject, and runs/setup/ has their shared helpers.
import server/scenarios { CommandResult, Peers }
import ./fake_service { FakeService }
import ./runs/setup/ann { deliver, held, set_time_zone, upload, with_ann }
import ./runs/setup/late_watch { deliver_late_watch, repaired }

with scenarios
with Peers = FakeService()

// Installs the command on a simulated machine. Only this file can name `main`.
pub fn with_command(settings: [Str], files: [(Str, [u8])], story: fn()) {
  scenarios.run(main, autostart: false, settings: settings, files: files, story)
}

test "a late watch replaces only the entry that it overlaps" {
  with_ann(() => {
    expect upload() == CommandResult {
      stdout: "2027-01-05    3500  phone 3500\n",
      stderr: "keeping 0, deleting 0, adding 2\n",
    }

    untouched = Peers.entries[1]

    deliver_late_watch()
    expect upload() == CommandResult {
      stdout: "2027-01-05    3700  phone 2500, watch 1200\n",
      stderr: "keeping 1, deleting 1, adding 3\n",
    }

    expect held() == repaired and Peers.entries.has(untouched)

    expect upload().stderr == "keeping 4, deleting 0, adding 0\n" and Peers.writes == 6
  })
}

test "days are the customer's own" {
  with_ann(() => {
    set_time_zone("Atlantic/Azores")
    expect upload().stdout == "2027-01-04    3000  phone 3000\n2027-01-05     500  phone 500\n"
  })
}

test "times and counts come back from the service exactly, so nothing is sent again" {
  with_ann(() => {
    times = "2027-01-05T00:05:00.000123456Z,2027-01-05T01:05:00.000900+01:00"
    deliver("watch.csv", ["watch,{times},{(1 << 53) + 1}\n"])
    expect upload().stderr == "keeping 0, deleting 0, adding 4\n"
    expect upload() == CommandResult {
      stdout: "2027-01-05 9007199254744493  watch 9007199254740993, phone 3500\n",
      stderr: "keeping 4, deleting 0, adding 0\n",
    }
  })
}

test "a wrong token is reported, and no totals are printed" {
  with_ann(token: "wrong", story: () => {
    run = upload()
    expect run.exit_code == 3 and run.stdout == "" and run.stderr.contains("401")
  })
}
