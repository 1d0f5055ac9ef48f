// Runs of a folder that isn't a customer's, and what older versions left behind after one.
import server/scenarios { CommandResult, Peers, main_host, run_command }
import /src/fake_service { FakeService }
import ./setup/ann { deliver, held, hour_row, row, upload, with_ann, with_rows }
import ./setup/late_watch { repaired }

with scenarios
with Peers = FakeService()

test "naming the wrong folder doesn't stop later runs" {
  with_rows([hour_row("watch", 5, 8, 6000)], () => {
    stderr = "upload-steps: \"ann/records/customer.json\": no such file or folder\n"
    expect run_command("--preview ann/records") == CommandResult { exit_code: 1, stderr }
    expect run_command("ann/records") == CommandResult { exit_code: 1, stderr }
    expect upload().stdout == "2027-01-05    6000  watch 6000\n"
  })
}

fn disk_contents() -> (Map<Text, List<u8>>, Map<Text, Bool>) {
  main_host().edit_disk(disk => (copy disk.files, copy disk.folders))
}

test "a run or preview of anything with no customer.json leaves nothing behind" {
  folder = each("ann/records", "ann/records/", "ann/state", ".", "bob", "ann/customer.json")
  options = each("", "--preview", "--delete-missing --newest-first")
  with_ann(() => {
    expect upload().exit_code == 0
    before = disk_contents()
    run = run_command("{options} {folder}")
    expect run.exit_code == 1 and run.stdout == "" and disk_contents() == before
  })
}

test "the folder that an older version left in records/ doesn't stop a run" {
  with_ann(() => {
    main_host().edit_disk(disk => { disk.folders["ann/records/state"] = true })
    expect upload().stdout == "2027-01-05    3500  phone 3500\n"
  })
}

test "a file called state is read, and any other folder in records/ stops the run" {
  with_ann(() => {
    deliver("state", [row("watch", 10, 20, 1200)])
    expect upload().exit_code == 0 and held() == repaired

    deliver("old/watch.csv", [row("watch", 30, 40, 1)])
    stderr = "upload-steps: \"ann/records/old\": it's a folder\n"
    expect upload() == CommandResult { exit_code: 1, stderr }
  })
}
