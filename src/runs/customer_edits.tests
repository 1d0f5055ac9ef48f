// The customer acts during a run. The fake checks that no entry of theirs is deleted.
import server/scenarios { CommandResult, Peers }
import /src/fake_service { Entry, FakeService }
import /src/helpers { minute }
import ./setup/ann { held, upload }
import ./setup/late_watch { calls_in_repair, repaired, with_repair_due }

with scenarios
with Peers = FakeService()

fn id_at(start: Int) -> Text {
  Peers.entries.first_where(entry => entry.start == minute(start))?.id else panic("no such entry")
}

test "an entry that's typed in during a run is left alone, and the next run makes room for it" {
  calls = each(0..calls_in_repair)
  with_repair_due(() => {
    typed = Entry { origin: "manual", start: minute(5), end: minute(15), steps: 42 }
    Peers.act_after(calls, :add_entry(typed))
    with_it = "2027-01-05    3419  phone 2000, typed in 819, watch 600\n"
    without_it = "2027-01-05    4477  phone 2500, watch 1200, typed in 777\n"
    run = upload()
    expect run.exit_code == 0 and run.stdout == if calls == 0 { with_it } else { without_it }

    expect upload().stdout == with_it
    expect held() == [
      "00:00-00:05 phone 500",
      "00:05-00:15 manual 42",
      "00:15-00:20 watch 600",
      "00:20-00:30 phone 1000",
      "01:00-01:10 phone 500",
      "02:00-02:10 manual 777",
    ]
  })
}

test "an upload that's edited just before it would be deleted is the customer's from then on" {
  with_repair_due(() => {
    Peers.act_after(each(0, 1), :edit_entry(id_at(0), 42))
    run = upload()
    expect run.exit_code == 0 and run.stdout == "2027-01-05    1319  typed in 819, phone 500\n"
    expect held() == ["00:00-00:30 manual 42", "01:00-01:10 phone 500", "02:00-02:10 manual 777"]
  })
}

test "an upload that's edited while it's being kept isn't put back" {
  calls = each(0..calls_in_repair)
  with_repair_due(() => {
    Peers.act_after(calls, :edit_entry(id_at(60), 42))
    expect upload().exit_code == 0
    expect upload() == CommandResult {
      stdout: "2027-01-05    4019  phone 2000, watch 1200, typed in 819\n",
      stderr: "keeping 3, deleting 0, adding 0\n",
    }

    expect held() == repaired[..3] + ["01:00-01:10 manual 42", "02:00-02:10 manual 777"]
  })
}

test "an upload that's edited between two pages of the list is counted once" {
  with_repair_due(() => {
    expect upload().exit_code == 0

    // The first page shows the entry as ours, and the second shows it as typed in.
    Peers.act_after(1, :edit_entry(id_at(60), 42))
    run = upload()
    expect run.exit_code == 0
    expect run.stdout == "2027-01-05    4019  phone 2000, watch 1200, typed in 819\n"
    expect held() == repaired[..3] + ["01:00-01:10 manual 42", "02:00-02:10 manual 777"]
  })
}
