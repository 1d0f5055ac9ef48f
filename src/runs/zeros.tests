// Records of 0 steps, which only win their time while their device is being worn.
import server/scenarios { CommandResult, Peers }
import /src/fake_service { FakeService }
import /src/helpers { at }
import ./setup/ann { deliver, held, row, upload, with_rows }

with scenarios
with Peers = FakeService()

test "a charging watch doesn't hide a walk" {
  with_rows([row("phone", at(8), at(8, 30), 3000), row("watch", at(8), at(9), 0)], () => {
    expect upload().stdout == "2027-01-05    3000  phone 3000\n"
    expect held() == ["08:00-08:30 phone 3000"]
  })
}

test "a watch's zeros win around a walk that it counted, even one that arrives late" {
  watch = [row("watch", at(8), at(8, 20), 2000), row("watch", at(8, 20), at(10), 0)]
  phone = [row("phone", at(8), at(9), 2100), row("phone", at(9), at(10), 900)]
  with_rows(watch[..] + phone, () => {
    expect upload().stdout == "2027-01-05    2900  watch 2000, phone 900\n"
    expect held() == ["08:00-08:20 watch 2000", "09:00-10:00 phone 900"]

    deliver("late.csv", [row("watch", at(9, 30), at(9, 35), 400)])
    expect upload() == CommandResult {
      stdout: "2027-01-05    2400  watch 2400\n",
      stderr: "keeping 1, deleting 1, adding 1\n",
    }

    expect held() == ["08:00-08:20 watch 2000", "09:30-09:35 watch 400"]
  })
}

test "while a watch isn't worn, the other devices compete as usual" {
  watch = [row("watch", at(8), at(8, 10), 1000), row("watch", at(8, 10), at(10), 0)]
  others = [row("clip", at(8), at(9), 1200), row("phone", at(8, 30), at(9, 30), 600)]
  with_rows(watch[..] + others, () => {
    expect upload().stdout == "2027-01-05    1900  watch 1000, clip 600, phone 300\n"
    expect held() == ["08:00-08:10 watch 1000", "08:30-09:00 clip 600", "09:00-09:30 phone 300"]
  })
}
