import ./helpers { counted, minute }
import ./timeline { Source }

fn piece(device: Str, start: Int, steps: Steps) -> Piece {
  Piece { source: Source { device, start: minute(start) }, count: counted(start, start + 1, steps) }
}

fn other(origin: Str, start: Int, end: Int, steps: Steps) -> OtherEntry {
  OtherEntry { id: "1", origin, start: minute(start), end: minute(end), steps }
}

test "each day lists its sources, the largest first" {
  pieces = [piece("phone", 1, 20), piece("watch", 2, 30), piece("clip", 3, 0), piece("watch", 4, 5)]
  others = [other("manual", -10, 20, 30), other("treadmill", 1440, 1440, 7)]
  expect report(pieces, others, Zone.new_utc()).lines() == [
    "2027-01-04      10  typed in 10",
    "2027-01-05      75  watch 35, phone 20, typed in 20",
    "2027-01-06       7  via treadmill 7",
  ]
}

test "a total can't overflow" {
  pieces = [piece("watch", 1, Int.max_value()), piece("watch", 2, Int.max_value())]
  expect report(pieces, [], Zone.new_utc())
    == "2027-01-05 18446744073709551614  watch 18446744073709551614\n"
}

test "another app's name can't add a line or control the terminal" {
  text = report([], [other("a\nb\u{1b}[2J", 0, 1, 7)], Zone.new_utc())
  expect text.lines().size == 1 and not text.contains("\u{1b}")
}
