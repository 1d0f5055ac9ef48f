import ./helpers { minutes }

fn won(start: Int, end: Int, winner: Size) -> Stretch {
  Stretch { span: minutes(start, end), winner }
}

test "a better candidate cuts a worse one in two" {
  expect winning_stretches([minutes(10, 20), minutes(0, 30)])
    == [won(0, 10, 1), won(10, 20, 0), won(20, 30, 1)]
}

test "a worse candidate doesn't cut a better one" {
  expect winning_stretches([minutes(0, 30), minutes(10, 20)]) == [won(0, 30, 0)]
}

test "a gap stays empty" {
  expect winning_stretches([minutes(20, 30), minutes(0, 10)]) == [won(0, 10, 1), won(20, 30, 0)]
  expect winning_stretches([]).is_empty()
}

type Minute = Int where 0 <= it < 12

test "matches a model that looks at each minute" (drawn: List<(Minute, Minute)>) {
  candidates = drawn.map(((start, extra)) => minutes(start, start + extra + 1))
  owners =
    List.filled_by(24, at => candidates.find_where(span => span.contains(minutes(at, at + 1))))

  var expected = List<Stretch>(), start = 0
  for end in 1..24 {
    if owners[end] == owners[start] { continue }
    if owners[start] is some(winner) { expected.push(won(start, end, winner)) }
    start = end
  }

  expect winning_stretches(candidates) == expected
}
