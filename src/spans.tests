import ./helpers { counted, instant, minutes }

test "a count that doesn't divide evenly loses no step" {
  walk = counted(0, 3, 100)
  expect [0, 1, 2].map(start => walk.share(minutes(start, start + 1))) == [33, 33, 34]
}

test "a single step goes to one piece" {
  walk = counted(0, 10, 1)
  expect walk.share(minutes(0, 5)) == 0 and walk.share(minutes(5, 10)) == 1
}

test "the largest count can be divided over the longest span" {
  start = instant("0001-01-01T00:00:00Z")
  end = instant("9998-12-31T23:59:59.999999Z")
  cut = instant("2027-01-05T00:00:00Z")
  walk = Count { span: Span { start, end }, steps: Int.max_value() }
  expect walk.share(Span { start, end: cut }) + walk.share(Span { start: cut, end }) == walk.steps
}
