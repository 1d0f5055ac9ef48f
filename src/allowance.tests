import ./helpers { counted, minute, minutes }

// The steps of each part after any lowering. A part is its row's position, its start and its end.
fn lowered(
  rows: [Count],
  won: [(Size, Int, Int)],
  others: [Count] = [],
  from: Int = 0,
) -> List<Int> {
  var parts = won.map(((row, start, end)) => {
    Part { row, count: counted(start, end, rows[row].share(minutes(start, end))) }
  })

  lower(edit parts, rows, others, minute(from))
  parts.map(part => Int(part.count.steps))
}

test "a row only keeps the steps that a better one doesn't have, and its share at most" {
  (watch, phone) = each((2000, 100), (2100, 0), (9000, 0), (701, 1399), (700, 1400), (10, 1400))
  expect lowered([counted(0, 20, watch), counted(0, 60, 2100)], [(0, 0, 20), (1, 20, 60)])
    == [watch, phone]
}

test "a better row counts as it will be uploaded" {
  rows = [counted(0, 10, 1000), counted(0, 30, 1000), counted(0, 60, 1800)]
  won: [(Size, Int, Int)] = [(0, 0, 10), (1, 10, 30), (2, 30, 60)]
  expect lowered(rows, won) == [1000, 0, 800]
}

test "an allowance is divided in proportion to the steps, with the running count rounded down" {
  rows = [counted(20, 30, 699), counted(0, 120, 1000)]
  expect lowered(rows, [(1, 0, 20), (0, 20, 30), (1, 30, 60), (1, 60, 120)]) == [54, 699, 82, 165]
}

test "an entry that's partly inside counts by its share of time" {
  // The running counts give the row's time 67 of the first 100, and 33 of the second.
  (rows, others) = ([counted(50, 80, 100), counted(0, 60, 120)], [counted(-10, 20, 100)])
  expect lowered(rows, [(1, 20, 50), (0, 50, 80)], others) == [20, 100]
}

test "a row that starts too early isn't lowered, but lowers a later one" {
  rows = [counted(0, 10, 900), counted(0, 30, 900), counted(1, 60, 1500)]
  won: [(Size, Int, Int)] = [(0, 0, 10), (1, 10, 30), (2, 30, 60)]
  expect lowered(rows, won, from: 1) == [900, 600, 90]
  expect lowered(rows, won, from: 2) == [900, 600, 763]
}

test "the largest counts don't overflow" {
  most = Int.max_value()
  row = [counted(0, 40, most)]
  expect lowered(row, [(0, 10, 40)], [counted(0, 10, most), counted(0, 10, most)]) == [0]
  expect lowered(row, [(0, 10, 20), (0, 20, 40)], [counted(0, 10, most - 30)]) == [10, 20]
}

type Minute = Int where 0 <= it < 12

test "the lookup misses no entry, however they overlap" (
  drawn: List<(Minute, Minute, Steps)>,
  start: Minute,
  extra: Minute,
) {
  entries = drawn.map(((from, more, steps)) => counted(from, from + 1 + more, steps))
  span = minutes(start, start + 1 + extra)
  expect Lookup(entries).steps_during(span) == entries.sum(entry => i128(entry.share_during(span)))
}
