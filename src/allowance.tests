import ./helpers { counted, minute, minutes }

// The steps of each part after any lowering. A part is its owner, its start and its end.
fn lowered(
  counts: [Count],
  won: [(Size, Int, Int)],
  others: [Count] = [],
  count_once_from: Int = 0,
) -> List<Int> {
  var parts = won.map(((owner, start, end)) => {
    Part { owner, count: counted(start, end, counts[owner].share(minutes(start, end))) }
  })

  lower(edit parts, counts, others, minute(count_once_from))
  parts.map(part => Int(part.count.steps))
}

test "a record only keeps the steps that a better one doesn't have, and its share at most" {
  (watch, phone) = each((2000, 100), (2100, 0), (9000, 0), (701, 1399), (700, 1400), (10, 1400))
  expect lowered([counted(0, 20, watch), counted(0, 60, 2100)], [(0, 0, 20), (1, 20, 60)])
    == [watch, phone]
}

test "a better record counts as it will be uploaded" {
  counts = [counted(0, 10, 1000), counted(0, 30, 1000), counted(0, 60, 1800)]
  won: [(Size, Int, Int)] = [(0, 0, 10), (1, 10, 30), (2, 30, 60)]
  expect lowered(counts, won) == [1000, 0, 800]
}

test "an allowance is divided in proportion to the steps, with the running count rounded down" {
  counts = [counted(20, 30, 699), counted(0, 120, 1000)]
  expect lowered(counts, [(1, 0, 20), (0, 20, 30), (1, 30, 60), (1, 60, 120)]) == [54, 699, 82, 165]
}

test "an entry that's partly inside counts by its share of time" {
  // The running counts give the record's time 67 of the first 100, and 33 of the second.
  (counts, others) = ([counted(50, 80, 100), counted(0, 60, 120)], [counted(-10, 20, 100)])
  expect lowered(counts, [(1, 20, 50), (0, 50, 80)], others) == [20, 100]
}

test "a record that starts too early isn't lowered, but lowers a later one" {
  counts = [counted(0, 10, 900), counted(0, 30, 900), counted(1, 60, 1500)]
  won: [(Size, Int, Int)] = [(0, 0, 10), (1, 10, 30), (2, 30, 60)]
  expect lowered(counts, won, count_once_from: 1) == [900, 600, 90]
  expect lowered(counts, won, count_once_from: 2) == [900, 600, 763]
}

test "the largest counts don't overflow" {
  most = Int.max_value()
  counts = [counted(0, 40, most)]
  expect lowered(counts, [(0, 10, 40)], [counted(0, 10, most), counted(0, 10, most)]) == [0]
  expect lowered(counts, [(0, 10, 20), (0, 20, 40)], [counted(0, 10, most - 30)]) == [10, 20]
}

type Minute = Int where 0 <= it < 12

test "the lookup misses no entry, however they overlap" (
  drawn: List<(Minute, Minute, Steps)>,
  start: Minute,
  extra: Minute,
) {
  entries = drawn.map(((at, more, steps)) => counted(at, at + 1 + more, steps))
  span = minutes(start, start + 1 + extra)
  expect Lookup(entries).steps_during(span) == entries.sum(entry => i128(entry.share_during(span)))
}
