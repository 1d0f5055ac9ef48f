# Notes

## Open questions about the spec
- Should a row that looks backward always stop the run? The ticket on five faults lets that case
  stand, but also has any row whose times were shown once uploaded at its true time. A walk from
  05:50 to 00:10 in 1970, on a watch that restarted, is both. It's uploaded, by rule 16.
- Should a row that starts at a time which its clock never showed be refused? If a watch restarted
  from 1970 at 06:00 and was set right at 06:30, a row that starts from 06:00 to just before 06:30
  goes by the latest `since`, as that ticket asks. So it's uploaded in 2084, with no warning.

## Rules that must always hold
1. No moment is ever covered by two uploaded entries, even halfway through a repair, after a lost
   reply or a crash, when two runs start at once, or however busy the service is.
2. The pieces of a divided interval add up to its original whole step count. Steps that
   `count_once_from` takes off go with the stretches that the row lost, so a row that lost no time
   keeps every step.
3. Entries that the customer typed in are never altered.
4. Each stretch gets its steps from the most preferred device that recorded it while being worn.
5. An uploaded entry that is still right is neither deleted nor sent again.
6. The daily totals that are printed are what the service holds, going by the run's last listing
   and the changes that the run made after it.
7. A row of 0 steps never hides a walk that its device missed altogether.
8. Without `--delete-missing`, no entry is deleted that has more steps than every row of its record.
9. Once a run has finished, wherever a row under `count_once_from` uploads any steps, the service
   has no more during its time than it counted.
10. `count_once_from` never raises an entry, and never changes an earlier day.
11. A preview changes nothing on the service, and shows the totals that a real run would leave.
12. With `--newest-first` or without it, a run in which nothing fails makes the same deletes and
    adds, and prints the same totals.
13. If a run with `--newest-first` is cut short, every day later than the one that it was working on
    is up to date.
14. Another app's entry of 0 steps never changes what's uploaded.
15. Without `--delete-missing`, no upload is deleted that overlaps another app's listed entry that
    has steps and is longer than 168 hours.
16. A row whose start and end the clock showed just once is uploaded at its true time.

## Other rules
- A typed entry wins its whole stretch, and nothing is uploaded for that time. So one that spans a
  whole day stands for that whole day, even with 0 steps. Another app's entry is treated in the same
  way if it has steps. With none it takes no time from any row, whatever its length.
- An interval includes its start but not its end. A record with no length is refused.
- A record's steps are taken to be spread evenly. At a cut, the running count is rounded down.
- Take any row with steps. A more preferred device isn't worn for that whole row if none of its own
  rows with steps overlaps it. This goes by corrected times, and by all rows, winning or not. While
  a device isn't worn, its zeros are left out. At other times they win as any other row would.
- Where one device's records overlap, one with steps beats a zero. Then the longer wins, then the
  earlier, then the higher count, then the earlier by its own clock. So a record that's sent twice
  counts once, and the order of the files doesn't matter. To lower a count, replace the old row.
- A clock offset begins at its `since` less its seconds, and lasts until the next one begins,
  however they're listed. Before the first, the clock is right. Two that begin together, or have the
  same `since`, stop the run before any call.
- A row starts at the last moment when its clock showed its start. At a change, the clock shows the
  new time. The row ends at the first moment after its start when the clock ran up to its end, even
  if the clock was changed at that very moment.
- Where there's no such moment, the offset with the latest `since` that the time has reached
  applies. A row that this would leave no length keeps its own.
- A row whose end, as written, isn't after its start is refused, unless the clock showed or ran up
  to that end after it last showed that start.
- Records are cut at the customer's midnights. A typed entry that crosses one is divided in the
  printed totals only, and one with no length counts on its day and displaces nothing.
- `count_once_from` applies to each row whose corrected start is on that day or later, in the
  customer's time zone. An earlier row isn't lowered, even if it reaches into that day. Anything but
  a real date in the form 2027-01-05, even null, stops the run before any call.
- Such a row's allowance is its count, less the steps that all other entries have during its time,
  and never below 0. Those are typed entries, other apps' and any other row's, its own device's
  included. One that's partly inside counts by its share of time, rounded as at any cut, and one
  with no length counts nothing.
- Rows are settled best first, in the order that decides overlaps, so another row's entries count as
  they'll be uploaded. Who wins each stretch, and when a device isn't worn, go by the rows as
  recorded.
- Pieces that fit their row's allowance stay as they are. Otherwise it's divided among them in time
  order, in proportion to their steps, with the running count rounded down. Their times stay the
  same, and the time of one that's lowered to 0 goes to nobody else.
- Adding, moving or removing `count_once_from` is an ordinary repair, as is a late row or typed
  entry that changes an allowance. None of them needs `--delete-missing`.
- A piece with no steps isn't uploaded, and a day or a source with none isn't printed.
- Times have to be in the years 1 to 9998. A record in the future is uploaded like any other.
- Every file in records/ is read, unless its name begins with a dot. One bad header, bad row or
  unknown device stops the run before anything is sent. An empty file has no records. A folder
  there stops the run too, except one called `state`, which older versions could leave behind.
- A run or preview of a folder with no customer.json leaves nothing behind.
- An entry's record counts as missing unless some row has its device, its start as the device wrote
  it, and at least the entry's steps.
- If another app's entry with steps is longer than 168 hours and overlaps an upload, a run or
  preview is refused as for a missing record, and before one. It names the first such entry that's
  listed. One that overlaps no upload wins its stretch with no option, even from rows that arrive
  later.
- A second run for the same folder waits for the first.
- A preview prints a line for each day whose total would change, in order, with 0 for a side that
  has no steps. Its present figure counts every listed entry, second copies included, and divides
  any that crosses a midnight as a typed one is.
- A preview waits for another run and for unconfirmed calls, is refused for missing records unless
  it's given `--delete-missing`, and fails as a real run would.
- A run works forward in time, and deletes each wrong entry just before the first add that ends
  after that entry starts, or else last. With `--newest-first` it does that for one of the customer's
  days at a time, from the latest that needs any change, even if that's in the future. Each new
  listing starts from the latest again, and nothing about the order is remembered between runs.
- An upload can cross midnight after a change of time zone. With `--newest-first` it's deleted in
  the turn of the last day that it has any time in, so the day before lacks those steps until its
  own turn.
- A call that gets a 429, in a listing too, is tried again after a wait that doubles from 100 ms up
  to 10 s, or as long as Retry-After asks if that's longer. The run gives up once that call has been
  turned away for over two minutes, or is asked to wait past that.
- A write that gets a 503 is unconfirmed, whatever its headers say. The run waits the settle time,
  lists again and goes on.
- A run also gives up after three tries in a row that get no further, and at once if the service
  otherwise refuses a change or can't be listed. It then prints no totals. A try got further if the
  next listing leaves fewer changes to make than any before it.
