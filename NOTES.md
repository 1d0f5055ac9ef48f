# Notes
[README.md](README.md) explains the words that are used here.

## Rules that must always hold
1. No moment is ever covered by two uploads, even halfway through a repair, after a lost reply or a
   crash, when two runs start at once, or however busy the service is.
2. The pieces of a divided interval add up to its original whole step count. Steps that
   `count_once_from` takes off go with the stretches that the record lost, so a record that lost no
   time keeps every step.
3. Entries that the customer typed in are never altered.
4. Each stretch gets its steps from the most preferred device that recorded it while being worn. A
   zero never hides a walk that its device missed altogether.
5. A record whose start and end the clock showed just once is uploaded at its true time.
6. An upload that is still right is neither deleted nor sent again.
7. Without `--delete-missing`, no upload is deleted whose record is missing, or that overlaps
   another app's listed entry that has steps and is longer than 168 hours.
8. Another app's entry of 0 steps never changes what's uploaded.
9. Once a run has finished, wherever a record under `count_once_from` uploads any steps, the service
   has no more during its time than it counted. The setting never raises an entry, and never changes
   an earlier day.
10. With `--newest-first` or without it, a run in which nothing fails makes the same deletes and
    adds, and prints the same totals. If a run with it is cut short, every day later than the one
    that it was working on is up to date.
11. The daily totals that are printed are what the service holds, going by the run's last listing
    and the changes that the run made after it.
12. A preview changes nothing on the service, and shows the totals that a real run would leave.

## Other rules
### The customer's folder
- Every file in records/ is read, unless its name begins with a dot. An empty file has no records.
  One bad header, bad row or unknown device stops the run before anything is sent. So does a folder
  there, except one called `state`, which older versions could leave behind.
- Times have to be in the years 1 to 9998. A record in the future is uploaded like any other.
- A `count_once_from` that's anything but a real date in the form 2027-01-05, even null, stops the
  run before any call.

### Clocks
- A clock offset begins at its `since` less its seconds, and lasts until the next one begins. Before
  the first, the clock is right. Two that begin together, or have the same `since`, stop the run
  before any call.
- At the very moment of a change, the clock shows the new time, but has also run up to the old one.
  So a record can end then with the old time.
- Where the clock never showed a record's start, or didn't run up to its end after that, the offset
  with the latest `since` that the time has reached applies. A record that this would leave no
  length keeps its own.

### Who gets each stretch
- An interval includes its start but not its end.
- A record's steps are taken to be spread evenly. At a cut, the running count is rounded down.
- Take any walk. A more preferred device isn't worn for that whole walk if none of its own walks
  overlaps it. This goes by corrected times, and by all records, winning or not. While a device
  isn't worn, its zeros are left out. At other times they win as any other record would.
- Where one device's records overlap, one with steps beats a zero. Then the longer wins, then the
  earlier, then the higher count, then the earlier by its own clock. So a record that's sent twice
  counts once, and the order of the files doesn't matter. To lower a count, replace the old row.
- A typed entry or another app's that has no length displaces nothing.
- Another app's entry of over 168 hours that has steps and overlaps no upload wins its stretch with
  no option, even from records that arrive later. Of those that do overlap one, a refusal names the
  first that's listed, and it comes before any refusal for a missing record.

### Counting a walk once
- `count_once_from` goes by a record's corrected start, in the customer's time zone. An earlier
  record isn't lowered, even if it reaches into that day.
- A record's allowance is never below 0. The entries that count against it are typed ones, other
  apps' and any other record's, its own device's included. One that's partly inside counts by its
  share of time, rounded as at any cut, and one with no length counts nothing.
- Records are lowered best first, in the order that decides overlaps, so another record's entries
  count as they'll be uploaded. Who wins each stretch, and when a device isn't worn, go by the
  counts as recorded.
- Pieces that fit their record's allowance stay as they are. Otherwise it's divided among them in
  time order, in proportion to their steps, with the running count rounded down. Their times stay
  the same, and the time of one that's lowered to 0 goes to nobody else.
- Adding, moving or removing the setting is an ordinary repair, as is a late record or typed entry
  that changes an allowance. None of them needs `--delete-missing`.

### The order of calls
- A piece with no steps isn't uploaded.
- A run works forward in time, and deletes each wrong upload just before the first add that ends
  after that upload starts, or else last.
- With `--newest-first` it does that for one day at a time, from the latest that needs any change,
  even if that's in the future. Each new listing starts from the latest again, and nothing about the
  order is remembered between runs.

### Waiting and giving up
- A second run for the same folder waits for the first.
- A preview waits, is refused and fails just as a real run would.
- A call that gets a 429, in a listing too, is tried again after a wait that doubles from 100 ms up
  to 10 s, or as long as Retry-After asks if that's longer. The run gives up once that call has been
  turned away for over two minutes, or is asked to wait past that.
- A write that gets a 503 is unconfirmed, whatever its headers say. The run waits the settle time,
  lists again and goes on.
- A run also gives up after three tries in a row that get no further, and at once if the service
  otherwise refuses a change or can't be listed. It then prints no totals. A try got further if the
  next listing leaves fewer changes to make than any before it.

### What's printed
- A day or a source with no steps isn't in the totals.
- A typed entry or another app's that crosses a midnight is divided in the printed totals only, and
  one with no length counts on its day.
- A preview's days are in order, with 0 for a side that has no steps. Its present figure counts
  every listed entry, second copies included, and divides any that crosses a midnight.
