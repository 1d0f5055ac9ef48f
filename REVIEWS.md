# Reviews
Each review is of the commit that it names. Since then, the three bugs and cases 10 and 13 have been
fixed, as has case 1 for other apps' entries. The rest stand, and README.md gives them.

## 2027-01-07, at a03eae1
One bug. Unless a case says otherwise, times are UTC on 2027-01-05, and the watch is preferred to
the phone.

### Bug: a row that spans two changes of clock offset can get the wrong end, and steps count twice
The watch was an hour ahead until it was put back at 10:00. From 17:30 it's 5 seconds ahead.

    {"id": "ann", "time_zone": "UTC", "devices": [
      {"name": "watch", "clock_offsets": [
        {"seconds_ahead": 3600},
        {"since": "2027-01-05T10:00:00Z", "seconds_ahead": 0},
        {"since": "2027-01-05T17:30:00Z", "seconds_ahead": 5}]},
      {"name": "phone"}]}

    device,start,end,steps
    watch,2027-01-05T08:00:00Z,2027-01-05T18:00:00Z,6000
    phone,2027-01-05T17:00:00Z,2027-01-05T18:00:00Z,3000

- **Right answer:** the watch's row is 07:00:00–17:59:55, so the day has `6005  watch 6000, phone 5`.
  NOTES.md moves each end by the offset that applies to it, unless the row may have ended before
  the clock was put back. This one can't have: the clock showed 18:00 just once, eight hours later.
- **What it did:** it uploaded the watch's 6,000 for 07:00–17:00, and all of the phone's 3,000. It
  printed `2027-01-05    9000  watch 6000, phone 3000` and exited with 0, with no warning.
- With the last `since` at 16:30 it prints the right 6005, and without that offset the right 6000.
  A last offset of 0 seconds, which changes nothing, also gives 9000.
- Two real resets do it too. Take offsets of 7200, 3600 from 10:00 and 0 from 15:00, the watch's
  6,000 for 08:00–16:30 and the phone's 3,000 for 14:30–16:30. The watch's row is 06:00–16:30 and
  the total is 6000. The program ended the row at 14:30, and printed 9000.

### For the owner to decide
I saw each of these. They follow the written rules, or no rule covers them, but they could hurt a
customer. Unless it says otherwise, the run exits with 0 and gives no warning.

1. **Someone else's entry can erase the whole history.** Another app's entry of 0 steps from 1970 to
   today made a run delete every upload, with no `--delete-missing`, and print no totals. A typed 200
   for a whole day replaces the watch's 5,000. Should these be limited, as rows are to 7 days?
2. **A device's longer row replaces its shorter ones, whatever their counts.** A watch row of 7 steps
   for a week replaced its 5,000 for one hour, with no `--delete-missing`.
3. **A few steps make a watch worn for a whole walk.** The watch has 5 for 08:00–08:01 and 0 until
   09:00, and the phone has 6,000 for that hour. The day gets 5. Without the 5, the phone's count
   stands, even if it was imagined in a car.
4. **A count can drop unnoticed.** A row of 1,000 across midnight, lowered to 500, is replaced with no
   `--delete-missing`. So is a row of 900 cut to 9, if an unfinished repair had deleted its entry. A
   file that's cut inside its last number before its first upload sends 12 for 1200.
5. **Rows near a change of offset can hide each other.** In a repeated hour, two walks of 3,000 and
   2,000 that both show 12:00–12:30 upload 3,000. A row that ends "before" it starts stops every run
   (exit 1). README.md doesn't name a third case: if an offset rises by 120 s while the device goes on
   writing a row each minute, as when drift is measured now and then, two rows are dropped.
6. **`count_once_from` can take two walks for one.** The watch's 2,000 for 08:00–08:20 and the phone's
   2,100 for 08:00–18:00 make 2,100, even if the phone's walk was in the afternoon.
7. **A customer's own corrections are undone.** An upload that they delete comes back in the next
   run. If they move one of 900 to another hour, the old hour is sent again, and the day has 1,800.
8. **A call gets 10 seconds, which README.md doesn't ask of the service.** If a page takes 11 s, no
   run can finish (exit 3), and no option changes that.
9. **Until the next run,** an entry typed in during a run is overlapped by an upload, and a copied
   folder that's run at the same time uploads an entry twice. After a change of time zone, a
   `--newest-first` run that's cut short (exit 3) leaves the day before without its part of an entry.

### What else I tried, and found nothing
- 6,000 runs of drawn stories through the built program, against a model of my own, with a preview
  before each. They had zeros, repeated rows, typed entries, fixed offsets, `count_once_from`, changes
  of preference and of zone, clock changes at midnight, both orders, and writes that got a 403 or a
  503. Every entry and total of a finished run matched. No add overlapped an upload, and with
  `--newest-first` the later days were right before every write.
- Files with a BOM, CRs, blank lines, stray quotes, two headers, NULs or odd names; links and pipes;
  the years 1 and 9998, Samoa's missing day, and the largest counts and offsets.
- Redirects and error statuses on each kind of call, cut replies, Retry-After in each form, two
  minutes of 429s, an add that lands after 55 s, odd ids, cursors and fields, and a full disk for output.
- Twelve runs at once, one that waits 200 s for the lock through a link, and four signals mid-write.
- Previews of 4.2 million rows, 100,000 files, 8,760 offsets, 131,400 other entries and a typed entry
  of 8,000 years. None took more than 5 s.

## 2027-01-07, second review, at 10153ba
Two bugs, both with a clock that's set wrong and then set right. The code hasn't changed since the
review above, so its bug is still open too. In each case the zone is UTC, the watch is preferred to
the phone, and the `clock_offsets` are the watch's. They're listed as they happened, and each
`since` is what the clock showed just after the change, as README.md asks.

Both answers follow from taking the offset with the latest `since` that a row's time has reached,
which src/customer.tests expects. But README.md and NOTES.md only excuse times that a clock showed
twice, and it showed these rows' times just once.

### Bug: correcting a watch that lost its time moves its earlier history to 2084
The watch was right until 06:00 on 2027-01-05, when it started again from 1970. It was set right at
06:30. The first row is already uploaded when the second row and the offsets are added.

    "clock_offsets": [
      {"seconds_ahead": 0},
      {"since": "1970-01-01T00:00:00Z", "seconds_ahead": -1799128800},
      {"since": "2027-01-05T06:30:00Z", "seconds_ahead": 0}]

    device,start,end,steps
    watch,2027-01-04T09:00:00Z,2027-01-04T10:00:00Z,5000
    watch,1970-01-01T00:05:00Z,1970-01-01T00:25:00Z,300

- **Right answer:** it keeps the 5,000 on 2027-01-04, and adds the 300 on the 5th. The clock was
  right on the 4th. While it was wrong, it only showed half an hour of 1970.
- **What it did:** it deleted the entry of the 4th, with no `--delete-missing`, and uploaded it 57
  years later. It printed `2027-01-05     300  watch 300` and `2084-01-08    5000  watch 5000`, and
  exited with 0, with no warning.
- It does the same without the first offset. A made-up offset of 0 since 1971 gives the right answer.

### Bug: an offset that lasted ten minutes is applied for good, and later walks count twice
At 08:00 on 2027-01-05 the watch was set to 20:00 by mistake. It was put right at 08:10. Two days
later, both devices record one walk.

    "clock_offsets": [
      {"since": "2027-01-05T20:00:00Z", "seconds_ahead": 43200},
      {"since": "2027-01-05T08:10:00Z", "seconds_ahead": 0}]

    device,start,end,steps
    watch,2027-01-07T09:00:00Z,2027-01-07T10:00:00Z,5000
    phone,2027-01-07T09:00:00Z,2027-01-07T10:00:00Z,4800

- **Right answer:** `2027-01-07    5000  watch 5000`, as with no offsets. The clock has been right
  since 08:10 on the 5th. The offsets can't have come in the other order: once each `since` is
  corrected, the first began at 08:00 and the second at 08:10.
- **What it did:** it moved the watch's row back 12 hours, and uploaded the phone's as well. It
  printed `2027-01-06    5000  watch 5000` and `2027-01-07    4800  phone 4800`, and exited with 0,
  with no warning. If the right entry was already uploaded, it deleted that.
- It does the same with the offsets listed the other way round. A made-up offset of 0 since 20:10
  gives the right answer for these rows.

### For the owner to decide
I saw each of these. The numbers go on from the list above.

10. **A row that ends just as the clock is put back gains an hour.** The watch is 3,600 s ahead until
    it's put back from 11:00 to 10:00. Its 2,000 for 09:00–11:00 is uploaded for 08:00–11:00, and
    hides the phone's 3,000 for 10:00–11:00. The day gets 2,000, and with an end of 10:59 it gets
    5,000. A row doesn't include its end, so has this one "ended before then"?
11. **One entry that the service refuses holds up all those after it.** Say that it answers 422 to a
    row dated 2037. With `--newest-first` that row comes first, so every run exits with 3 and uploads
    nothing. The message doesn't say which entry was refused.
12. **One odd entry of someone else's stops every run** (exit 3), and the command may not remove it.
    That happens with 12.5 steps, a null origin, or an end of 9999-12-31. README.md's promises of the
    service don't rule these out. Nor do they say whether a last cursor may be `""`, which does too.
13. **Naming the wrong folder once stops a customer's later runs.** A run or a preview of
    `ann/records` exits with 1, but leaves `ann/records/state/`. Every run of `ann` then exits with 1,
    saying "it's a folder", until someone removes that.
14. **An editor's backup undoes a correction.** A row of 900 is lowered to 90 in a.csv, and a.csv~
    still has the 900. The day stays at 900, even with `--delete-missing`, and the run exits with 0.

### What else I tried
- 6,000 drawn walks on clocks with one to four resets, starting from the true times, and leaving out
  any whose start or end the clock showed twice. 393 got the wrong times. Of those, 346 had offsets
  whose `since` went backward, as in the second bug, and 33 more spanned two resets, as in the
  earlier review's. I looked at one of the other 14, and it was like the first bug.

I found nothing in these:
- Day boundaries in 598 zones, around their clock changes in 2010–2040, 2100 and 9000, against
  Python's. They differ only from November 2026, in Morocco, Western Sahara, Cuba and parts of
  Canada. Python's data here is older (2025b), so I couldn't check those.
- Counts and times in odd spellings, leap seconds and nanoseconds; odd device names, customer ids,
  file names, addresses, tokens and settle times; and closed standard streams.
- HTTPS, HTTP/1.0, chunks, gzip, 1xx replies, connections that close while idle, twelve error
  statuses in the middle of an upload, Retry-After on a 5xx, and odd JSON in ignored fields.
- Two minutes of runs, three at a time, with 533 of them killed, while the records were replaced and
  writes landed late. None of 489 adds overlapped an upload, and one more run put everything right.
- A real upload of 105,120 entries (15 s), and a repair that replaced them all (34 s, 92 MB).
  Previews of a year of rolling or cumulative rows, and of 300 devices, took at most 12 s.
