# Step History Uploader

A customer's watch, clip and phone often record the same walk, and the outside service that gets
their steps simply adds up whatever it's sent. This command uploads those overlapping records as one
clean timeline. It corrects known clock offsets, gives each stretch of time to the preferred device,
and divides a count where its interval is cut. When a better source turns up late, run it again. It
replaces only the entries that changed, and prints the daily totals with their sources.

## Try it
[example/ann](example/ann) is one customer's folder. Its customer.json says that Ann prefers her
watch, then her clip, then her phone, and that the clip was two minutes fast until January 6:

    {
      "id": "ann",
      "time_zone": "Europe/Berlin",
      "devices": [
        {"name": "watch"},
        {"name": "clip", "clock_offsets": [
          {"seconds_ahead": 120},
          {"since": "2027-01-06T12:00:00Z", "seconds_ahead": 0}
        ]},
        {"name": "phone"}
      ]
    }

Her records are in records/january.csv. The clip and the phone both saw her evening walk:

    device,start,end,steps
    phone,2027-01-05T08:00:00+01:00,2027-01-05T08:30:00+01:00,3000
    clip,2027-01-05T18:02:00+01:00,2027-01-05T18:22:00+01:00,2100
    phone,2027-01-05T18:00:00+01:00,2027-01-05T18:20:00+01:00,1800
    phone,2027-01-05T23:50:00+01:00,2027-01-06T00:20:00+01:00,1000

Run these lines from the project's top folder. They build the command, start a stand-in for the
service, and upload a copy of Ann's folder. The built file is tmp/main, but its help and its
messages call it `upload-steps`.

    stet build
    python3 test/steps_service.py 8099 & sleep 1
    export STEPS_URL=http://127.0.0.1:8099 STEPS_TOKEN=anything
    rm -rf tmp/ann && cp -r example/ann tmp/
    tmp/main tmp/ann

The command says what it will change on standard error, and then prints each day's total. The
evening walk comes from the clip alone, and the last walk is divided at Ann's midnight:

    keeping 0, deleting 0, adding 4
    2027-01-05    5433  phone 3333, clip 2100
    2027-01-06     667  phone 667

Now the watch's record of ten minutes of the morning walk arrives. Add it, run the command again,
and stop the stand-in:

    cp example/late-watch.csv tmp/ann/records/
    tmp/main tmp/ann
    kill $!

The phone's entry for that walk is replaced by three, with the watch's in the middle:

    keeping 3, deleting 1, adding 3
    2027-01-05    5633  phone 2333, clip 2100, watch 1200
    2027-01-06     667  phone 667

## Words used here
- A *record* is one device's count of steps from a start to an end. Each comes from a *row*, which
  is a line of a CSV file. A *walk* is a record with steps, and a *zero* is a record of 0 steps.
- A record is cut at the customer's midnights, and where it loses time to something better. Each
  stretch that it keeps is a *piece*. All the pieces together are the *timeline*.
- An *entry* is a count that the service holds. An *upload* is an entry that this command sent for a
  piece, and a *typed entry* is one that the customer typed in. Other apps can send entries too.
- A run first asks the service for a *listing* of its entries. The deletes and adds that bring the
  uploads in line with the timeline are a *repair*.

## A customer's folder
Keep just one folder for each customer.
- **customer.json** has the customer's id at the service, their time zone, and their devices with
  the most preferred first. A clock offset says how many seconds ahead a device's clock was, so a
  slow clock's is negative. Its `since` is what the clock showed just after the change, and without
  one it holds from the beginning. The offsets may be in any order. The file may also have
  `"count_once_from": "2027-01-05"`, which is described below.
- **records/** has every CSV file that has arrived, old ones included. Each begins with a header
  that names `device`, `start`, `end` and `steps`. Times are RFC 3339, by the device's clock. Write
  a file under a name that begins with a dot, and rename it once it's whole.
- **state/** is made by the command, for its lock and a marker that a call is unconfirmed. Don't
  remove it. Nothing is made in a folder that has no customer.json.

## Options and exit codes
| Option | Meaning |
|-|-|
| `--preview` | Work out the run, but send no add or delete. In place of the totals, print each day whose total would change, with what the service holds now and what it would hold, as in `2027-01-05    3400 ->    2100`. |
| `--delete-missing` | Delete or replace the uploads whose records are *missing*, which means that no row in records/ has the same device, the same start as the device wrote it, and at least the upload's steps. Without it, such a run is refused. So lowering a count may need it. It's also needed to replace uploads with another app's entry that has steps and is longer than 7 days (168 hours). |
| `--newest-first` | Work through the customer's days from the latest to the earliest, and finish each day's deletes and adds before the day before it. So if the run is cut short, it's the old days that are left. Only the order of the calls changes, and a preview is the same with it or without. |
| `--settle-time 60s` | Say how long after it's sent a call may still take effect. After a crash or a lost reply, the command waits this long, and then asks the service what it holds. Give every run the same value. |

| Exit code | Meaning |
|-|-|
| 0 | The service is up to date, or a preview has been printed. |
| 1 | There's a problem with the folder, or the run needs `--delete-missing`. |
| 2 | An option or an environment variable is wrong. |
| 3 | The upload isn't finished. |
| 4 | The totals couldn't be printed. |

It's always safe to run the command again. Until an unfinished repair is finished, some steps may be
missing, or a walk may still be counted twice. A busy service is waited for, up to about two minutes
for each call that it turns away with a 429.

## Counting a walk once
Say that a watch counts 2,000 for 08:00–08:20, and a phone counts the same walk as 2,100 for
08:00–09:00. The phone's count is spread over its hour, so 3,400 are uploaded. With
`count_once_from`, a record that starts on that day or later uploads at most its *allowance*, which
is its count less what other entries have during its time. Here the phone uploads 100, which makes
2,100. Adding, moving or removing the setting rewrites history, so try `--preview` first.
[NOTES.md](NOTES.md) has the exact rules, for this and for the rest of the program.

## Limits
### Which steps count
- A device's zeros give way to a walk that it missed altogether, as a watch on its charger does. So
  steps that a phone imagines in a car can count, even though the watch was worn. But a few steps
  make a watch worn for a whole walk: its 5 and then zeros hide the phone's 6,000.
- A device's longer record with steps replaces its shorter ones, whatever their counts, with no
  `--delete-missing`. So 7 steps for a week replace 5,000 for one hour of it.
- Under `count_once_from`, two different walks within one record's time, each seen by just one
  device, are taken for the same walk.

### Files of records
- A record can't be longer than 7 days (168 hours) once its clock is corrected, even with no steps.
  Such a row stops the run before anything is sent. Typed entries and other apps' may be any length.
- A drop in a record's count can go unnoticed if the record was uploaded in pieces, as it is across
  midnight or around a better device's walk, if `count_once_from` lowered it, or if an unfinished
  repair had deleted its entry. Each entry is compared with the rows by itself. A file that's cut
  inside its last number before its first upload sends 12 for 1200.
- An editor's backup in records/, such as a.csv~, is read like any other file. Its old row can undo
  a correction, even with `--delete-missing`.

### Clocks and time zones
- A time that a clock showed twice remains a guess, since a row doesn't say which it means. A start
  is taken for the last showing, and an end for the first after that. So two walks in a repeated
  hour can be put on top of each other, and then only one counts. A row whose end isn't after its
  start stops the run, unless the clock showed or ran up to that end after last showing that start.
- A time that a clock skipped is a guess too. It goes by the latest `since` that it has reached. If
  an offset rises by 120 s while the device goes on writing a row each minute, as when drift is
  measured now and then, two rows are dropped. After a restart from 1970, a row whose start the
  clock never showed can be uploaded decades out, with no warning.
- After a change of time zone, an old entry can cross midnight. `--newest-first` deletes it with its
  last day, so the day before lacks its part of those steps until its own turn.

### The customer's entries and other apps'
- A typed entry wins its whole stretch, however long it is and however few its steps, even 0. So 200
  typed in for a whole day replaces a watch's 5,000. Another app's entry with any steps does the
  same, and only needs `--delete-missing` if it's longer than 7 days and overlaps an upload.
- A customer's own corrections can be undone. An upload that they delete comes back in the next run.
  If they move one to another hour, the old hour is sent again, and the day has both.
- A run goes by its last listing. If the customer types in or edits an entry during a run, then
  until the next one an upload may overlap it, and the totals may miss it or count it both before
  and after its edit.

### Running the command
- An entry that the service always refuses holds up all those after it, in every run, and the
  message doesn't say which it is. With `--newest-first`, a refused entry in the future comes first.
- Each customer has one folder and one settle time. A copied folder, a removed state/ or a shorter
  `--settle-time` after a crash can upload an entry twice, until the next run.

## The service
Calls go to `STEPS_URL`, with `STEPS_TOKEN` as a bearer token. They're all in src/service.stet.

| Call | Answer |
|-|-|
| `GET /customers/ID/entries`, then with `?cursor=…` | `{"entries": […], "next_cursor": "…"}`, with no cursor on the last page |
| `POST /customers/ID/entries`, with an entry | 200, 201 or 204 once it's stored |
| `DELETE /customers/ID/entries/ENTRY_ID` | 200 or 204 once it's gone |

An entry has `origin`, `start`, `end` and `steps`, and the service gives it an `id`, which is a
string. A typed entry's origin is `manual`. Ours is `step-history-uploader`, and ours also have
`device` and `record_start`, which name the record that they came from. Any other field is ignored,
as are those two in an entry that isn't ours.

The service needn't detect repeats. But it has to:
- list every entry as it was sent, as soon as it has confirmed it, and skip none when another is
  added or removed between two pages;
- answer each call within 10 seconds, and keep a page under 16 MiB;
- give the last page no cursor or a null one, and not `""`;
- list every entry, whoever sent it, with an origin that's a string, a whole number of steps that
  isn't negative, and times in the years 1 to 9998 that don't go backward. One odd entry stops every
  run, with exit code 3, until someone else removes it;
- act on a call within the settle time or never, and never on one that it answers with 429;
- take a percent-encoded id as one name, even if it has a slash, and give no id that has a control
  character or that looks like a path with `.` or `..` in it;
- never reuse an id, and give an entry a new id and the origin `manual` if the customer edits it.

## What's proved
The proofs have three limits:
- They're about one run, and don't say that it ever succeeds.
- They take the service's last listing for what it holds. So they rely on the promises above, and
  don't see what the customer does after that listing.
- They go by the offsets in customer.json and the customer's days. Where a day begins is only
  tested, as is the subtraction of an offset's seconds, which the claims share with the code. A
  wrong offset, or a wrong guess at a time that a clock showed twice or skipped, can still hide
  steps or count them twice.

These are proved:
- **Uploads never overlap.** No two pieces share a moment. Before an entry is sent, every listed
  upload that overlaps it has been confirmed deleted. Between two listings, no two entries that
  overlap are sent, and none is sent after one has failed. A call to add an entry is only repeated
  if it never reached the service or got a 429.
- **Calls in doubt are waited out.** A run takes its lock before it reads the customer's files or
  calls the service. Before its first add or delete, it saves a marker to disk that a call is
  unconfirmed, and if one fails, the marker stays. Before each listing it looks for that marker, and
  if it's there, waits the whole settle time. That two runs find the same lock and the same marker
  is only tested.
- **Totals are only printed once the service is up to date.** That means that every piece with steps
  was listed or has been confirmed added, and every other upload has been confirmed deleted, second
  copies included. The totals come from that same timeline and listing, and each device's figure for
  a day is the sum of its pieces on that day. The figures for typed entries and other apps', each
  day's total and the printed text are only tested.
- **With `--newest-first`, later days are finished first.** Before an entry is added or deleted,
  every day later than the entry is up to date. So that's true wherever a run is cut short. The
  other rules here hold in both orders. That a day's own changes go forward in time, and that both
  orders make the very same deletes and adds, are only tested.
- **A preview changes nothing on the service.** It only lists, and what it prints is made from that
  listing and the timeline that a real run would upload. Its figures and its text are only tested.
- **No step is lost in a cut.** A record's count is the sum of its pieces, its shares of the time
  that it lost, and any steps that `count_once_from` took off. Each share is less than a step from
  the exact proportion. A record that overlaps nothing but zeros and less preferred devices' records
  keeps every step, with or without `count_once_from`.
- **With `count_once_from`, a walk counts once.** Take a record that starts on that day or later. If
  it uploads any steps, all the entries together have at most its count during its time. If it was
  lowered, they have at least its count. The setting raises no piece, changes no piece's time, and
  leaves earlier records alone. Which of a record's pieces lose the steps is only tested.
- **Typed entries are safe.** Only an entry that the service listed with our origin is deleted. No
  entry that's sent overlaps a listed one that was typed in, or that another app sent with steps.
- **Another app's entry of 0 steps never changes the timeline.**
- **Another app's long entry erases nothing unasked.** Without `--delete-missing`, no upload is
  deleted that overlaps another app's listed entry that has steps and is longer than 168 hours. The
  refusal's message and exit code are only tested.
- **The preferred device wins.** No piece overlaps a more preferred device's record, except a zero
  from while that device wasn't worn. Every recorded moment is in a piece, unless it's in a typed
  entry, or another app's with steps. Preference goes by the order of the customer's devices.
- **A record gets its true time.** It starts at the last moment when its clock showed its start, and
  ends at the first moment after that when the clock ran up to its end. So if the clock showed each
  just once, it gets its true time, and is read unless it's too long. Running up to the end counts
  as showing it. Its count never changes, and it keeps its length if it began and ended under one
  offset. What's done where there's no such moment, and at the first and last microsecond of the
  years 1 to 9998, isn't proved.
- **A zero hides no walk that its device missed altogether.** A watch's zero only takes time from a
  less preferred device's walk if the watch counted some steps during that walk. It never takes time
  from the watch's own steps. The same goes for any device.
- **Only changes are sent.** A piece that's listed isn't sent again. An upload is only deleted if
  it's wrong, has no steps or has a copy. Without `--delete-missing`, it's only deleted if some row
  has its device, its record's start and at least its steps.

## What's only tested
- **The rules hold from one run to the next.** A fake service checks at every call that no two
  uploads overlap, that no other entry is deleted, and that no upload overlaps one that it has
  listed. Simulations try lost replies, late calls, kills, power cuts and failing disks, on fixed
  and on drawn records, and runs that start at once, in either order. Other tests have the customer
  type in or edit an entry between the calls of a repair, or lose or change a row after an upload.
- **A busy service is waited for.** Tests check how long a run waits after a 429, that it obeys
  Retry-After, and that it goes on after a write's 503.
- **The code around the proofs does its job.** Tests cover reading the files, which offsets are
  refused, times that a clock skipped, ties between one device's records, where days begin (the
  setting's too), the addresses and cursors of HTTP calls, the JSON of an entry's fields, when a run
  gives up, when a preview is refused, the exit codes and the totals as noted above. They also cover
  the rules that a record is only cut at midnight or where it loses its time, and that a run of the
  wrong folder leaves nothing behind.
- **Whole runs match a model** that shares no code with the program (src/model.tests). Its
  stories have three devices, zeros, clock offsets, four time zones, changes of
  preference and of `count_once_from`, typed and edited entries and another app's. After each run
  that succeeds, every entry and every total has to match. Where nothing fails, no write may be
  wasted, the writes have to come in the model's order, with `--newest-first` or without, and a
  preview has to show what the next run does.
- **The built program handles large histories.** It runs on a year of records for every minute
  (534,000 records and 17,520 entries), then with a year of zeros on top, with `count_once_from` and
  previews, newest first after a change of time zone, beside another app's long entries, with two
  changes of clock an hour, and under a rate limit. Entries are sent one at a time, so a first
  upload takes one round trip for each.

## Working on it
Run `stet test --fix` after an edit. A change has to pass `stet prove --thorough`, and then
`stet test --thorough --scripts`.

| To see how a run | Read these, in src/ |
|-|-|
| takes its options and its lock | main.stet, turn.stet |
| reads the folder | customer_folder.stet, customer.stet, records.stet, clocks.stet |
| works out the timeline | timeline.stet, allowance.stet, other_entries.stet |
| repairs the uploads | sync.stet, refusals.stet, repair.stet, progress.stet |
| calls the service | service.stet, patience.stet |
| prints the totals | totals.stet |

A module's tests are beside it. Tests of whole runs are in src/runs/, with a file for each subject,
and the scripts in test/ run the built program.
