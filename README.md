# Step History Uploader

A command that uploads overlapping step records from a customer's wearables as one clean timeline.
It corrects known clock offsets, gives each stretch to the preferred device, and divides counts
where intervals are cut. When a better source turns up late, run it again. It replaces only the
entries that changed, and prints the daily totals with their sources.

## Try it
Build it with `stet build`, which writes tmp/main. Then, with a stand-in for the service:

    python3 test/steps_service.py 8099 & sleep 1
    export STEPS_URL=http://127.0.0.1:8099 STEPS_TOKEN=anything
    cp -r example/ann tmp/
    tmp/main tmp/ann
    cp example/late-watch.csv tmp/ann/records/
    tmp/main tmp/ann
    kill $!

The second run prints this, with the first line on standard error:

    keeping 3, deleting 1, adding 3
    2027-01-05    5633  phone 2333, clip 2100, watch 1200
    2027-01-06     667  phone 667

## A customer's folder
Keep just one folder for each customer. [example/ann](example/ann) is a sample.
- **customer.json** has the customer's id at the service, their time zone, and their devices with
  the most preferred first. A clock offset says how many seconds ahead a device's clock was, from
  `since` by that clock, or else from the beginning. A slow clock's is negative.
- **records/** has every CSV file that has arrived, old ones included. The columns are `device`,
  `start`, `end` and `steps`, and times are RFC 3339, by the device's clock.
- **state/** is made by the command, for its lock and a note that a call is unconfirmed.

| Option | Meaning |
|-|-|
| `--delete-missing` | Delete the entries whose records are no longer in records/. Without it, such a run is refused, so that a lost file can't erase history. |
| `--settle-time 60s` | How long after it's sent a call may still take effect. After a crash or a lost reply, the command waits this long, and then asks the service what it holds. |

The exit code is 0 when the service is up to date, 1 for a problem with the folder, 2 for a wrong
option or setting, 3 if the upload isn't finished, and 4 if the totals couldn't be printed. It's
always safe to run it again. Until an unfinished repair is finished, some steps may be missing.

## The service
Calls go to `STEPS_URL`, with `STEPS_TOKEN` as a bearer token. They're all in src/service.stet.

| Call | Answer |
|-|-|
| `GET /customers/ID/entries`, then with `?cursor=…` | `{"entries": […], "next_cursor": "…"}`, with no cursor on the last page |
| `POST /customers/ID/entries`, with an entry | 200, 201 or 204 once it's stored |
| `DELETE /customers/ID/entries/ENTRY_ID` | 200 or 204 once it's gone |

An entry has `origin`, `start`, `end` and `steps`, and the service gives it an `id`, which is a
string. A typed entry's origin is `manual`. Ours is `step-history-uploader`, and ours also have
`device` and `record_start`, which name the record that they came from.

The service needn't detect repeats. But it has to:
- list every entry as it was sent, as soon as it has confirmed it;
- act on a call within the settle time or never, and never on one that it answers with 429;
- never reuse an id, and give an entry a new id and the origin `manual` if the customer edits it.

## What's proved
- **No overlaps.** No two pieces of the timeline share a moment. Before an entry is sent, every
  upload that the service listed and that overlaps it has been confirmed deleted. One pass of a
  repair never sends two entries that overlap, and sends none after one has failed.
- **No step is lost in a cut.** However an interval is cut, the shares add up to its whole count,
  and each is less than a step from the exact proportion. Each piece of the timeline has its share.
- **Typed entries are safe.** Only an entry that the service lists with our origin is taken for an
  upload, and a repair deletes nothing but uploads.
- **The preferred device wins.** No piece overlaps a more preferred device's record, or the time
  that's reserved for other entries. Every other recorded moment is in a piece.
- **Only changes are sent.** A repair keeps one copy of each upload that's still right, deletes the
  rest, and adds the pieces with steps that aren't there.

## What's only tested
- That nothing overlaps across lost replies, late calls, kills, power cuts, failing disks and runs
  that start at once. Simulations try these against a fake service that checks at every call.
- Reading the files, clock offsets, ties between one device's records, where days begin, reserving
  the time of typed entries, the pages and contents of HTTP calls, and the totals. Whole runs are
  compared with a minute-by-minute model.
- The built program, on a year of records for every minute (534,000 records and 17,520 entries).
  Entries are sent one at a time, so a first upload takes one round trip for each.
