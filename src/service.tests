import error
import ./helpers { counted, minute }

const times = `"start":"2027-01-05T00:00:00.000Z","end":"2027-01-05T00:10:00.000Z","steps":700`
const source = `"device":"watch","record_start":"2027-01-05T00:00:00.000Z"`
const ours = `{"id":"1","origin":"step-history-uploader",` + times + "," + source + "}"
const typed = `{"id":"2","origin":"manual",` + times + "," + source + "}"

fn for_ann() -> Service {
  Service { api: web.Client { site: web.site("https://steps.example") }, customer: "ann" }
}

fn walk() -> Piece {
  Piece { source: Source { device: "watch", start: minute(0) }, count: counted(0, 10, 700) }
}

fn page(entries: [Str], cursor: Str = "null") -> Text {
  "\{\"entries\": [{entries.join(",")}], \"next_cursor\": {cursor}\}"
}

fn list(pages: [Text]) -> Holdings {
  var http = web.FakeHttp { replies: pages.map(body => web.reply(200, body)) }
  with Http = edit http { for_ann().list() }
}

test "the list is read to its end, and an entry that it repeats counts once" {
  holdings = list([page([ours], `"a"`), page([], `"b"`), page([ours, typed])])
  expect holdings.uploads == [Upload { id: "1", piece: walk() }]
  expect holdings.others
    == [OtherEntry { id: "2", origin: "manual", start: minute(0), end: minute(10), steps: 700 }]
}

test "another app's entry may have a device of its own" {
  theirs = `{"id":"3","origin":"treadmill",` + times + `,"device":{"model":"T2"}}`
  expect list([page([theirs])]).others
    == [OtherEntry { id: "3", origin: "treadmill", start: minute(0), end: minute(10), steps: 700 }]
}

test "only the id, origin, times and steps of someone else's entry are read" (value: json.Sample) {
  origin = each("manual", "treadmill")
  field = each("device", "record_start", "note")
  theirs =
    "\{\"id\":\"3\",\"origin\":\"{origin}\",{times},\"{field}\":{json.encode_deep(value.tree())}\}"
  expect list([page([ours, theirs])]) == Holdings {
    uploads: [Upload { id: "1", piece: walk() }],
    others: [OtherEntry { id: "3", origin, start: minute(0), end: minute(10), steps: 700 }],
  }
}

test "a list that can't be trusted is refused" {
  expect list([page([], `"a"`), page([], `"a"`)]) fails BadAnswer.endless_list
  expect list([page([ours.replace(`"id":"1",`, "")])]) fails BadAnswer.entry_without_id
  expect list([page([ours.replace(`"1"`, `""`)])]) fails BadAnswer.malformed_entry("")
  expect list([page([ours.replace("device", "other")])]) fails BadAnswer.malformed_entry("1")
  expect list([page([ours.replace(`"watch"`, "7")])]) fails BadAnswer.malformed_entry("1")
  expect list([page([ours.replace("00:10", "00:00")])]) fails BadAnswer.malformed_entry("1")
  expect list([page([typed.replace("05T00:10", "04T00:10")])]) fails BadAnswer.malformed_entry("2")
  expect list([`{}`]) fails error.Error { .. }
}

test "an entry that may have been added isn't sent again" {
  var http = web.FakeHttp { replies: [web.reply(each(500, 502, 503, 504)), web.reply(201)] }
  with Http = edit http { expect for_ann().add(walk()) fails error.Error { .. } }
  expect http.sent.size == 1
}

test "a delete that's only queued or not found isn't taken as done" {
  var http = web.FakeHttp { replies: [web.reply(202), web.reply(404), web.reply(204)] }
  upload = Upload { id: "1", piece: walk() }
  with Http = edit http {
    expect for_ann().delete(upload) fails BadAnswer.unconfirmed(202)
    expect for_ann().delete(upload) fails error.Error { cause: :missing, .. }
    for_ann().delete(upload)
  }
}

type Call = list | add | delete

// Makes the call, which gets these replies and then succeeds. Returns whether it got that far, and
// the whole seconds that it took.
fn outcome(call: Call, replies: [web.SendResult]) -> (Bool, Int) {
  var http = web.FakeHttp { replies: replies + [web.reply(200, page([]))] }
  began = Clock.monotonic()
  with Http = edit http {
    match call {
      :list => _ = for_ann().list()
      :add => for_ann().add(walk())
      :delete => for_ann().delete(Upload { id: "1", piece: walk() })
    }
  } catch _ {
    return (false, (Clock.monotonic() - began).seconds())
  }

  (true, (Clock.monotonic() - began).seconds())
}

fn busy(retry_after: Str) -> web.SendResult { web.reply(429, "", [("retry-after", retry_after)]) }

test "the waits after a 429 grow, and end after about two minutes" {
  call = each(Call.all)
  expect [1, 4, 5, 6, 7, 18, 19].map(count => outcome(call, List.filled(count, web.reply(429))))
    == [(true, 0), (true, 1), (true, 3), (true, 6), (true, 12), (true, 122), (false, 122)]
}

test "a Retry-After is waited out, unless it goes past the two minutes" {
  call = each(Call.all)
  expect outcome(call, [busy("120")]) == (true, 120)
  expect outcome(call, [busy("60"), busy("60")]) == (true, 120)
  expect outcome(call, [busy("100"), busy("30")]) == (false, 100)
  expect outcome(call, [busy(each("121", "99999999999999999999", "Fri, 31 Dec 9999 00:00:00 GMT"))])
    == (false, 0)
}

test "a 503 is only tried again at once in a listing" {
  call = each(Call.all)
  expect outcome(call, [web.reply(503)]) == (call is :list, 0)
}

test "a delete that's asked to wait for room is tried again" {
  expect outcome(:delete, [web.reply(507, "", [("retry-after", "5")])]) == (true, 5)
}

test "a service that's down isn't waited for as a busy one is" {
  expect outcome(each(Call.all), List.filled(4, web.reply(502))) == (false, 0)
}

test "an entry isn't sent again after a 429 which says that it may have been added" {
  expect outcome(:add, [web.reply(429, "", [("x-partly-done", "true")])]) == (false, 0)
}

test "a delete that's turned away is tried again, even after a try that's in doubt" {
  expect outcome(:delete, [web.reply(502), busy("5")]) == (true, 5)
}

fn ours_with_id(id: Str) -> Text { ours.replace(`"1"`, json.quote(id)) }

// The address that's used to delete the upload that the service lists with this id.
fn address_to_delete(id: Str) -> Text {
  upload = list([page([ours_with_id(id)])]).uploads[0]
  var http = web.FakeHttp { replies: [web.reply(204)] }
  with Http = edit http { for_ann().delete(upload) }
  http.sent[0].url
}

test "an id in base64 may have a slash" {
  expect address_to_delete("q/8+Aw==")
    == "https://steps.example/customers/ann/entries/q%2F8%2BAw%3D%3D"
}

table IdPart | text: Str {
  word       | "q8"
  slash      | "/"
  dots       | ".."
  percent    | "%2F"
  tildes     | "~~"
  query      | "?a=#"
  wide       | "é "
}

type IdParts = List<IdPart> where it.size <= 5

test "any id is deleted at an address of its own, unless it could name something else" (
  parts: IdParts,
) {
  id = parts.map(part => part.text).join("")

  // To a server that decodes an address too soon or too often, %2F and ? also end a name.
  names = id.replace("%2F", "/").replace("?", "/").split('/')
  if parts.all(part => part is :slash) or names.has("..") {
    expect list([page([ours_with_id(id)])]) fails BadAnswer.malformed_entry(id)
  } else {
    address = address_to_delete(id)
    (collection, some(name)) = address.cut_last('/') else panic("an address has a path")
    expect collection == "https://steps.example/customers/ann/entries"
    expect not name.has('?') and name.percent_decode() == id
  }
}
