import json
import web
import ./helpers { counted, minute }
import ./spans { Steps }
import ./timeline { Source }

fn watch(start: Int, end: Int, steps: Steps) -> Piece {
  Piece { source: Source { device: "watch", start: minute(0) }, count: counted(start, end, steps) }
}

fn remote() -> Service {
  Service { api: web.Client { site: web.site("https://steps.example") }, customer: "ann" }
}

// Each upload's id is its position.
fn uploaded(pieces: [Piece]) -> List<Upload> {
  var entries = List<Text>()
  for id, piece in pieces {
    entries.push(
      json.object()
        .put("id", "{id}")
        .put("origin", "step-history-uploader")
        .put("start", piece.count.span.start)
        .put("end", piece.count.span.end)
        .put("steps", piece.count.steps)
        .put("device", piece.source.device)
        .put("record_start", piece.source.start)
        .finish()
    )
  }

  var http = web.FakeHttp {
    replies: [web.reply(200, json.object().raw_list("entries", entries).finish())],
  }

  with Http = edit http { remote().list().uploads }
}

// The methods of the calls that are made, if the service answers with these statuses.
fn calls(plan: Plan, statuses: [u16]) -> Text {
  var http = web.FakeHttp { replies: statuses.map(status => web.reply(status)) }
  with Http = edit http {
    plan.carry_out(remote(), :oldest_first, Zone.new_utc()) catch _ {}
  }

  http.sent.map(request => request.method).join(" ")
}

test "only what changed is replaced" {
  uploads = uploaded([watch(0, 10, 100), watch(10, 20, 200), watch(20, 30, 300)])
  plan =
    Plan(uploads, [watch(0, 10, 100), watch(10, 20, 201), watch(20, 30, 300), watch(30, 40, 0)])
  expect plan.kept == [uploads[0], uploads[2]]
  expect plan.stale == [uploads[1]] and plan.missing == [watch(10, 20, 201)]
}

test "a second copy of an entry is deleted" {
  uploads = uploaded([watch(0, 10, 100), watch(0, 10, 100)])
  plan = Plan(uploads, [watch(0, 10, 100)])
  expect plan.kept == [uploads[0]] and plan.stale == [uploads[1]] and plan.missing.is_empty()
}

test "a stale entry goes just before its replacement, and a failure stops the repair" {
  uploads = uploaded([watch(40, 50, 4), watch(20, 30, 3), watch(10, 20, 2), watch(0, 10, 1)])
  plan = Plan(uploads, [watch(5, 20, 9), watch(20, 30, 9)])
  expect calls(plan, [204, 204, 201, 204, 201, 204]) == "DELETE DELETE POST DELETE POST DELETE"
  expect calls(plan, [204, 500, 201]) == "DELETE DELETE"
}
