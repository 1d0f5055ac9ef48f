import ./customer
import ./fake_service { Entry }
import ./model { Changes, FirstDay, Model, Walks }
import ./records
import ./service { OtherEntry }

// With more changes, the setting would often be removed or the walks hidden.
type FewChanges = Changes where it.size <= 4

// Few stories have a row that's lowered in several pieces. With no service, many more can be tried.
test "the timeline matches the model when walks count once" (
  walks: Walks,
  first_day: FirstDay,
  changes: FewChanges,
) {
  var story = Model(walks, first_day), entered = List<Entry>()
  for change in changes {
    if story.apply(change, []) is some(:add_entry(entry)) { entered.push(entry) }
  }

  owner = customer.parse(story.profile())
  rows = records.parse("device,start,end,steps\n{story.rows().join("")}", owner.devices)
  others = entered.map(entry => OtherEntry {
    id: entry.id,
    origin: entry.origin,
    start: entry.start,
    end: entry.end,
    steps: entry.steps,
  })

  pieces = timeline_for(History { customer: owner, records: rows }, Holdings { others })
  uploads = pieces.filter(piece => piece.count.steps > 0).map(piece => Entry {
    origin: "step-history-uploader",
    start: piece.count.span.start,
    end: piece.count.span.end,
    steps: piece.count.steps,
    device: piece.source.device,
    record_start: piece.source.start,
  })

  expect uploads == story.uploads(entered)
}
