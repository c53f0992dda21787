// The wording of replies that list things.
import ./positions { TimelineId }
import ./tree { Timeline }

pub fn timelines(rows: [(TimelineId, Timeline)]) -> Text {
  listing(rows.map(((id, timeline)) => {
    parent = if timeline.parent is some(parent_id) { "{parent_id}" } else { "-" }
    "{id} {parent} {timeline.start} {timeline.end} {timeline.writer.percent_encode()}"
  }))
}

fn listing(lines: [Text]) -> Text {
  var reply = "OK {lines.size}\n"
  for line in lines { reply.add("{line}\n") }
  reply
}
