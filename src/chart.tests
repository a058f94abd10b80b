import ./directions
import ./marks { Problem }
import ./model { Block, Model }
import ./song

type Blocks = List<Block> where 1 <= it.size <= 4

fn model_row(entry: Entry) -> Text {
  setting = entry.played.setting
  section = entry.visit?.name else ""
  heard = entry.cues.map(cue => "<{cue.words.join(" ")}>").join("")
  "{entry.number} {entry.start} {setting.meter} {setting.tempo} {section} {heard}"
}

test "a song and any stretch of it match the model" (blocks: Blocks, skipped: u8, length: u8) {
  expected = Model(blocks)
  parsed = song.parse(expected.sheet)
  order = expected.order() else {
    message = "{directions.follow(parsed).size} jumps" catch Problem(problem) { problem.message }
    expect message.starts_with("these directions would loop forever")
    return
  }

  bars = Timeline(parsed, directions.follow(parsed))
  first = Int(skipped) % order.size
  for (start, end) in [(0, order.size), (first, first + 1 + Int(length) % (order.size - first))] {
    chosen = Stretch { first: start + 1, last: if end == order.size { none } else { end } }
    var rows = List<Text>(), last_line = ""
    chosen.each_bar(copy bars, entry => rows.push(model_row(entry)))
    expect rows == expected.rows(order)[start..end]
    write(parsed, bars, chosen, line => { last_line = line.trim() })
    expect last_line == expected.total(order[start..end])
  }
}
