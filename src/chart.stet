// Lays out the practice chart.
import ./cues { Cue }
import ./places { Place }
import ./sheet { Piece }
import ./song { Song }
import ./stretch { Stretch }
import ./timeline { Entry, Timeline, Visit }
import ./timing { Totals }

const headings: List<Text> = ["Bar", "Time", "Meter", "Tempo", "Pass"]

// The song is played twice, first to size the columns, so that the chart needn't fit in memory.
pub fn write<E>(song: Song, timeline: Timeline, stretch: Stretch, print_line: fn(Str) fails E) {
  widths = column_widths(song, timeline, stretch)
  if song.title() is some(title) { print_line("{title}\n") }
  print_line(row(widths, headings, "Words"))

  var totals = Totals(), visit: Visit? = none
  stretch.each_bar(timeline, entry => {
    if entry.number > stretch.first {
      for jump in entry.played.jumps { print_line(remark(widths, "-> {jump.text}")) }
    }

    if entry.visit != visit {
      print_line("")
      if entry.visit is some(entered) { print_line(section_heading(entered)) }
      visit = entry.visit
    }

    print_line(row(widths, cells(song, entry), entry.played.pieces.map(piece_text).join(" ")))
    for cue in entry.cues { print_line(remark(widths, cue_text(cue))) }
    totals.add_bar(entry.played.setting.meter, entry.played.setting.tempo)
  })

  print_line("\nTotal: {totals}")
}

// What goes under each heading. These are all ASCII, so their sizes are their widths.
fn cells(song: Song, entry: Entry) -> List<Text> {
  setting = entry.played.setting
  [
    "{entry.number}",
    "{entry.start}",
    "{setting.meter}",
    "{setting.tempo}",
    passes_text(song, entry.played.turn.place),
  ]
}

fn passes_text(song: Song, place: Place) -> Text {
  var parts = List<Text>()
  for pass in reverse place.passes {
    repeat = song.repeats[pass.repeat]
    prefix = if repeat.ending_at(place.at) is not none { "ending " } else { "" }
    parts.push("{prefix}{pass.number} of {repeat.times}")
  }

  parts.join(", ")
}

fn column_widths(song: Song, timeline: Timeline, stretch: Stretch) -> List<Size> {
  var widths: List<Size> = headings.map(heading => heading.size)
  stretch.each_bar(timeline, entry => {
    for column, cell in cells(song, entry) { widths[column] = max(widths[column], cell.size) }
  })

  widths
}

fn row(widths: [Size], texts: [Text], words: Str) -> Text {
  var line = ""
  for column, text in texts { line.add("{text.pad_start(widths[column])}  ") }
  line + words
}

// A line that's set in under the words.
fn remark(widths: [Size], text: Str) -> Text {
  " ".repeat(widths.sum(width => width + 2)) + "  {text}"
}

fn cue_text(cue: Cue) -> Text {
  fill = if cue.fill.is_empty() { "* fill" } else { "* fill ({cue.fill})" }
  if cue.words.is_empty() { return "{fill} before any words" }
  text = "{fill} after \"{cue.words.join(" ")}\""
  if cue.bars_ago > 1 { "{text}, sung {cue.bars_ago} bars earlier" } else { text }
}

fn piece_text(piece: Piece) -> Text {
  match piece {
    :word(word) => word
    :fill(_) => "[FILL]"
  }
}

fn section_heading(visit: Visit) -> Text {
  if visit.number == 1 { visit.name } else { "{visit.name} ({ordinal(visit.number)} time)" }
}

fn ordinal(number: Int) -> Text { "{number}{ordinal_suffix(number % 100, number % 10)}" }

table ordinal_suffix(last_two_digits: Int, last_digit: Int) -> Str {
  11..=13 | _ => "th"
  _       | 1 => "st"
  _       | 2 => "nd"
  _       | 3 => "rd"
  _       | _ => "th"
}

expect [2, 3, 4, 11, 21, 112].map(ordinal).join(" ") == "2nd 3rd 4th 11th 21st 112th"
