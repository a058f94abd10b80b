// Lays out the practice chart.
import ./cues { Cue }
import ./directions { Plan }
import ./performance { Played, Turn }
import ./places { Place }
import ./sheet { Piece }
import ./song { Song }
import ./stretch { Excerpt, Stretch }
import ./timeline { Entry, Visit }
import ./timing { Totals }

const headings: List<Text> = ["Bar", "Time", "Meter", "Tempo", "Pass"]

// The song is played twice, first to size the columns, so that the chart needn't fit in memory.
pub fn write<E>(plan: Plan, chosen: Stretch, print_line: fn(Str) fails E) {
  // The rows are the whole chart's, numbered on from the stretch's first bar.
  claim before bar_row(_, entry, _) {
    entry.number == chosen.first + bar_row.calls.size
      and any bars: Bars { stretch.is_in_whole_chart(entry, bars.played, plan) }
  }

  // Every bar of the stretch has had its row, and the total is their sum.
  claim before total_line(total) {
    total.bars == bar_row.calls.size and any bars: Bars {
      chosen.ends_with(bars.played, plan)
        and timeline.is_total_of(total, chosen.part_of(bars.played))
    }
  }

  claim if succeeds { total_line called }

  widths = column_widths(plan, chosen)
  if plan.song.title() is some(title) { print_line("{title}\n") }
  print_line(row(widths, headings, "Words"))

  var excerpt = Excerpt(plan, chosen), totals = Totals(), visit: Visit? = none
  while excerpt.next() is some(entry) {
    invariant excerpt.is_of(plan, chosen) and totals.bars == bar_row.calls.size
    invariant timeline.is_total_of(totals, chosen.part_of(excerpt.so_far()))

    if entry.number > chosen.first {
      for jump in entry.played.jumps { print_line(remark(widths, "-> {jump.text}")) }
    }

    if entry.visit != visit {
      print_line("")
      if entry.visit is some(entered) { print_line(section_heading(entered)) }
      visit = entry.visit
    }

    print_line(bar_row(plan, entry, widths))
    for cue in entry.cues { print_line(remark(widths, cue_text(cue))) }
    totals.add_bar(entry.played.setting.meter, entry.played.setting.tempo)
  }

  print_line(total_line(totals))
}

// Any number of bars, where a List has a limit.
spec data Bars { played: List<Played> }

fn bar_row(plan: Plan, entry: Entry, widths: [Size]) -> Text {
  row(widths, cells(plan, entry), entry.played.pieces.map(piece_text).join(" "))
}

fn total_line(totals: Totals) -> Text { "\nTotal: {totals}" }

// What goes under each heading. These are all ASCII, so their sizes are their widths.
fn cells(plan: Plan, entry: Entry) -> List<Text> {
  setting = entry.played.setting
  [
    "{entry.number}",
    "{entry.start}",
    "{setting.meter}",
    "{setting.tempo}",
    passes_text(plan, entry.played.turn),
  ]
}

fn passes_text(plan: Plan, turn: Turn) -> Text {
  var parts = passes_at(plan.song, turn.place)
  if turn.recalled is some(inner) {
    parts.append(passes_at(plan.passage_at(turn.place.at).song, inner))
  }

  parts.join(", ")
}

fn passes_at(song: Song, place: Place) -> List<Text> {
  var parts = List<Text>()
  for pass in reverse place.passes {
    repeat = song.repeats[pass.repeat]
    prefix = if repeat.ending_at(place.at) is not none { "ending " } else { "" }
    parts.push("{prefix}{pass.number} of {repeat.times}")
  }

  parts
}

fn column_widths(plan: Plan, chosen: Stretch) -> List<Size> {
  var widths: List<Size> = headings.map(heading => heading.size)
  var excerpt = Excerpt(plan, chosen)
  while excerpt.next() is some(entry) {
    for column, cell in cells(plan, entry) { widths[column] = max(widths[column], cell.size) }
  }

  widths
}

fn row(widths: [Size], texts: [Text], words: Str) -> Text {
  var line = ""
  for column, text in texts { line.add("{text.pad_start(widths[column])}  ") }
  line + words
}

// A line that's set in under the words.
fn remark(widths: [Size], text: Str) -> Text {
  " ".repeat(widths.sum(width => width + 2)) + "  {text}"
}

fn cue_text(cue: Cue) -> Text {
  fill = if cue.fill.is_empty() { "* fill" } else { "* fill ({cue.fill})" }
  if cue.words.is_empty() { return "{fill} before any words" }
  text = "{fill} after \"{cue.words.join(" ")}\""
  if cue.bars_ago > 1 { "{text}, sung {cue.bars_ago} bars earlier" } else { text }
}

fn piece_text(piece: Piece) -> Text {
  match piece {
    :word(word) => word
    :fill(_) => "[FILL]"
  }
}

fn section_heading(visit: Visit) -> Text {
  if visit.number == 1 { visit.name } else { "{visit.name} ({ordinal(visit.number)} time)" }
}

fn ordinal(number: Int) -> Text { "{number}{ordinal_suffix(number % 100, number % 10)}" }

table ordinal_suffix(last_two_digits: Int, last_digit: Int) -> Str {
  11..=13 | _ => "th"
  _       | 1 => "st"
  _       | 2 => "nd"
  _       | 3 => "rd"
  _       | _ => "th"
}

expect [2, 3, 4, 11, 21, 112].map(ordinal).join(" ") == "2nd 3rd 4th 11th 21st 112th"
