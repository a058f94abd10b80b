// Lays out the practice chart.
import ./cues { Cue }
import ./directions { Plan }
import ./performance { Played }
import ./rows { Row, Rows }
import ./sheet { Piece }
import ./stretch { Stretch }
import ./timeline { Visit }
import ./timing { Totals }

const headings: List<Text> = ["Bar", "Time", "Meter", "Tempo", "Pass"]

// The song is played twice, first to size the columns, so that the chart needn't fit in memory.
pub fn write<E>(plan: Plan, chosen: Stretch, is_compact: Bool, print_line: fn(Str) fails E) {
  // The rows are the whole chart's, numbered on from the stretch's first bar.
  claim before row_line(row, _) {
    is_next_to_print(row.first.number, chosen)
      and any bars: Bars { row.is_in_whole_chart(bars.played, plan) }
      and (is_compact or row.bars == 1)
  }

  // Every bar of the stretch has been in a row, and the total is their sum.
  claim before total_line(total) {
    is_next_to_print(chosen.first + total.bars, chosen) and any bars: Bars {
      chosen.ends_with(bars.played, plan)
        and timeline.is_total_of(total, chosen.part_of(bars.played))
    }
  }

  claim if succeeds { total_line called }

  widths = column_widths(plan, chosen, is_compact)
  if plan.song.title() is some(title) { print_line("{title}\n") }
  print_line(aligned(widths, headings, "Words"))

  var shown = Rows(plan, chosen, is_compact), totals = Totals(), visit: Visit? = none
  while shown.next() is some(row) {
    invariant is_next_to_print(chosen.first + totals.bars, chosen)
    invariant timeline.is_total_of(totals, chosen.part_of(shown.so_far()))

    entry = row.first
    if entry.number > chosen.first {
      for jump in entry.played.jumps { print_line(remark(widths, "-> {jump.text}")) }
    }

    if entry.visit != visit {
      print_line("")
      if entry.visit is some(entered) { print_line(section_heading(entered)) }
      visit = entry.visit
    }

    print_line(row_line(row, widths))
    for cue in entry.cues { print_line(remark(widths, cue_text(cue))) }
    for added in 0..row.bars {
      invariant timeline.is_total_of(
        totals,
        shown.so_far()[chosen.first - 1..entry.number - 1 + added],
      )

      totals.add_bar(entry.played.setting.meter, entry.played.setting.tempo)
    }
  }

  print_line(total_line(totals))
}

// Any number of bars, where a List has a limit.
spec data Bars { played: List<Played> }

// It's the bar after the latest row's last, or the stretch's first if there's been no row.
spec fn is_next_to_print(number: Int, chosen: Stretch) -> Bool {
  (row_line never called and number == chosen.first)
    or (last row_line(latest, _) returned _ and number == latest.first.number + latest.bars)
}

fn row_line(row: Row, widths: [Size]) -> Text {
  words = if row.bars == 1 {
    row.first.played.pieces.map(piece_text).join(" ")
  } else {
    "({row.bars} bars)"
  }

  aligned(widths, cells(row), words)
}

fn total_line(totals: Totals) -> Text { "\nTotal: {totals}" }

// What goes under each heading. These are all ASCII, so their sizes are their widths.
fn cells(row: Row) -> List<Text> {
  number = row.first.number
  setting = row.first.played.setting
  [
    if row.bars == 1 { "{number}" } else { "{number}-{number + row.bars - 1}" },
    "{row.first.start}",
    "{setting.meter}",
    "{setting.tempo}",
    row.passes,
  ]
}

fn column_widths(plan: Plan, chosen: Stretch, is_compact: Bool) -> List<Size> {
  var widths: List<Size> = headings.map(heading => heading.size)
  var shown = Rows(plan, chosen, is_compact)
  while shown.next() is some(row) {
    for column, cell in cells(row) { widths[column] = max(widths[column], cell.size) }
  }

  widths
}

fn aligned(widths: [Size], texts: [Text], words: Str) -> Text {
  var line = ""
  for column, text in texts { line.add("{text.pad_start(widths[column])}  ") }
  line + words
}

// A line that's set in under the words.
fn remark(widths: [Size], text: Str) -> Text {
  " ".repeat(widths.sum(width => width + 2)) + "  {text}"
}

fn cue_text(cue: Cue) -> Text {
  fill = if cue.fill.is_empty() { "* fill" } else { "* fill ({cue.fill})" }
  if cue.words.is_empty() { return "{fill} before any words" }
  text = "{fill} after \"{cue.words.join(" ")}\""
  if cue.bars_ago > 1 { "{text}, sung {cue.bars_ago} bars earlier" } else { text }
}

fn piece_text(piece: Piece) -> Text {
  match piece {
    :word(word) => word
    :fill(_) => "[FILL]"
  }
}

fn section_heading(visit: Visit) -> Text {
  if visit.number == 1 { visit.name } else { "{visit.name} ({ordinal(visit.number)} time)" }
}

fn ordinal(number: Int) -> Text { "{number}{ordinal_suffix(number % 100, number % 10)}" }

table ordinal_suffix(last_two_digits: Int, last_digit: Int) -> Str {
  11..=13 | _ => "th"
  _       | 1 => "st"
  _       | 2 => "nd"
  _       | 3 => "rd"
  _       | _ => "th"
}

expect [2, 3, 4, 11, 21, 112].map(ordinal).join(" ") == "2nd 3rd 4th 11th 21st 112th"
