// The roadmap command, which turns a marked lyric sheet into a drummer's practice chart.
import cli
import io
import ./chart
import ./directions { Plan }
import ./lookalikes { Lyric }
import ./marks { Written }
import ./sheet
import ./song { Song }
import ./stretch { Point }
import ./unplayed

// Unfolds the repeats, endings and jumps in a lyric sheet into a bar-by-bar practice chart.
data Options {
  sheet: cli.FileOrDash,  // the marked lyric sheet, or - for standard input
  // start at this bar or section, such as 17, Chorus, or Chorus:2 for its second time
  from: Point?,
  to: Point?,     // stop after this bar or section
  only: Point?,   // print just this bar or section
  compact: Bool,  // show each run of bars with no words and no fill as one row
} where only is none or (from is none and to is none), "--only can't go with --from or --to"

Options is cli.Cli {
  sheet as "SHEET", from as "--from PLACE", to as "--to PLACE", only as "--only PLACE"
}

const bad_sheet: u8 = 1
const bad_request: u8 = 2
const lost_output: u8 = 3

fn main() -> u8 {
  // Words that look like marks are only reported once the chart and the exit code are settled.
  claim before warn_of_lookalikes(_) { print_chart returned _ }
  claim if last print_chart returned code { result == code }

  options = cli.read<Options>("roadmap") catch e { return cli.report(e) }
  bytes = io.reader_or_stdin(options.sheet.path()).read_all() catch e {
    return report(bad_request, "{e}")
  }

  text = bytes.utf8() else return report(bad_sheet, "the sheet isn't UTF-8 text")
  (song, like_marks) = read(text) catch problem { return report(bad_sheet, problem.message) }
  plan = directions.follow(song) catch problem { return report(bad_sheet, problem.message) }
  exit_code = print_chart(plan, options)
  warn_of_lookalikes(like_marks)
  exit_code
}

// Returns the song, and the words that look like marks. One pass over the text serves both.
fn read(text: Str) -> (Song, List<Written>) {
  var lyrics = List<Lyric>()
  items = sheet.parse(text, (line, tokens) => lyrics.append(lookalikes.lyrics_in(line, tokens)))
  song = Song(items)
  like_marks = lookalikes.find(lyrics, song.items)
  (song, like_marks)
}

fn print_chart(plan: Plan, options: Options) -> u8 {
  chosen = stretch.find(
    plan,
    options.only else options.from,
    options.only else options.to,
  ) catch e {
    return report(bad_request, e.message())
  }

  io.with_stdout(
    add => chart.write(plan, chosen, options.compact, line => add("{line}\n"))
  ) catch e {
    return report(lost_output, "the chart is incomplete: {e}")
  }

  warn_of_unplayed(unplayed.lines(plan))
  0
}

fn warn_of_unplayed(lines: [Int]) {
  if lines.is_empty() { return }
  noun = if lines.size == 1 { "line" } else { "lines" }
  numbers = lines.map(line => "{line}").join(", ")
  io.print_error("roadmap: warning: bars on {noun} {numbers} are never played")
}

fn warn_of_lookalikes(like_marks: [Written]) {
  for words in like_marks {
    io.print_error(
      "roadmap: warning: {words} is read as words. If it's a mark, put it in square brackets"
    )
  }
}

fn report(exit_code: u8, message: Str) -> u8 {
  io.print_error("roadmap: {message}")
  exit_code
}
