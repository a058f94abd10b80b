// What the command prints for words that look like marks. lookalikes.tests has more on which do.
import server/scenarios { CommandResult }
import ./main { run }
import ./outputs { printed, read_as_words }

with scenarios

test "a count with no square brackets stays as words, and gets a warning" {
  chart = """
    Bar    Time  Meter  Tempo  Pass  Words
      1  0:00.0    4/4    120        a
      2  0:02.0    4/4    120        b
      3  0:04.0    4/4    120        (repeat twice)

    Total: 3 bars, 12 beats, 0:06.0
    """
  expect run("| a | b | (repeat twice)\n") == printed(chart, read_as_words("(repeat twice)", 1, 11))
}

test "a section with no square brackets gets a warning, even outside the stretch" {
  chart = """
    Bar    Time  Meter  Tempo  Pass  Words
      1  0:00.0    4/4    120        return to sender

    Total: 1 bar, 4 beats, 0:02.0
    """
  expect run("| return to sender |\nChorus:\n| come on home |\n", "--only 1")
    == printed(chart, read_as_words("Chorus:", 2, 1))
}

test "a direction in round brackets among a bar's words gets a warning" {
  chart = """
    Bar    Time  Meter  Tempo  Pass  Words

    Chorus
      1  0:00.0    4/4    120        home

    Bridge
      2  0:02.0    4/4    120        rain (return to the chorus)

    Total: 2 bars, 8 beats, 0:04.0
    """
  expect run("[Chorus] | home |\n[Bridge] | rain (return to the chorus) |\n")
    == printed(chart, read_as_words("(return to the chorus)", 2, 17))
}

test "a recall in round brackets stays as words, and gets a warning" {
  input = """
    [Chorus] | repeat after me |
    [Verse] | b | (repeat chorus)
    """
  chart = """
    Bar    Time  Meter  Tempo  Pass  Words

    Chorus
      1  0:00.0    4/4    120        repeat after me

    Verse
      2  0:02.0    4/4    120        b
      3  0:04.0    4/4    120        (repeat chorus)

    Total: 3 bars, 12 beats, 0:06.0
    """
  warnings = read_as_words("(repeat chorus)", 2, 15)
  expect run(input) == printed(chart, warnings)
}

test "words that are never played still get their warning" {
  expect run("a [fine] | D.C.").stderr
    == "roadmap: warning: bars on line 1 are never played\n" + read_as_words("D.C.", 1, 12)
}

test "words get their warning after a stretch is refused" {
  stderr = "roadmap: the chart has no section Chorus:2\n" + read_as_words("(repeat twice)", 1, 16)
  expect run("[Chorus] | a | (repeat twice)\n", "--only Chorus:2")
    == CommandResult { exit_code: 2, stderr }
}

// These are for a sheet whose only sections are [Chorus] and [section Big Finish].
const like_marks: List<Text> = [
  "repeat",
  "Repeat  twice",
  "repeat\u{a0}3 times",
  "x 3",
  "3 ×",
  "6/8",
  "fill",
  "Chorus",
  "VERSE 2",
  "section bridge",
  "D.C.",
  "da capo",
  "return to the top",
  "D.S. al coda",
  "return to the chorus",
  "go to big finish",
  "to Chorus",
  "return to chorus al fine",
  "repeat chorus",
  "Repeat the big finish",
  "repeat the chorus twice",
  "repeat Big Finish 3 times",
  "Chorus × 2",
]

const like_lyrics: List<Text> = [
  "fine",
  "fill my cup",
  "fill: toms",
  "return to sender",
  "to coda",
  "go to the top",
  "segno",
  "go to verse al chorus",
  "repeat once",
  "Repeat after me",
  "repeat verse",
  "repeat verse twice",
  "think twice",
  "Chorus 1 times",
  "0/4",
  "tempo 96",
  "title fight",
  "1.",
  "Big Finish",
  "section nine",
  "chorus line",
  "é",
]

// Some words go in place of the @. Any warning is for what's between < and >.
const surroundings: List<Text> = [
  "<@>", "<@:>", "<@ :>", "[fill] <@> [fill]", "<(@)>", "<( @ )>:", "é <(@)>, oh", "oh<(@)><(@)>",
  ":) (oh <(@)>", "(oh <(@)> yes)", "oh @", "(oh @)", "(@", "oh (@\n)", "oh (@ | )",
  "oh [fill: (@)] oh",
]

data Remark { words: u8, surrounding: u8, ends_bar: Bool }

fn Remark.pattern(self, disguise: Str) -> Text {
  all = like_marks + like_lyrics
  words = all[Int(@words) % all.size]
  text = surroundings[Int(@surrounding) % surroundings.size].replace("@", "{disguise}{words}")
  ended = text + if @ends_bar { " | " } else { "\n" }
  if like_marks.has(words) { ended } else { without_angles(ended) }
}

fn without_angles(pattern: Str) -> Text { pattern.replace("<", "").replace(">", "") }

fn sheet_pattern(remarks: [Remark], disguise: Str = "") -> Text {
  words = remarks.map(remark => remark.pattern(disguise)).join("")
  "# (repeat twice)\n[Chorus] a |: {words} b :|x3 [section Big Finish] c | (x2)"
}

fn warnings_for(pattern: Str) -> Text {
  var warnings = ""
  for index, line in pattern.lines() {
    var column = 1
    for part in line.split('<') {
      if part.has('>') {
        warnings.add(read_as_words(part.cut('>').0, index + 1, column))
      }

      column += without_angles(part).char_count()
    }
  }

  warnings
}

// The chart has to be that of the same sheet, with its words disguised so that none gets a warning.
fn check_warnings(remarks: [Remark], options: Str) {
  quiet = run(without_angles(sheet_pattern(remarks, "~")), options)
  expect quiet.stderr
    == if options == "--to 9999" { "roadmap: the chart has no bar 9999\n" } else { "" }
  pattern = sheet_pattern(remarks)
  expect run(without_angles(pattern), options) == CommandResult {
    exit_code: quiet.exit_code,
    stdout: quiet.stdout.replace("~", ""),
    stderr: quiet.stderr + warnings_for(pattern),
  }
}

test "just the words that look like a mark get a warning, in any surroundings" {
  surrounding = u8(each(0..surroundings.size))
  remarks = List.filled_by(like_marks.size + like_lyrics.size, words => Remark {
    words: u8(words),
    surrounding,
    ends_bar: words % 2 == 0,
  })

  check_warnings(remarks, "")
}

test "warnings come once each, in page order, and change no chart or exit code" (
  remarks: [Remark; 5],
) {
  for options in ["", "--only 1", "--to 9999"] { check_warnings(remarks, options) }
}
