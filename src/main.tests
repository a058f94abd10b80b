import server/scenarios { CommandResult, run_command }
import ./outputs { printed, read_as_words, refused }

with scenarios

// Runs the command on a machine that has the files plain.txt and song.txt.
pub fn run_with(arguments: Str, input: [u8] = []) -> CommandResult {
  files: List<(Str, [u8])> = [("plain.txt", plain), ("song.txt", example)]
  var ran = CommandResult {}
  scenarios.run(main, autostart: false, files: files, () => {
    ran = run_command(arguments, input: input)
  })

  ran
}

// Runs it on a sheet that comes from standard input.
pub fn run(sheet: Str, options: Str = "") -> CommandResult { run_with("- {options}", sheet) }

const example: Str = embed "../examples/porch-light.txt"

pub const plain = """
  [title Plain Song]
  | - |
  [Verse] | one two | [3/4] three |
  [verse] [tempo 3/8=50] [6/8] | four |
  """

test "a sheet that can't be read prints no chart" {
  expect run_with("x") == refused(2, "\"x\": no such file or folder")
  expect run_with("-", [0xff]) == refused(1, "the sheet isn't UTF-8 text")
  expect run("| a | [Chorus] [Bridge] b |")
    == refused(1, "[Chorus] (line 1, column 7) names no section that has bars written above it")
}

test "bars that are never played get a warning" {
  chart = """
    Bar    Time  Meter  Tempo  Pass  Words
      1  0:00.0    4/4    120        a

    Total: 1 bar, 4 beats, 0:02.0
    """
  warnings = "roadmap: warning: bars on lines 2, 3 are never played\n"
  expect run("| a [fine] |\n| b | c |\n| d |") == printed(chart, warnings)
}

test "a mark that can't be read is refused with its place" {
  expect run("a |\n b | [retrun to top]") == refused(
    1,
    "[retrun to top] (line 2, column 6) isn't a known mark. If it names a section, write [section NAME]",
  )
  expect run("[section Top] a |") == refused(
    1,
    "[section Top] (line 1, column 1) needs another name, since directions use this one",
  )
}

test "a count with no square brackets stays as words, and gets a warning" {
  chart = """
    Bar    Time  Meter  Tempo  Pass  Words
      1  0:00.0    4/4    120        a
      2  0:02.0    4/4    120        b
      3  0:04.0    4/4    120        (repeat twice)

    Total: 3 bars, 12 beats, 0:06.0
    """
  expect run("| a | b | (repeat twice)\n") == printed(chart, read_as_words("(repeat twice)", 1, 11))
}

test "a section with no square brackets gets a warning, even outside the stretch" {
  chart = """
    Bar    Time  Meter  Tempo  Pass  Words
      1  0:00.0    4/4    120        return to sender

    Total: 1 bar, 4 beats, 0:02.0
    """
  expect run("| return to sender |\nChorus:\n| come on home |\n", "--only 1")
    == printed(chart, read_as_words("Chorus:", 2, 1))
}

test "a direction in round brackets among a bar's words gets a warning" {
  chart = """
    Bar    Time  Meter  Tempo  Pass  Words

    Chorus
      1  0:00.0    4/4    120        home

    Bridge
      2  0:02.0    4/4    120        rain (return to the chorus)

    Total: 2 bars, 8 beats, 0:04.0
    """
  expect run("[Chorus] | home |\n[Bridge] | rain (return to the chorus) |\n")
    == printed(chart, read_as_words("(return to the chorus)", 2, 17))
}

// These are for a sheet whose only sections are [Chorus] and [section Big Finish].
const like_marks: List<Text> = [
  "repeat",
  "Repeat  twice",
  "repeat\u{a0}3 times",
  "x 3",
  "3 ×",
  "6/8",
  "fill",
  "Chorus",
  "VERSE 2",
  "section bridge",
  "D.C.",
  "da capo",
  "return to the top",
  "D.S. al coda",
  "return to the chorus",
  "go to big finish",
  "to Chorus",
  "return to chorus al fine",
  "repeat chorus",
  "Repeat the big finish",
  "repeat the chorus twice",
  "repeat Big Finish 3 times",
  "Chorus × 2",
]

const like_lyrics: List<Text> = [
  "fine",
  "fill my cup",
  "fill: toms",
  "return to sender",
  "to coda",
  "go to the top",
  "segno",
  "go to verse al chorus",
  "repeat once",
  "Repeat after me",
  "repeat verse",
  "repeat verse twice",
  "think twice",
  "Chorus 1 times",
  "0/4",
  "tempo 96",
  "title fight",
  "1.",
  "Big Finish",
  "section nine",
  "chorus line",
  "é",
]

// Some words go in place of the @. Any warning is for what's between < and >.
const surroundings: List<Text> = [
  "<@>", "<@:>", "<@ :>", "[fill] <@> [fill]", "<(@)>", "<( @ )>:", "é <(@)>, oh", "oh<(@)><(@)>",
  ":) (oh <(@)>", "(oh <(@)> yes)", "oh @", "(oh @)", "(@", "oh (@\n)", "oh (@ | )",
  "oh [fill: (@)] oh",
]

data Remark { words: u8, surrounding: u8, ends_bar: Bool }

fn Remark.pattern(self, disguise: Str) -> Text {
  all = like_marks + like_lyrics
  words = all[Int(@words) % all.size]
  text = surroundings[Int(@surrounding) % surroundings.size].replace("@", "{disguise}{words}")
  ended = text + if @ends_bar { " | " } else { "\n" }
  if like_marks.has(words) { ended } else { without_angles(ended) }
}

fn without_angles(pattern: Str) -> Text { pattern.replace("<", "").replace(">", "") }

fn sheet_pattern(remarks: [Remark], disguise: Str = "") -> Text {
  words = remarks.map(remark => remark.pattern(disguise)).join("")
  "# (repeat twice)\n[Chorus] a |: {words} b :|x3 [section Big Finish] c | (x2)"
}

fn warnings_for(pattern: Str) -> Text {
  var warnings = ""
  for index, line in pattern.lines() {
    var column = 1
    for part in line.split('<') {
      if part.has('>') {
        warnings.add(read_as_words(part.cut('>').0, index + 1, column))
      }

      column += without_angles(part).char_count()
    }
  }

  warnings
}

// The chart has to be that of the same sheet, with its words disguised so that none gets a warning.
fn check_warnings(remarks: [Remark], options: Str) {
  quiet = run(without_angles(sheet_pattern(remarks, "~")), options)
  expect quiet.stderr
    == if options == "--to 9999" { "roadmap: the chart has no bar 9999\n" } else { "" }
  pattern = sheet_pattern(remarks)
  expect run(without_angles(pattern), options) == CommandResult {
    exit_code: quiet.exit_code,
    stdout: quiet.stdout.replace("~", ""),
    stderr: quiet.stderr + warnings_for(pattern),
  }
}

test "just the words that look like a mark get a warning, in any surroundings" {
  surrounding = u8(each(0..surroundings.size))
  remarks = List.filled_by(like_marks.size + like_lyrics.size, words => Remark {
    words: u8(words),
    surrounding,
    ends_bar: words % 2 == 0,
  })

  check_warnings(remarks, "")
}

test "warnings come once each, in page order, and change no chart or exit code" (
  remarks: [Remark; 5],
) {
  for options in ["", "--only 1", "--to 9999"] { check_warnings(remarks, options) }
}

test "words that are never played still get their warning" {
  expect run("a [fine] | D.C.").stderr
    == "roadmap: warning: bars on line 1 are never played\n" + read_as_words("D.C.", 1, 12)
}

test "a recall that's never reached gets a warning, and a bar that only a recall plays gets none" {
  input = """
    [Chorus] | old words | [go to Bridge]
    |: [Chorus] new words |
    [Verse] | a :|
    [Verse]
    [Bridge] | b |
    | [Chorus] |
    """
  chart = """
    Bar    Time  Meter  Tempo  Pass  Words

    Chorus
      1  0:00.0    4/4    120        old words
                                       -> [go to Bridge]

    Bridge
      2  0:02.0    4/4    120        b

    Chorus (2nd time)
      3  0:04.0    4/4    120        new words

    Total: 3 bars, 12 beats, 0:06.0
    """
  warnings = "roadmap: warning: bars on lines 3, 4 are never played\n"
  expect run(input) == printed(chart, warnings)
}

test "a recall in round brackets stays as words, and gets a warning" {
  input = """
    [Chorus] | repeat after me |
    [Verse] | b | (repeat chorus)
    """
  chart = """
    Bar    Time  Meter  Tempo  Pass  Words

    Chorus
      1  0:00.0    4/4    120        repeat after me

    Verse
      2  0:02.0    4/4    120        b
      3  0:04.0    4/4    120        (repeat chorus)

    Total: 3 bars, 12 beats, 0:06.0
    """
  warnings = read_as_words("(repeat chorus)", 2, 15)
  expect run(input) == printed(chart, warnings)
}

test "the help shows --compact" { expect run_with("--help").stdout.contains("\n  --compact ") }

test "a count that ends a phrase in round brackets is a word" {
  input = """
    [Chorus] | home |
    [Verse] | a | b (oh yeah x2) |
    (Chorus x2)
    """
  chart = """
    Bar    Time  Meter  Tempo  Pass  Words

    Chorus
      1  0:00.0    4/4    120        home

    Verse
      2  0:02.0    4/4    120        a
      3  0:04.0    4/4    120        b (oh yeah x2)
      4  0:06.0    4/4    120        (Chorus x2)

    Total: 4 bars, 16 beats, 0:08.0
    """
  expect run(input) == printed(chart, read_as_words("(Chorus x2)", 3, 1))
}

test "a count needs both round brackets, or neither" {
  input = """
    [Verse] | a (oh yeah) (x2)
    [Chorus] | b (2x the | fun ×3) | [fill] |
    """
  chart = """
    Bar    Time  Meter  Tempo    Pass  Words

    Verse
      1  0:00.0    4/4    120  1 of 2  a (oh yeah)
      2  0:02.0    4/4    120  2 of 2  a (oh yeah)

    Chorus
      3  0:04.0    4/4    120          b (2x the
      4  0:06.0    4/4    120          fun ×3)
      5  0:08.0    4/4    120          [FILL]
                                         * fill after "b (2x the fun ×3)"

    Total: 5 bars, 20 beats, 0:10.0
    """
  expect run(input) == printed(chart)
}

test "a colon after a section's mark or a recall isn't a bar" {
  input = """
    [Verse 1]:
    | a | b |
    [Chorus]: c |
    [Verse 2]: | d |
    [Chorus]:
    [Bridge]: |: e | [Chorus]:|
    [repeat Verse 2]:
    """
  chart = """
    Bar    Time  Meter  Tempo    Pass  Words

    Verse 1
      1  0:00.0    4/4    120          a
      2  0:02.0    4/4    120          b

    Chorus
      3  0:04.0    4/4    120          c

    Verse 2
      4  0:06.0    4/4    120          d

    Chorus (2nd time)
      5  0:08.0    4/4    120          c

    Bridge
      6  0:10.0    4/4    120  1 of 2  e

    Chorus (3rd time)
      7  0:12.0    4/4    120  1 of 2  c

    Bridge (2nd time)
      8  0:14.0    4/4    120  2 of 2  e

    Chorus (4th time)
      9  0:16.0    4/4    120  2 of 2  c

    Verse 2 (2nd time)
     10  0:18.0    4/4    120          d

    Total: 10 bars, 40 beats, 0:20.0
    """
  expect run(input) == printed(chart)
}

test "pasted invisible characters make no bar or word, and hide no name" {
  input = """
    [section Café\u{200b}] | שלום\u{200f} |
    \u{2800}
    [Solo] | –\u{200e} | –\u{200e} | [fill] |
    \u{fffc}
    [repeat Café]
    \u{2800}
    \u{1a}
    """
  chart = """
    Bar    Time  Meter  Tempo  Pass  Words

    Café
      1  0:00.0    4/4    120        שלום

    Solo
    2-3  0:02.0    4/4    120        (2 bars)
      4  0:06.0    4/4    120        [FILL]
                                       * fill after "שלום", sung 3 bars earlier

    Café (2nd time)
      5  0:08.0    4/4    120        שלום

    Total: 5 bars, 20 beats, 0:10.0
    """
  expect run(input, "--compact") == printed(chart)
}

test "a joiner or a variation selector makes no word, and hides no name or count" {
  // The character goes in place of each @.
  marked = """
    [section Café@] é@ | –@ | …@ | [fill] ×@2 | b (to Café)
    | [section ❤] c | [return to Caf@é@] [repeat Café 2×@] [repeat ❤@]
    """
  unseen = each("\u{34f}", "\u{fe0e}", "\u{200c}", "\u{200d}", "\u{fe0f}", "\u{e0100}")
  options = each("- --compact", "- --only Café:2", "- --only ❤@")
  without = run_with(options.replace("@", ""), marked.replace("@", ""))
  ran = run_with(options.replace("@", unseen), marked.replace("@", unseen))
  expect (ran.exit_code, ran.stdout.replace(unseen, "")) == (0, without.stdout)
  expect ran.stderr == read_as_words("(to Café)", 1, 47)
}

test "a section's name can be pasted into an option" {
  name = each("Le Café\u{200b}", "\u{200f}Le Café", "Le\u{2800}Café")
  expect run("a | [section {name}] b", "--only '{name}'")
    == run("a | [section Le Café] b", "--only 2")
}
