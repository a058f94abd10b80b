import random
import server/scenarios { CommandResult, run_command }
import ./composer { Length }
import ./model
import ./outputs { loops_forever, printed, read_as_words, refused, skipped_on_last_pass }

with scenarios

// Runs the command on a machine that has the files plain.txt and song.txt.
pub fn run_with(arguments: Str, input: [u8] = []) -> CommandResult {
  files: List<(Str, [u8])> = [("plain.txt", plain), ("song.txt", example)]
  var ran = CommandResult {}
  scenarios.run(main, autostart: false, files: files, () => {
    ran = run_command(arguments, input: input)
  })

  ran
}

// Runs it on a sheet that comes from standard input.
pub fn run(sheet: Str, options: Str = "") -> CommandResult { run_with("- {options}", sheet) }

const example: Str = embed "../examples/porch-light.txt"

const plain = """
  [title Plain Song]
  | - |
  [Verse] | one two | [3/4] three |
  [verse] [tempo 3/8=50] [6/8] | four |
  """

test "a sheet with no directions is charted as it's written" {
  chart = """
    Plain Song

    Bar    Time  Meter   Tempo  Pass  Words
      1  0:00.0    4/4     120        -

    Verse
      2  0:02.0    4/4     120        one two
      3  0:04.0    3/4     120        three

    verse (2nd time)
      4  0:05.5    6/8  3/8=50        four

    Total: 4 bars, 17 beats, 0:07.9
    """
  expect run_with("plain.txt") == printed(chart)
  expect run(plain) == printed(chart)
}

test "a sheet that can't be read prints no chart" {
  expect run_with("x") == refused(2, "\"x\": no such file or folder")
  expect run_with("-", [0xff]) == refused(1, "the sheet isn't UTF-8 text")
  expect run("| a | [Chorus] [Bridge] b |")
    == refused(1, "[Chorus] (line 1, column 7) names no section that has bars written above it")
}

test "each fill is printed with its cue" {
  input = "| [fill] | here we [fill: toms] go | - | [fill] |"
  chart = """
    Bar    Time  Meter  Tempo  Pass  Words
      1  0:00.0    4/4    120        [FILL]
                                       * fill before any words
      2  0:02.0    4/4    120        here we [FILL] go
                                       * fill (toms) after "here we"
      3  0:04.0    4/4    120        -
      4  0:06.0    4/4    120        [FILL]
                                       * fill after "here we go", sung 2 bars earlier

    Total: 4 bars, 16 beats, 0:08.0
    """
  expect run(input) == printed(chart)
}

test "the example is unfolded in full" {
  chart = """
    Porch Light

    Bar    Time  Meter  Tempo           Pass  Words

    Intro
      1  0:00.0    4/4     96                 -
      2  0:02.5    4/4     96                 [FILL]
                                                * fill (snare) before any words

    Verse
      3  0:05.0    4/4     96         1 of 2  Left the porch light
      4  0:07.5    4/4     96         1 of 2  on all night
      5  0:10.0    4/4     96  ending 1 of 2  just in case
      6  0:12.5    4/4     96         2 of 2  Left the porch light
      7  0:15.0    4/4     96         2 of 2  on all night
      8  0:17.5    4/4     96  ending 2 of 2  you lost your way [FILL]
                                                * fill (toms) after "night you lost your way"

    Chorus
      9  0:20.0    4/4     96         1 of 2  Come on
     10  0:22.5    4/4     96         1 of 2  home to me
     11  0:25.0    4/4     96         2 of 2  Come on
     12  0:27.5    4/4     96         2 of 2  home to me

    Bridge
     13  0:30.0    6/8     96                 Miles and
     14  0:31.9    6/8     96                 miles of rain [FILL]
                                                * fill after "Miles and miles of rain"
                                                -> [return to the chorus]

    Chorus (2nd time)
     15  0:33.8    4/4     96         1 of 2  Come on
     16  0:36.3    4/4     96         1 of 2  home to me
     17  0:38.8    4/4     96         2 of 2  Come on
     18  0:41.3    4/4     96         2 of 2  home to me
                                                -> [to coda]

    Coda
     19  0:43.8    4/4     96                 [FILL] Home
                                                * fill (cymbals) after "Come on home to me"

    Total: 19 bars, 80 beats, 0:46.3
    """
  expect run_with("song.txt") == printed(chart)
}

test "a stretch keeps the song's numbers, times and cues, and has its own total" {
  chart = """
    Porch Light

    Bar    Time  Meter  Tempo  Pass  Words

    Coda
     19  0:43.8    4/4     96        [FILL] Home
                                       * fill (cymbals) after "Come on home to me"

    Total: 1 bar, 4 beats, 0:02.5
    """
  expect run_with("song.txt --from 19") == printed(chart)
}

fn bars_printed(options: Str) -> List<Int> {
  run_with("song.txt {options}").stdout.lines().filter_map(line => line.words().first()?.to_int())
}

test "a stretch is chosen by bars or by sections" {
  expect bars_printed("--from 4 --to 6") == [4, 5, 6]
  expect bars_printed("--only 7") == [7]
  expect bars_printed("--to intro") == [1, 2]
  expect bars_printed("--only Chorus") == [9, 10, 11, 12]
  expect bars_printed("--only chorus:2") == [15, 16, 17, 18]
  expect bars_printed("--from 11 --to chorus") == [11, 12]
  expect bars_printed("--from bridge --to chorus") == [13, 14, 15, 16, 17, 18]
}

test "a stretch that isn't in the song is refused" {
  expect run_with("song.txt --to 20") == refused(2, "the chart has no bar 20")
  expect run_with("song.txt --from 5 --to 3") == refused(2, "the chart has no bar 3 from bar 5 on")
  expect run_with("song.txt --only chorus:3") == refused(2, "the chart has no section chorus:3")
  expect run_with("song.txt --from 0") == refused(
    2,
    "--from has to be a bar from 1 up, or a section such as Chorus or Chorus:2 (see --help)",
  )
  expect run_with("song.txt --only 3 --to 4")
    == refused(2, "--only can't go with --from or --to (see --help)")
}

test "bars that are never played get a warning" {
  chart = """
    Bar    Time  Meter  Tempo  Pass  Words
      1  0:00.0    4/4    120        a

    Total: 1 bar, 4 beats, 0:02.0
    """
  warnings = "roadmap: warning: bars on lines 2, 3 are never played\n"
  expect run("| a [fine] |\n| b | c |\n| d |") == printed(chart, warnings)
}

test "a stretch doesn't wait for the rest of the song to be played" {
  expect run("|: a :|x1000000000000", "--to 2").stdout.ends_with("Total: 2 bars, 8 beats, 0:04.0\n")
}

test "a generated song's chart or refusal is just what the model gives" (
  seed: u64,
  length: Length,
) {
  composed = composer.compose(seed, length, has_recalls: each(false, true))
  expect run(composed.sheet()) == modeled(composed)
}

fn modeled(composed: composer.Composition) -> CommandResult {
  match model.perform(composed) {
    :rows(rows) => charted(composed, rows, rows)
    :endless(jumps) => loops_forever(jumps)
    :skipped(mark) => skipped_on_last_pass(mark)
    :split_recall(mark) => refused(
      1,
      "{mark} recalls a section that's partly in an ending of a longer repeat. Write it out",
    )
    :misses_way_out(mark) => refused(
      1,
      "{mark} doesn't go back over the way out that it names, such as [to coda] or [fine]",
    )
  }
}

test "a colon after each section's mark and recall changes nothing" (seed: u64, length: Length) {
  composed = composer.compose(seed, length, has_recalls: true)
  lines = composed.lines.map(line => if line.content is :section(_) | :recall(_) {
    "{line.text}:"
  } else {
    line.text
  })

  expect run(lines.join("\n")) == modeled(composed)
}

fn charted(composed: composer.Composition, all: [model.Row], shown: [model.Row]) -> CommandResult {
  CommandResult { stdout: model.chart(shown), stderr: model.warning(composed, all) }
}

test "any run of a generated song's bars is printed as it is in the model's whole chart" (
  seed: u64,
  length: Length,
  skipped: u8,
  shown: u8,
) {
  composed = composer.compose(seed, length, has_recalls: each(false, true))
  :rows(rows) = model.perform(composed) else return
  if rows.is_empty() { return }
  start = Int(skipped) % rows.size
  end = start + 1 + Int(shown) % (rows.size - start)
  expect run(composed.sheet(), "--from {start + 1} --to {end}")
    == charted(composed, rows, rows[start..end])
}

test "a generated song's first bar and warning don't wait for a huge repeat" (
  seed: u64,
  length: Length,
) {
  set_time_limit(120s)
  vamp: Text = each(
    "|: a :|x1000000000000",
    "|: a | [1-1000000000000.] b :| [1000000000001.] c :|",
    "{"|: ".repeat(40)} a {":| ".repeat(40)}",
  )

  // The model takes the whole vamp for one last bar. It has a section, since it may follow a
  // recall.
  var composed = composer.compose(seed, length, has_recalls: each(false, true))
  composed.lines.push(composer.Line { text: "[Vamp]", content: :section("Vamp") })
  composed.slots.push(composer.Slot { line: composed.lines.size, passes: [] })
  composed.lines.push(composer.Line { text: vamp, content: :bar(["a"]) })
  :rows(rows) = model.perform(composed) else return
  if rows.is_empty() { return }
  ran = run(composed.sheet(), "--only 1")
  expect (ran.exit_code, ran.stderr) == (0, model.warning(composed, rows))
}

// Mostly a place that's in the song, and now and then one that's just past it.
fn pick_point(rows: [model.Row], edit rng: random.Rng) -> model.Point {
  row = rng.choice(rows) else return :bar(1)
  beyond = if rng.chance(0.2) { 1 } else { 0 }
  match (row.visit, rng.below(4)) {
    (_, 0) => :section("chorus")
    (some(visit), 1) => :section(visit.name)
    (some(visit), 2) => :visit(visit.name.lower_ascii(), visit.number + beyond)
    else => :bar(row.number + beyond)
  }
}

fn expected_stretch(
  composed: composer.Composition,
  rows: [model.Row],
  from: model.Point?,
  to: model.Point?,
) -> CommandResult {
  var start = 0
  if from is some(point) {
    start = rows.find_where(row => point.names(row)) else return not_found(point, 1)
  }

  point = to else return charted(composed, rows, rows[start..])
  shown = model.up_to(rows[start..], point) else return not_found(point, start + 1)
  charted(composed, rows, shown)
}

fn not_found(point: model.Point, from_bar: Int) -> CommandResult {
  what = if point is :bar(_) { "bar" } else { "section" }
  where_from = if from_bar == 1 { "" } else { " from bar {from_bar} on" }
  refused(2, "the chart has no {what} {point.option()}{where_from}")
}

test "a generated song's stretch is chosen as the model chooses it" (seed: u64, length: Length) {
  composed = composer.compose(seed, length, has_recalls: each(false, true))
  :rows(rows) = model.perform(composed) else return
  var rng = random.new(~seed)
  a = pick_point(rows, edit rng)
  b = pick_point(rows, edit rng)
  requests: List<(Text, model.Point?, model.Point?)> = [
    ("--from '{a.option()}'", a, none),
    ("--to '{b.option()}'", none, b),
    ("--only '{a.option()}'", a, a),
    ("--from '{a.option()}' --to '{b.option()}'", a, b),
  ]
  for (options, from, to) in requests {
    expect run(composed.sheet(), options) == expected_stretch(composed, rows, from, to)
  }
}

test "a mark that can't be read is refused with its place" {
  expect run("a |\n b | [retrun to top]") == refused(
    1,
    "[retrun to top] (line 2, column 6) isn't a known mark. If it names a section, write [section NAME]",
  )
  expect run("[section Top] a |") == refused(
    1,
    "[section Top] (line 1, column 1) needs another name, since directions use this one",
  )
}

test "of several titles, the first is printed" {
  expect run("[title One] a | [title Two]").stdout.starts_with("One\n\nBar")
}

test "a count with no square brackets stays as words, and gets a warning" {
  chart = """
    Bar    Time  Meter  Tempo  Pass  Words
      1  0:00.0    4/4    120        a
      2  0:02.0    4/4    120        b
      3  0:04.0    4/4    120        (repeat twice)

    Total: 3 bars, 12 beats, 0:06.0
    """
  expect run("| a | b | (repeat twice)\n") == printed(chart, read_as_words("(repeat twice)", 1, 11))
}

test "a section with no square brackets gets a warning, even outside the stretch" {
  chart = """
    Bar    Time  Meter  Tempo  Pass  Words
      1  0:00.0    4/4    120        return to sender

    Total: 1 bar, 4 beats, 0:02.0
    """
  expect run("| return to sender |\nChorus:\n| come on home |\n", "--only 1")
    == printed(chart, read_as_words("Chorus:", 2, 1))
}

test "a direction in round brackets among a bar's words gets a warning" {
  chart = """
    Bar    Time  Meter  Tempo  Pass  Words

    Chorus
      1  0:00.0    4/4    120        home

    Bridge
      2  0:02.0    4/4    120        rain (return to the chorus)

    Total: 2 bars, 8 beats, 0:04.0
    """
  expect run("[Chorus] | home |\n[Bridge] | rain (return to the chorus) |\n")
    == printed(chart, read_as_words("(return to the chorus)", 2, 17))
}

// These are for a sheet whose only sections are [Chorus] and [section Big Finish].
const like_marks: List<Text> = [
  "repeat",
  "Repeat  twice",
  "repeat\u{a0}3 times",
  "x 3",
  "3 ×",
  "6/8",
  "fill",
  "Chorus",
  "VERSE 2",
  "section bridge",
  "D.C.",
  "da capo",
  "return to the top",
  "D.S. al coda",
  "return to the chorus",
  "go to big finish",
  "to Chorus",
  "return to chorus al fine",
  "repeat chorus",
  "Repeat the big finish",
  "repeat the chorus twice",
  "repeat Big Finish 3 times",
  "Chorus × 2",
]

const like_lyrics: List<Text> = [
  "fine",
  "fill my cup",
  "fill: toms",
  "return to sender",
  "to coda",
  "go to the top",
  "segno",
  "go to verse al chorus",
  "repeat once",
  "Repeat after me",
  "repeat verse",
  "repeat verse twice",
  "think twice",
  "Chorus 1 times",
  "0/4",
  "tempo 96",
  "title fight",
  "1.",
  "Big Finish",
  "section nine",
  "chorus line",
  "é",
]

// Some words go in place of the @. Any warning is for what's between < and >.
const surroundings: List<Text> = [
  "<@>", "<@:>", "<@ :>", "[fill] <@> [fill]", "<(@)>", "<( @ )>:", "é <(@)>, oh", "oh<(@)><(@)>",
  ":) (oh <(@)>", "(oh <(@)> yes)", "oh @", "(oh @)", "(@", "oh (@\n)", "oh (@ | )",
  "oh [fill: (@)] oh",
]

data Remark { words: u8, surrounding: u8, ends_bar: Bool }

fn Remark.pattern(self, disguise: Str) -> Text {
  all = like_marks + like_lyrics
  words = all[Int(@words) % all.size]
  text = surroundings[Int(@surrounding) % surroundings.size].replace("@", "{disguise}{words}")
  ended = text + if @ends_bar { " | " } else { "\n" }
  if like_marks.has(words) { ended } else { without_angles(ended) }
}

fn without_angles(pattern: Str) -> Text { pattern.replace("<", "").replace(">", "") }

fn sheet_pattern(remarks: [Remark], disguise: Str = "") -> Text {
  words = remarks.map(remark => remark.pattern(disguise)).join("")
  "# (repeat twice)\n[Chorus] a |: {words} b :|x3 [section Big Finish] c | (x2)"
}

fn warnings_for(pattern: Str) -> Text {
  var warnings = ""
  for index, line in pattern.lines() {
    var column = 1
    for part in line.split('<') {
      if part.has('>') {
        warnings.add(read_as_words(part.cut('>').0, index + 1, column))
      }

      column += without_angles(part).char_count()
    }
  }

  warnings
}

// The chart has to be that of the same sheet, with its words disguised so that none gets a warning.
fn check_warnings(remarks: [Remark], options: Str) {
  quiet = run(without_angles(sheet_pattern(remarks, "~")), options)
  expect quiet.stderr
    == if options == "--to 9999" { "roadmap: the chart has no bar 9999\n" } else { "" }
  pattern = sheet_pattern(remarks)
  expect run(without_angles(pattern), options) == CommandResult {
    exit_code: quiet.exit_code,
    stdout: quiet.stdout.replace("~", ""),
    stderr: quiet.stderr + warnings_for(pattern),
  }
}

test "just the words that look like a mark get a warning, in any surroundings" {
  surrounding = u8(each(0..surroundings.size))
  remarks = List.filled_by(like_marks.size + like_lyrics.size, words => Remark {
    words: u8(words),
    surrounding,
    ends_bar: words % 2 == 0,
  })

  check_warnings(remarks, "")
}

test "warnings come once each, in page order, and change no chart or exit code" (
  remarks: [Remark; 5],
) {
  for options in ["", "--only 1", "--to 9999"] { check_warnings(remarks, options) }
}

test "words that are never played still get their warning" {
  expect run("a [fine] | D.C.").stderr
    == "roadmap: warning: bars on line 1 are never played\n" + read_as_words("D.C.", 1, 12)
}

test "a recall that's never reached gets a warning, and a bar that only a recall plays gets none" {
  input = """
    [Chorus] | old words | [go to Bridge]
    |: [Chorus] new words |
    [Verse] | a :|
    [Verse]
    [Bridge] | b |
    | [Chorus] |
    """
  chart = """
    Bar    Time  Meter  Tempo  Pass  Words

    Chorus
      1  0:00.0    4/4    120        old words
                                       -> [go to Bridge]

    Bridge
      2  0:02.0    4/4    120        b

    Chorus (2nd time)
      3  0:04.0    4/4    120        new words

    Total: 3 bars, 12 beats, 0:06.0
    """
  warnings = "roadmap: warning: bars on lines 3, 4 are never played\n"
  expect run(input) == printed(chart, warnings)
}

test "a recall with a count is one visit, which a stretch can choose" {
  input = """
    [Chorus] |: hold on | [1.] to me :| [2.] tight [fill] |
    [Verse] [3/4] | long road |
    [tempo 60] [repeat the chorus ×2]
    """
  chart = """
    Bar    Time  Meter  Tempo                   Pass  Words

    Chorus (2nd time)
      6  0:09.5    4/4    120         1 of 2, 1 of 2  hold on
      7  0:11.5    4/4    120  1 of 2, ending 1 of 2  to me
      8  0:13.5    4/4    120         1 of 2, 2 of 2  hold on
      9  0:15.5    4/4    120  1 of 2, ending 2 of 2  tight [FILL]
                                                        * fill after "to me hold on tight"
     10  0:17.5    4/4    120         2 of 2, 1 of 2  hold on
     11  0:19.5    4/4    120  2 of 2, ending 1 of 2  to me
     12  0:21.5    4/4    120         2 of 2, 2 of 2  hold on
     13  0:23.5    4/4    120  2 of 2, ending 2 of 2  tight [FILL]
                                                        * fill after "to me hold on tight"

    Total: 8 bars, 32 beats, 0:16.0
    """
  expect run(input, "--only Chorus:2") == printed(chart)
}

test "a recall in round brackets stays as words, and gets a warning" {
  input = """
    [Chorus] | repeat after me |
    [Verse] | b | (repeat chorus)
    """
  chart = """
    Bar    Time  Meter  Tempo  Pass  Words

    Chorus
      1  0:00.0    4/4    120        repeat after me

    Verse
      2  0:02.0    4/4    120        b
      3  0:04.0    4/4    120        (repeat chorus)

    Total: 3 bars, 12 beats, 0:06.0
    """
  warnings = read_as_words("(repeat chorus)", 2, 15)
  expect run(input) == printed(chart, warnings)
}

test "a compact chart has one row for a run of bars with no words, but not for a lone one" {
  input = """
    [tempo 96]
    [Intro] | - | - | - | - |
    [Verse] | left the light | - | on all night | / / / / | % | ... | [fill: toms] |
    """
  chart = """
     Bar    Time  Meter  Tempo  Pass  Words

    Intro
     1-4  0:00.0    4/4     96        (4 bars)

    Verse
       5  0:10.0    4/4     96        left the light
       6  0:12.5    4/4     96        -
       7  0:15.0    4/4     96        on all night
    8-10  0:17.5    4/4     96        (3 bars)
      11  0:25.0    4/4     96        [FILL]
                                        * fill (toms) after "on all night", sung 4 bars earlier

    Total: 11 bars, 44 beats, 0:27.5
    """
  expect run(input, "--compact") == printed(chart)
}

test "a fill ends a run, which shows its pass only if all its bars share it" {
  input = """
    [Verse] | come on home |
    [Solo] |: - | - | - | - [fill] :|
    [Outro] |: - | - :| x8
    """
  chart = """
      Bar    Time  Meter  Tempo    Pass  Words

    Verse
        1  0:00.0    4/4    120          come on home

    Solo
      2-4  0:02.0    4/4    120  1 of 2  (3 bars)
        5  0:08.0    4/4    120  1 of 2  - [FILL]
                                           * fill after "come on home", sung 4 bars earlier
      6-8  0:10.0    4/4    120  2 of 2  (3 bars)
        9  0:16.0    4/4    120  2 of 2  - [FILL]
                                           * fill after "come on home", sung 8 bars earlier

    Outro
    10-25  0:18.0    4/4    120          (16 bars)

    Total: 25 bars, 100 beats, 0:50.0
    """
  expect run(input, "--compact") == printed(chart)
}

test "a heading or a jump ends a run" {
  input = """
    | - | - | hey | - | - | [D.C.]
    [Solo] | - | - |
    [Outro] | - |
    """
  chart = """
      Bar    Time  Meter  Tempo  Pass  Words
      1-2  0:00.0    4/4    120        (2 bars)
        3  0:04.0    4/4    120        hey
      4-5  0:06.0    4/4    120        (2 bars)
                                         -> [D.C.]
      6-7  0:10.0    4/4    120        (2 bars)
        8  0:14.0    4/4    120        hey
     9-10  0:16.0    4/4    120        (2 bars)

    Solo
    11-12  0:20.0    4/4    120        (2 bars)

    Outro
       13  0:24.0    4/4    120        -

    Total: 13 bars, 52 beats, 0:26.0
    """
  expect run(input, "--compact") == printed(chart)
}

test "a run has only the stretch's bars" {
  input = """
    [Intro] [3/4] | - | x8
    [Verse] | long road | - | - | - |
    """
  chart = """
    Bar    Time  Meter  Tempo  Pass  Words

    Intro
    6-8  0:07.5    3/4    120        (3 bars)

    Verse
      9  0:12.0    3/4    120        long road
     10  0:13.5    3/4    120        -

    Total: 5 bars, 15 beats, 0:07.5
    """
  expect run(input, "--from 6 --to 10 --compact") == printed(chart)
}

test "a run goes on through a recall's passes and endings" {
  input = """
    [Interlude] |: - | - | [1.] - :| [2.] - | [fill] ||
    [Verse] | miles of rain |
    [Interlude]
    """
  chart = """
     Bar    Time  Meter  Tempo           Pass  Words

    Interlude (2nd time)
    9-14  0:16.0    4/4    120                 (6 bars)
      15  0:28.0    4/4    120  ending 2 of 2  [FILL]
                                                 * fill after "miles of rain", sung 7 bars earlier

    Total: 7 bars, 28 beats, 0:14.0
    """
  expect run(input, "--only Interlude:2 --compact") == printed(chart)
}

test "a change of meter or tempo ends a run, but one that's only written again doesn't" {
  input = "|: - | [4/4] [tempo 120] - | [3/4] - | - :| [tempo 60] - | - |"
  chart = """
     Bar    Time  Meter  Tempo    Pass  Words
     1-2  0:00.0    4/4    120  1 of 2  (2 bars)
     3-4  0:04.0    3/4    120  1 of 2  (2 bars)
     5-6  0:07.0    4/4    120  2 of 2  (2 bars)
     7-8  0:11.0    3/4    120  2 of 2  (2 bars)
    9-10  0:14.0    3/4     60          (2 bars)

    Total: 10 bars, 34 beats, 0:20.0
    """
  expect run(input, "--compact") == printed(chart)
}

test "a run's hidden passes and times don't widen its columns" {
  // Its first and last bars are both on pass 1 of 2.
  input = "[tempo 1] |: - :| |: - | a :|"
  chart = """
    Bar    Time  Meter  Tempo  Pass  Words
    1-3  0:00.0    4/4      1        (3 bars)

    Total: 3 bars, 12 beats, 12:00.0
    """
  expect run(input, "--compact --to 3") == printed(chart)
}

test "a run ends where a repeat goes back to before the first section" {
  chart = """
    Bar    Time  Meter  Tempo    Pass  Words

    Solo
    2-3  0:02.0    4/4    120  1 of 2  (2 bars)

      4  0:06.0    4/4    120  2 of 2  -

    Total: 3 bars, 12 beats, 0:06.0
    """
  expect run("|: - | [Solo] - | - :|", "--compact --from 2 --to 4") == printed(chart)
}

test "the help shows --compact" { expect run_with("--help").stdout.contains("\n  --compact ") }

test "a generated song's compact chart is just what the model gives, whole or in a stretch" (
  seed: u64,
  length: Length,
  skipped: u8,
  shown: u8,
) {
  composed = composer.compose(seed, length, has_recalls: each(false, true), is_quiet: true)
  :rows(rows) = model.perform(composed) else return
  if rows.is_empty() { return }
  start = Int(skipped) % rows.size
  end = start + 1 + Int(shown) % (rows.size - start)
  stderr = model.warning(composed, rows)
  expect run(composed.sheet(), "--compact")
    == CommandResult { stdout: model.chart(rows, is_compact: true), stderr }
  expect run(composed.sheet(), "--compact --from {start + 1} --to {end}")
    == CommandResult { stdout: model.chart(rows[start..end], is_compact: true), stderr }
}

test "a count that ends a phrase in round brackets is a word" {
  input = """
    [Chorus] | home |
    [Verse] | a | b (oh yeah x2) |
    (Chorus x2)
    """
  chart = """
    Bar    Time  Meter  Tempo  Pass  Words

    Chorus
      1  0:00.0    4/4    120        home

    Verse
      2  0:02.0    4/4    120        a
      3  0:04.0    4/4    120        b (oh yeah x2)
      4  0:06.0    4/4    120        (Chorus x2)

    Total: 4 bars, 16 beats, 0:08.0
    """
  expect run(input) == printed(chart, read_as_words("(Chorus x2)", 3, 1))
}

test "a count needs both round brackets, or neither" {
  input = """
    [Verse] | a (oh yeah) (x2)
    [Chorus] | b (2x the | fun ×3) | [fill] |
    """
  chart = """
    Bar    Time  Meter  Tempo    Pass  Words

    Verse
      1  0:00.0    4/4    120  1 of 2  a (oh yeah)
      2  0:02.0    4/4    120  2 of 2  a (oh yeah)

    Chorus
      3  0:04.0    4/4    120          b (2x the
      4  0:06.0    4/4    120          fun ×3)
      5  0:08.0    4/4    120          [FILL]
                                         * fill after "b (2x the fun ×3)"

    Total: 5 bars, 20 beats, 0:10.0
    """
  expect run(input) == printed(chart)
}

test "a colon after a section's mark or a recall isn't a bar" {
  input = """
    [Verse 1]:
    | a | b |
    [Chorus]: c |
    [Verse 2]: | d |
    [Chorus]:
    [Bridge]: |: e | [Chorus]:|
    [repeat Verse 2]:
    """
  chart = """
    Bar    Time  Meter  Tempo    Pass  Words

    Verse 1
      1  0:00.0    4/4    120          a
      2  0:02.0    4/4    120          b

    Chorus
      3  0:04.0    4/4    120          c

    Verse 2
      4  0:06.0    4/4    120          d

    Chorus (2nd time)
      5  0:08.0    4/4    120          c

    Bridge
      6  0:10.0    4/4    120  1 of 2  e

    Chorus (3rd time)
      7  0:12.0    4/4    120  1 of 2  c

    Bridge (2nd time)
      8  0:14.0    4/4    120  2 of 2  e

    Chorus (4th time)
      9  0:16.0    4/4    120  2 of 2  c

    Verse 2 (2nd time)
     10  0:18.0    4/4    120          d

    Total: 10 bars, 40 beats, 0:20.0
    """
  expect run(input) == printed(chart)
}

test "pasted invisible characters make no bar or word, and hide no name" {
  input = """
    [section Café\u{200b}] | שלום\u{200f} |
    \u{2800}
    [Solo] | –\u{200e} | –\u{200e} | [fill] |
    \u{fffc}
    [repeat Café]
    \u{2800}
    \u{1a}
    """
  chart = """
    Bar    Time  Meter  Tempo  Pass  Words

    Café
      1  0:00.0    4/4    120        שלום

    Solo
    2-3  0:02.0    4/4    120        (2 bars)
      4  0:06.0    4/4    120        [FILL]
                                       * fill after "שלום", sung 3 bars earlier

    Café (2nd time)
      5  0:08.0    4/4    120        שלום

    Total: 5 bars, 20 beats, 0:10.0
    """
  expect run(input, "--compact") == printed(chart)
}

test "a joiner or a variation selector makes no word, and hides no name or count" {
  // The character goes in place of each @.
  marked = """
    [section Café@] é@ | –@ | …@ | [fill] ×@2 | b (to Café)
    | [section ❤] c | [return to Caf@é@] [repeat Café 2×@] [repeat ❤@]
    """
  unseen = each("\u{34f}", "\u{fe0e}", "\u{200c}", "\u{200d}", "\u{fe0f}", "\u{e0100}")
  options = each("- --compact", "- --only Café:2", "- --only ❤@")
  without = run_with(options.replace("@", ""), marked.replace("@", ""))
  ran = run_with(options.replace("@", unseen), marked.replace("@", unseen))
  expect (ran.exit_code, ran.stdout.replace(unseen, "")) == (0, without.stdout)
  expect ran.stderr == read_as_words("(to Café)", 1, 47)
}

test "a section's name can be pasted into an option" {
  name = each("Le Café\u{200b}", "\u{200f}Le Café", "Le\u{2800}Café")
  expect run("a | [section {name}] b", "--only '{name}'")
    == run("a | [section Le Café] b", "--only 2")
}
