import server/scenarios { CommandResult, run_command }
import ./outputs { printed, read_as_words, refused }

with scenarios

// Runs the command on a machine that has the files plain.txt and song.txt.
pub fn run_with(arguments: Str, input: [u8] = []) -> CommandResult {
  files: List<(Str, [u8])> = [("plain.txt", plain), ("song.txt", example)]
  var ran = CommandResult {}
  scenarios.run(main, autostart: false, files: files, () => {
    ran = run_command(arguments, input: input)
  })

  ran
}

// Runs it on a sheet that comes from standard input.
pub fn run(sheet: Str, options: Str = "") -> CommandResult { run_with("- {options}", sheet) }

const example: Str = embed "../examples/porch-light.txt"

pub const plain = """
  [title Plain Song]
  | - |
  [Verse] | one two | [3/4] three |
  [verse] [tempo 3/8=50] [6/8] | four |
  """

test "a sheet that can't be read prints no chart" {
  expect run_with("x") == refused(2, "\"x\": no such file or folder")
  expect run_with("-", [0xff]) == refused(1, "the sheet isn't UTF-8 text")
  expect run("| a | [Chorus] [Bridge] b |")
    == refused(1, "[Chorus] (line 1, column 7) names no section that has bars written above it")
}

test "a mark that can't be read is refused with its place" {
  expect run("a |\n b | [retrun to top]") == refused(
    1,
    "[retrun to top] (line 2, column 6) isn't a known mark. If it names a section, write [section NAME]",
  )
  expect run("[section Top] a |") == refused(
    1,
    "[section Top] (line 1, column 1) needs another name, since directions use this one",
  )
}

test "the help shows --compact" { expect run_with("--help").stdout.contains("\n  --compact ") }

test "a count that ends a phrase in round brackets is a word" {
  input = """
    [Chorus] | home |
    [Verse] | a | b (oh yeah x2) |
    (Chorus x2)
    """
  chart = """
    Bar    Time  Meter  Tempo  Pass  Words

    Chorus
      1  0:00.0    4/4    120        home

    Verse
      2  0:02.0    4/4    120        a
      3  0:04.0    4/4    120        b (oh yeah x2)
      4  0:06.0    4/4    120        (Chorus x2)

    Total: 4 bars, 16 beats, 0:08.0
    """
  expect run(input) == printed(chart, read_as_words("(Chorus x2)", 3, 1))
}

test "a count needs both round brackets, or neither" {
  input = """
    [Verse] | a (oh yeah) (x2)
    [Chorus] | b (2x the | fun ×3) | [fill] |
    """
  chart = """
    Bar    Time  Meter  Tempo    Pass  Words

    Verse
      1  0:00.0    4/4    120  1 of 2  a (oh yeah)
      2  0:02.0    4/4    120  2 of 2  a (oh yeah)

    Chorus
      3  0:04.0    4/4    120          b (2x the
      4  0:06.0    4/4    120          fun ×3)
      5  0:08.0    4/4    120          [FILL]
                                         * fill after "b (2x the fun ×3)"

    Total: 5 bars, 20 beats, 0:10.0
    """
  expect run(input) == printed(chart)
}

test "a colon after a section's mark or a recall isn't a bar" {
  input = """
    [Verse 1]:
    | a | b |
    [Chorus]: c |
    [Verse 2]: | d |
    [Chorus]:
    [Bridge]: |: e | [Chorus]:|
    [repeat Verse 2]:
    """
  chart = """
    Bar    Time  Meter  Tempo    Pass  Words

    Verse 1
      1  0:00.0    4/4    120          a
      2  0:02.0    4/4    120          b

    Chorus
      3  0:04.0    4/4    120          c

    Verse 2
      4  0:06.0    4/4    120          d

    Chorus (2nd time)
      5  0:08.0    4/4    120          c

    Bridge
      6  0:10.0    4/4    120  1 of 2  e

    Chorus (3rd time)
      7  0:12.0    4/4    120  1 of 2  c

    Bridge (2nd time)
      8  0:14.0    4/4    120  2 of 2  e

    Chorus (4th time)
      9  0:16.0    4/4    120  2 of 2  c

    Verse 2 (2nd time)
     10  0:18.0    4/4    120          d

    Total: 10 bars, 40 beats, 0:20.0
    """
  expect run(input) == printed(chart)
}

test "pasted invisible characters make no bar or word, and hide no name" {
  input = """
    [section Café\u{200b}] | שלום\u{200f} |
    \u{2800}
    [Solo] | –\u{200e} | –\u{200e} | [fill] |
    \u{fffc}
    [repeat Café]
    \u{2800}
    \u{1a}
    """
  chart = """
    Bar    Time  Meter  Tempo  Pass  Words

    Café
      1  0:00.0    4/4    120        שלום

    Solo
    2-3  0:02.0    4/4    120        (2 bars)
      4  0:06.0    4/4    120        [FILL]
                                       * fill after "שלום", sung 3 bars earlier

    Café (2nd time)
      5  0:08.0    4/4    120        שלום

    Total: 5 bars, 20 beats, 0:10.0
    """
  expect run(input, "--compact") == printed(chart)
}

test "a joiner or a variation selector makes no word, and hides no name or count" {
  // The character goes in place of each @.
  marked = """
    [section Café@] é@ | –@ | …@ | [fill] ×@2 | b (to Café)
    | [section ❤] c | [return to Caf@é@] [repeat Café 2×@] [repeat ❤@]
    """
  unseen = each("\u{34f}", "\u{fe0e}", "\u{200c}", "\u{200d}", "\u{fe0f}", "\u{e0100}")
  options = each("- --compact", "- --only Café:2", "- --only ❤@")
  without = run_with(options.replace("@", ""), marked.replace("@", ""))
  ran = run_with(options.replace("@", unseen), marked.replace("@", unseen))
  expect (ran.exit_code, ran.stdout.replace(unseen, "")) == (0, without.stdout)
  expect ran.stderr == read_as_words("(to Café)", 1, 47)
}

test "a section's name can be pasted into an option" {
  name = each("Le Café\u{200b}", "\u{200f}Le Café", "Le\u{2800}Café")
  expect run("a | [section {name}] b", "--only '{name}'")
    == run("a | [section Le Café] b", "--only 2")
}
