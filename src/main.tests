import server/scenarios { CommandResult, run_command }
import ./outputs { refused }

with scenarios

// Runs the command on a machine that has the files plain.txt and song.txt.
pub fn run_with(arguments: Str, input: [u8] = []) -> CommandResult {
  files: List<(Str, [u8])> = [("plain.txt", plain), ("song.txt", example)]
  var ran = CommandResult {}
  scenarios.run(main, autostart: false, files: files, () => {
    ran = run_command(arguments, input: input)
  })

  ran
}

// Runs it on a sheet that comes from standard input.
pub fn run(sheet: Str, options: Str = "") -> CommandResult { run_with("- {options}", sheet) }

const example: Str = embed "../examples/porch-light.txt"

pub const plain = """
  [title Plain Song]
  | - |
  [Verse] | one two | [3/4] three |
  [verse] [tempo 3/8=50] [6/8] | four |
  """

test "a sheet that can't be read prints no chart" {
  expect run_with("x") == refused(2, "\"x\": no such file or folder")
  expect run_with("-", [0xff]) == refused(1, "the sheet isn't UTF-8 text")
  expect run("| a | [Chorus] [Bridge] b |")
    == refused(1, "[Chorus] (line 1, column 7) names no section that has bars written above it")
}

test "the help shows --compact" { expect run_with("--help").stdout.contains("\n  --compact ") }
