import server/scenarios { CommandResult, run_command }

fn with_tool(scene: fn()) {
  scenarios.run(main, autostart: false, files: [("plain.txt", plain)], scene)
}

fn printed(chart: Str) -> CommandResult { CommandResult { stdout: "{chart}\n" } }

fn refused(exit_code: u8, message: Str) -> CommandResult {
  CommandResult { exit_code, stderr: "roadmap: {message}\n" }
}

const plain = """
  [title Plain Song]
  | - |
  [Verse] | one two | [3/4] three |
  [verse] [tempo 3/8=50] [6/8] | four |
  """

test "a sheet with no directions is charted as it's written" with scenarios {
  chart = """
    Plain Song

    Bar    Time  Meter   Tempo  Pass  Words
      1  0:00.0    4/4     120        -

    Verse
      2  0:02.0    4/4     120        one two
      3  0:04.0    3/4     120        three

    verse (2nd time)
      4  0:05.5    6/8  3/8=50        four

    Total: 4 bars, 17 beats, 0:07.9
    """
  with_tool(() => {
    expect run_command("plain.txt") == printed(chart)
    expect run_command("-", input: plain) == printed(chart)
  })
}

test "a sheet that can't be read prints no chart" with scenarios {
  with_tool(() => {
    expect run_command("x") == refused(2, "\"x\": no such file or folder")
    expect run_command("-", input: [0xff]) == refused(1, "the sheet isn't UTF-8 text")
    expect run_command("-", input: "| a | [Chorus] [Bridge] b |") == refused(
      1,
      "[Chorus] (line 1, column 7) has no bars. Write them out, or return to where they're written",
    )
  })
}

test "each fill is printed with its cue" with scenarios {
  input = "| [fill] | here we [fill: toms] go | - | [fill] |"
  chart = """
    Bar    Time  Meter  Tempo  Pass  Words
      1  0:00.0    4/4    120        [FILL]
                                       * fill before any words
      2  0:02.0    4/4    120        here we [FILL] go
                                       * fill (toms) after "here we"
      3  0:04.0    4/4    120        -
      4  0:06.0    4/4    120        [FILL]
                                       * fill after "here we go", sung 2 bars earlier

    Total: 4 bars, 16 beats, 0:08.0
    """
  with_tool(() => { expect run_command("-", input: input) == printed(chart) })
}

fn endless(lines: [Text]) -> CommandResult {
  advice = "Use [return to NAME] to go back just once, or leave the loop by [fine] or [to coda]."
  refused(1, "these directions would loop forever:\n  {lines.join("\n  ")}\n{advice}")
}

test "a loop is reported with just the marks that are responsible" with scenarios {
  input = """
    [Intro] | a | [D.C.]
    [Verse] |: b :|x1000000000000 [go to chorus]
    [Chorus] | c | [go to verse]
    [Outro] | d | [D.C.]
    """
  with_tool(() => {
    expect run_command("-", input: input) == endless([
      "[go to chorus] (line 2, column 31) leads to [Chorus] (line 3, column 1)",
      "[go to verse] (line 3, column 16) leads to [Verse] (line 2, column 1)",
    ])
    expect run_command("-", input: "a | [go to top]")
      == endless(["[go to top] (line 1, column 5) leads to the top"])
    expect run_command("-", input: "[Coda] a | [to coda] b | [D.C. al coda]")
      == endless(["[to coda] (line 1, column 12) leads to [Coda] (line 1, column 1)"])
  })
}
