import server/scenarios
import ./main { run }
import ./outputs { printed }

with scenarios

test "bars that are never played get a warning" {
  chart = """
    Bar    Time  Meter  Tempo  Pass  Words
      1  0:00.0    4/4    120        a

    Total: 1 bar, 4 beats, 0:02.0
    """
  warnings = "roadmap: warning: bars on lines 2, 3 are never played\n"
  expect run("| a [fine] |\n| b | c |\n| d |") == printed(chart, warnings)
}

test "a recall that's never reached gets a warning, and a bar that only a recall plays gets none" {
  input = """
    [Chorus] | old words | [go to Bridge]
    |: [Chorus] new words |
    [Verse] | a :|
    [Verse]
    [Bridge] | b |
    | [Chorus] |
    """
  chart = """
    Bar    Time  Meter  Tempo  Pass  Words

    Chorus
      1  0:00.0    4/4    120        old words
                                       -> [go to Bridge]

    Bridge
      2  0:02.0    4/4    120        b

    Chorus (2nd time)
      3  0:04.0    4/4    120        new words

    Total: 3 bars, 12 beats, 0:06.0
    """
  warnings = "roadmap: warning: bars on lines 3, 4 are never played\n"
  expect run(input) == printed(chart, warnings)
}
