import server/scenarios
import ./main { run, run_with }
import ./outputs { printed, refused }

with scenarios

test "a stretch keeps the song's numbers, times and cues, and has its own total" {
  chart = """
    Porch Light

    Bar    Time  Meter  Tempo  Pass  Words

    Coda
     19  0:43.8    4/4     96        [FILL] Home
                                       * fill (cymbals) after "Come on home to me"

    Total: 1 bar, 4 beats, 0:02.5
    """
  expect run_with("song.txt --from 19") == printed(chart)
}

fn bars_printed(options: Str) -> List<Int> {
  run_with("song.txt {options}").stdout.lines().filter_map(line => line.words().first()?.to_int())
}

test "a stretch is chosen by bars or by sections" {
  expect bars_printed("--from 4 --to 6") == [4, 5, 6]
  expect bars_printed("--only 7") == [7]
  expect bars_printed("--to intro") == [1, 2]
  expect bars_printed("--only Chorus") == [9, 10, 11, 12]
  expect bars_printed("--only chorus:2") == [15, 16, 17, 18]
  expect bars_printed("--from 11 --to chorus") == [11, 12]
  expect bars_printed("--from bridge --to chorus") == [13, 14, 15, 16, 17, 18]
}

test "a stretch that isn't in the song is refused" {
  expect run_with("song.txt --to 20") == refused(2, "the chart has no bar 20")
  expect run_with("song.txt --from 5 --to 3") == refused(2, "the chart has no bar 3 from bar 5 on")
  expect run_with("song.txt --only chorus:3") == refused(2, "the chart has no section chorus:3")
  expect run_with("song.txt --from 0") == refused(
    2,
    "--from has to be a bar from 1 up, or a section such as Chorus or Chorus:2 (see --help)",
  )
  expect run_with("song.txt --only 3 --to 4")
    == refused(2, "--only can't go with --from or --to (see --help)")
}

test "a stretch doesn't wait for the rest of the song to be played" {
  expect run("|: a :|x1000000000000", "--to 2").stdout.ends_with("Total: 2 bars, 8 beats, 0:04.0\n")
}

test "a recall with a count is one visit, which a stretch can choose" {
  input = """
    [Chorus] |: hold on | [1.] to me :| [2.] tight [fill] |
    [Verse] [3/4] | long road |
    [tempo 60] [repeat the chorus ×2]
    """
  chart = """
    Bar    Time  Meter  Tempo                   Pass  Words

    Chorus (2nd time)
      6  0:09.5    4/4    120         1 of 2, 1 of 2  hold on
      7  0:11.5    4/4    120  1 of 2, ending 1 of 2  to me
      8  0:13.5    4/4    120         1 of 2, 2 of 2  hold on
      9  0:15.5    4/4    120  1 of 2, ending 2 of 2  tight [FILL]
                                                        * fill after "to me hold on tight"
     10  0:17.5    4/4    120         2 of 2, 1 of 2  hold on
     11  0:19.5    4/4    120  2 of 2, ending 1 of 2  to me
     12  0:21.5    4/4    120         2 of 2, 2 of 2  hold on
     13  0:23.5    4/4    120  2 of 2, ending 2 of 2  tight [FILL]
                                                        * fill after "to me hold on tight"

    Total: 8 bars, 32 beats, 0:16.0
    """
  expect run(input, "--only Chorus:2") == printed(chart)
}
