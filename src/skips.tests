import server/scenarios
import ./composer
import ./directions
import ./main { run }
import ./model
import ./outputs { printed, skipped_on_last_pass }
import ./sheet
import ./song { Song }

with scenarios

// Few generated songs skip a direction, so this tries many more than the tests of whole charts do.
test "a song is refused for a skipped direction just when the model's is, and at the same one" {
  set_time_limit(120s)
  has_recalls = each(false, true)
  for seed in u64(0)..1000 {
    composed = composer.compose(seed, 3, has_recalls: has_recalls)
    expected = if model.perform(composed) is :skipped(mark) { some(mark) } else { none }
    expect (seed, skipped_in(composed.sheet())) == (seed, expected)
  }
}

fn skipped_in(text: Str) -> Text? {
  parsed = Song(sheet.parse(text))
  _ = directions.follow(parsed) catch problem {
    (mark, some(_)) = problem.message.cut_text(" can't act, since a jump skips it") else return none
    return mark
  }

  none
}

test "the direction that's blamed is the first on the page, even if another would act sooner" {
  expect skipped_in("|: a [fine] | [1.] |: b [go to tag] | c [D.C.] :| d :| [2.] e | [Tag] f")
    == "[fine] (line 1, column 6)"
}

test "a direction needn't be taken to count as come to, on its last pass or on another" {
  expect skipped_in("|: a [go to tag] | b [to coda] :| [Tag] c [D.C. al coda] | [Coda] d")
    == "[to coda] (line 1, column 22)"
  expect skipped_in("|: a [to coda] :| b [go to coda] | c [D.C. al coda] | [Coda] d") is none
}

test "a direction that's never reached, or that only a recall plays through, isn't refused" {
  expect skipped_in("a [go to tag] | [Verse] |: b [D.C.] :| [Tag] c | {each("", "[Verse]")}")
    is none
}

test "a song that loops isn't refused for a direction that it skips" {
  expect skipped_in("|: a [go to top] | b [D.C.] :|") is none
}

test "a direction that a jump skips on its last pass is refused" {
  go_to =
    "|: [Verse] v | [go to Outro] [Chorus] c | [go to Tag] [Bridge] b | [Tag] t :| [Outro] o\n"
  return_to = "|: [Verse] v | [go to Outro]\n[Chorus] c [return to Chorus] :|\n[Outro] o\n"
  expect run(go_to) == skipped_on_last_pass("[go to Tag] (line 1, column 43)")
  expect run(return_to) == skipped_on_last_pass("[return to Chorus] (line 2, column 12)")
}

test "a direction isn't refused if a later jump brings its last pass round" {
  input = """
    |: [Verse] a | [go to Bridge]
    [Chorus] b [to coda] :|
    [Bridge] c | [return to Chorus]
    [Coda] d
    """
  chart = """
    Bar    Time  Meter  Tempo    Pass  Words

    Verse
      1  0:00.0    4/4    120  1 of 2  a

    Chorus
      2  0:02.0    4/4    120  1 of 2  b

    Verse (2nd time)
      3  0:04.0    4/4    120  2 of 2  a
                                         -> [go to Bridge]

    Bridge
      4  0:06.0    4/4    120          c
                                         -> [return to Chorus]

    Chorus (2nd time)
      5  0:08.0    4/4    120  2 of 2  b
                                         -> [to coda]

    Coda
      6  0:10.0    4/4    120          d

    Total: 6 bars, 24 beats, 0:12.0
    """
  expect run(input) == printed(chart)
}
