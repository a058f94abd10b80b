import ./playing { first_word, meters_and_tempos, play }
import ./sheet
import ./song { Song }

test "a repeat restores the meter and tempo at its start" {
  expect meters_and_tempos("[3/4] |: a | [7/8] [tempo 90] b :| c")
    == "3/4@120 7/8@90 3/4@120 7/8@90 7/8@90"
}

test "a jump restores the meter and tempo that are written at its destination" {
  expect meters_and_tempos(
    "[6/8] i | [Chorus] a [to coda] | [5/4] [tempo 80] b [return to chorus] | [Coda] c"
  ) == "6/8@120 6/8@120 5/4@80 6/8@120 5/4@80"
}

// A bar that begins an ending has that ending's passes as its word.
table Scrap    | text: Str {
  bar          | "a |"
  start        | "|: a |"
  end          | "a :|"
  count        | "x3"
  double       | "a ||"
  section      | "[Verse] a |"
  first        | "[1.] 1 :|"
  pair         | "[1.] 1 :| [2.] 2 |"
  odd_and_even | "[1,3.] 13 :| [2.] 2 :|"
  third        | "[3.] 3 |"
  da_capo      | "[D.C.]"
  return_to    | "[return to verse]"
}

test "any jumble of signs is refused, or else loses no bar and plays no ending out of turn" (
  scraps: [Scrap?; 7],
) {
  text = scraps.filter_map(scrap => scrap?.text).join("\n")
  bars = play(text) catch _ { return }
  expect Set.of(bars.map(played => played.turn.place.at)).size
    == Song(sheet.parse(text)).items.count(item => item is :bar(_))
  for played in bars {
    if first_word(played) != "a" {
      expect first_word(played).contains("{played.turn.place.passes[0].number}")
    }
  }
}
