// Where an ending stops, and whose the next one is.
import server/scenarios
import ./main { run }
import ./outputs { printed, refused }
import ./playing { order }

with scenarios

test "the last ending stops at a double bar, a section or a repeat" {
  expect order("|: a | [1.] b :| [2.] c {each("|| |:", "| [Tag]", "|:")} d | [1.] e :| [2.] f")
    == "abacdedf"
  expect order("|: |: a | [1.] b :| [2.] c || :| d") == "abacabacd"
  expect order("|: |: a | [1.] b :| [2.] c | [1.] d :| [2.] e") == "abacdabace"
}

test "an ending can hold sections and repeats" {
  expect order("|: a | [1.] b :| [2.] c | [Bridge] |: d :| e :| [Outro] [3.] f") == "abacddeaf"
  expect order("|: a | [1.] |: b | [1.] c :| [2.] d || :| [2.] |: e :|") == "abcbdaee"
}

test "a last ending inside another stops both, except at a double bar" {
  nested = "|: a | [1.] b :| [2.] |: c | [1.] d :| [2.] e"
  expect order(nested) == "abacdce"
  expect order("{nested} {each("| [Chorus]", "|:")} f :|") == "abacdceff"
  expect order("|: {nested} | [1.] f :| [2.] g") == "abacdcefabacdceg"
  expect order("{nested} || f :|") == "abacdcefa"
}

test "an outer repeat's endings can come straight after an inner one's" {
  expect order("|: |: a | [1.] b :| [1.] c :| [2.] d") == "abacabad"
  expect order("|: |: a | [1,3.] b :| [2,4.] c :|x4 [1.] d :| [2.] e") == "abacabacdabacabace"
}

test "after a double bar, an inner repeat doesn't take the outer one's next ending" {
  expect order("|: a | [1.] b :| [2.] |: c | [1.] d :| [2.] e || :| [3.] f") == "abacdceaf"
  expect order("|: a | [1,2.] |: b | [1.] c :| [2.] d || :| [3.] e") == "abcbdabcbdae"

  // The outer repeat's next pass is 2, so this [3.] stays the inner one's.
  expect order("|: a | [1.] |: b | [1.] c :| [2.] d || e :| [3.] f || :| [2.] g") == "abcbdebfag"
}

test "an ending doesn't stop early if its repeat's count says that more passes follow" {
  expect order("|: a | [1.] b :|x3 [2.] c | [Bridge] d :| e") == "abacdae"
  expect order("|: a | [1.] b :|x3 [2.] c |: d | [1.] e :| [2.] f || :| [3.] g") == "abacdedfag"
}

test "an ending that has to go back doesn't stop at a section or a repeat" {
  expect order("|: a | [1,3.] b :| [2,4.] c | [Bridge] d :|x4") == "abacdabacd"
  expect order("|: a | [1,3.] b :| [2.] c |: d | [1.] e :| [2.] f :|x2 :| [4.] g") == "abacdedfabag"
}

// Sets of endings, in and out of order, with the last one left to run on.
const ending_orders: List<Text> = [
  "[1.] p :| [2.] q",
  "[1.] p :| [2.] q :| [3.] r",
  "[2.] q :| [1.] p :| [3.] r",
  "[1,2.] p :| [3.] r :| [4.] s",
  "[3.] r :| [1,2.] p :| [4.] s",
  "[4.] s :| [2.] q :| [1,3.] p :| [5.] t",
  "[5.] t :| [1-4.] p :| [6.] u",
]

test "two repeats in a row each play as they do alone, whatever the order of their endings" {
  first = "|: a | {ending_orders[each(0..ending_orders.size)]} {each("||", "|")}"
  starts: List<Text> = [
    "|: b |",
    "|:",
    "|: b |: c :|",
    "|: b | [Tag] c |",
    "[Tag] b |",
    "[Tag] |: b :|x3 |: c |",
    "[Tag] b :| [Coda] |: c |",
    "[Tag] b x2 | [Tag x2] [Coda] c |",
  ]
  for start in starts {
    for endings in ending_orders {
      second = "{start} {endings} ||"
      both = "{first}\n{second}"
      expect (both, order(both)) == (both, order(first) + order(second))
    }
  }
}

test "a repeat's endings play as they do alone, whatever the order of those around them" {
  inner = "|: a | [1.] b :| [2.] c ||"
  outer = ending_orders[each(0..ending_orders.size)]
  expect order("|: {inner} {outer}") == order("|: i | {outer}").replace("i", "abac")
  expect order("|: {inner} |: d | {outer} || :|") == "abac{order("|: d | {outer}")}".repeat(2)
}

test "a :| in a later section repeats that section, even if the next repeat opens with [3.]" {
  second = "|: e | {ending_orders[each(0..ending_orders.size)]}"
  expect order("|: a | [1.] b :| [2.] c | [Tag] d :| {second}") == "abacdd{order(second)}"
}

test "a section that's repeated after a last ending has its own passes" {
  input = """
    |: a | [1.] b :| [2.] c | [Tag] d :|
    |: e | [3.] f :| [1,2.] g :| [4.] h ||
    """
  chart = """
    Bar    Time  Meter  Tempo           Pass  Words
      4  0:06.0    4/4    120  ending 2 of 2  c

    Tag
      5  0:08.0    4/4    120         1 of 2  d
      6  0:10.0    4/4    120         2 of 2  d
      7  0:12.0    4/4    120         1 of 4  e
      8  0:14.0    4/4    120  ending 1 of 4  g

    Total: 5 bars, 20 beats, 0:10.0
    """
  expect run(input, "--from 4 --to 8") == printed(chart)
}

test "the second reading finds a repeat in a middle ending, even one that opens with [3.]" {
  nested = "|: a | [1.] b :| [2.] c |: d | [3.] e :| [1,2.] f :| [4.] g ||"
  expect order("{nested} :| [3.] h") == "abacdfdfdedgah"
}

test "a repeat that the second reading finds shows the passes of both" {
  input = "|: a | [1.] b :| [2.] c |: d | [3.] e :| [1,2.] f :| [4.] g || :| [3.] h\n"
  chart = """
    Bar    Time  Meter  Tempo                          Pass  Words
      1  0:00.0    4/4    120                        1 of 3  a
      2  0:02.0    4/4    120                 ending 1 of 3  b
      3  0:04.0    4/4    120                        2 of 3  a
      4  0:06.0    4/4    120                 ending 2 of 3  c
      5  0:08.0    4/4    120         ending 2 of 3, 1 of 4  d
      6  0:10.0    4/4    120  ending 2 of 3, ending 1 of 4  f
      7  0:12.0    4/4    120         ending 2 of 3, 2 of 4  d
      8  0:14.0    4/4    120  ending 2 of 3, ending 2 of 4  f
      9  0:16.0    4/4    120         ending 2 of 3, 3 of 4  d
     10  0:18.0    4/4    120  ending 2 of 3, ending 3 of 4  e
     11  0:20.0    4/4    120         ending 2 of 3, 4 of 4  d
     12  0:22.0    4/4    120  ending 2 of 3, ending 4 of 4  g
     13  0:24.0    4/4    120                        3 of 3  a
     14  0:26.0    4/4    120                 ending 3 of 3  h

    Total: 14 bars, 56 beats, 0:28.0
    """
  expect run(input) == printed(chart)
}

test "a forgotten :| is blamed on the ending that lacks it, and not on the next" {
  expect order("|: a | [1.] b :| [2.] c | {each("", "[Tag] x |", "|: x :|")} [3.] d")
    == "[2.] (line 1, column 18) needs a :| at its end"
}

test "a forgotten :| after a later section is refused, with no chart" {
  expect run("|: a | [1.] b :| [2.] c | [Tag] d | [3.] e\n")
    == refused(1, "[2.] (line 1, column 18) needs a :| at its end")
}

test "a second repeat's endings can be in any order" {
  input = "|: a | [1.] b :| [2.] c || |: d | [3.] e :| [1,2.] f :| [4.] g ||\n"
  chart = """
    Bar    Time  Meter  Tempo           Pass  Words
      1  0:00.0    4/4    120         1 of 2  a
      2  0:02.0    4/4    120  ending 1 of 2  b
      3  0:04.0    4/4    120         2 of 2  a
      4  0:06.0    4/4    120  ending 2 of 2  c
      5  0:08.0    4/4    120         1 of 4  d
      6  0:10.0    4/4    120  ending 1 of 4  f
      7  0:12.0    4/4    120         2 of 4  d
      8  0:14.0    4/4    120  ending 2 of 4  f
      9  0:16.0    4/4    120         3 of 4  d
     10  0:18.0    4/4    120  ending 3 of 4  e
     11  0:20.0    4/4    120         4 of 4  d
     12  0:22.0    4/4    120  ending 4 of 4  g

    Total: 12 bars, 48 beats, 0:24.0
    """
  expect run(input) == printed(chart)
}
