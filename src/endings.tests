// Which passes a set of endings gives, and which sets are refused.
import ./playing { order }

test "each ending is played on its own pass" {
  expect order("|: a | [1.] b :| [2.] c || d") == "abacd"
  expect order("|: a | [1-3.] b :| [4.] | c |") == "abababac"
  expect order("|: a | [1,3.] b :| [2.] c :| [4.] d |") == "abacabad"
  expect order("i | [Verse] a | [1.] b :| [2.] c") == "iabac"
}

test "if every ending goes back, a last pass has none, unless the count says otherwise" {
  expect order("|: a | [1.] b :| c") == "abac"
  expect order("|: a | [1.] b :| [2.] c :| d") == "abacad"
  expect order("|: a | [1,3.] b :| [2,4.] c :|x4 d") == "abacabacd"
}

test "endings that don't fit together are refused" {
  expect order("|: a | [1.] b | [2.] c") == "[1.] (line 1, column 8) needs a :| at its end"
  expect order("|: a | [1.] b") == "[1.] (line 1, column 8) needs a :| at its end"
  expect order("|: a | [1,3.] b :| [2.] c") == "[2.] (line 1, column 20) needs a :| at its end"
  expect order("|: a | [1.] b :| [1.] c")
    == "[1.] (line 1, column 18) is a second ending for pass 1"
  expect order("|: a | [1.] b :| [3.] c")
    == "[3.] (line 1, column 18) leaves pass 2 without an ending"
  expect order("|: a [1.] :| [2.] c")
    == "[1.] (line 1, column 6) has no bars. It goes just after a bar line"
  expect order("|: a | [1.] b :|x3 [2.] c").ends_with("for 2 passes, but the repeat's count is 3")
  expect order("|: a | [1.] b :|x3 [2.] c :|x2").ends_with("but an earlier ending has 3")
  expect order("|: a | [1.] b :| [2.] c x2").contains("is inside a last ending")
  expect order("|: a | [1-{Int.max_value()}.] b :|").ends_with("has too many passes to count")
}
