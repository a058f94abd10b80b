// Which jumps are taken, and which loop forever.
import server/scenarios
import ./main { run }
import ./outputs { loops_forever }
import ./playing { order }

with scenarios

test "a return is taken once" {
  expect order("a | [Chorus] b | [Bridge] c [return to the chorus] | d") == "abcbcd"
  expect order("a | b | {each("[D.C.]", "[da capo]", "[return to the top]")} c") == "ababc"
  expect order("a | [segno] b | [D.S.] c") == "abbc"
}

test "a way out waits for the return" {
  expect order("a [fine] | b {each("[D.C.]", "[D.C. al Fine]", "[go to top]")}") == "aba"
  expect order("a | [segno] b [to coda] | c [D.S. al Coda] | [Coda] d") == "abcbd"
  expect order("a [to the outro] | b [D.C.] | [Outro] c [fine]") == "abac"
}

test "of several returns, a way out waits for the one that names it, or else the last" {
  expect order("a [to coda] | b [D.C.] | c [D.C.] | [Coda] d") == "ababcad"
  expect order("a [to coda] | b [D.C. al coda] | c [D.C.] | [Coda] d") == "abad"
  expect order("a [to coda] | b [D.C.] | [Coda] c [D.C.]") == "abacabc"
  expect order(
    "a [to coda] | b [to coda 2] | c [D.C. al coda] | [Coda] d [D.C. al coda 2] | [Coda 2] e"
  ) == "abcadabe"
}

test "a way out waits for any return that names it, and for none that names another" {
  expect order("a [to coda] | b [D.C. al coda] | c [D.C. al coda] | [Coda] d") == "abad"
  expect order("a [to coda] | b [fine] | c [D.C.] | d [D.C. al fine] | [Coda] e") == "abcae"
}

test "a way out is still taken if another jump back comes between it and its return" {
  expect order("[Intro] i [to verse] | j [go to intro] | [Verse] v [fine] | w [D.C. al fine]")
    == "ijivwijiv"
  expect order(
    "i [go to verse] | [Solo] s [return to solo] | [Verse] v [fine] | w [return to solo al fine]"
  ) == "ivwssv"
}

test "a song that reaches its coda by way of another jump back isn't called a loop" {
  expect order(
    "i [go to solo] | [Verse] v [to coda] | w [D.C. al coda] | [Solo] s [go to verse] | [Coda] c"
  ) == "isvwisvc"
}

test "a loop is reported with just the marks that are responsible" {
  input = """
    [Intro] | a | [D.C.]
    [Verse] |: b :|x1000000000000 [go to chorus]
    [Chorus] | c | [go to verse]
    [Outro] | d | [D.C.]
    """
  expect run(input) == loops_forever([
    "[go to chorus] (line 2, column 31) leads to [Chorus] (line 3, column 1)",
    "[go to verse] (line 3, column 16) leads to [Verse] (line 2, column 1)",
  ])
  expect run("a | [go to top]")
    == loops_forever(["[go to top] (line 1, column 5) leads to the top"])
  expect run("[Coda] a | [to coda] b | [D.C. al coda]")
    == loops_forever(["[to coda] (line 1, column 12) leads to [Coda] (line 1, column 1)"])
}

test "every jump of a long loop is reported, in the order that they're taken" {
  input = """
    [Intro] a | [go to bridge]
    [Verse] b | [go to outro]
    [Bridge] c | [go to verse]
    [Outro] d | [go to intro]
    """
  expect run(input) == loops_forever([
    "[go to outro] (line 2, column 13) leads to [Outro] (line 4, column 1)",
    "[go to intro] (line 4, column 13) leads to [Intro] (line 1, column 1)",
    "[go to bridge] (line 1, column 13) leads to [Bridge] (line 3, column 1)",
    "[go to verse] (line 3, column 14) leads to [Verse] (line 2, column 1)",
  ])
}

test "a loop with one jump ahead and two back is reported whole" {
  input = """
    [Verse] a | [go to Outro]
    [Chorus] b | [go to Verse]
    [Outro] c | [go to Chorus]
    """
  expect run(input) == loops_forever([
    "[go to Verse] (line 2, column 14) leads to [Verse] (line 1, column 1)",
    "[go to Outro] (line 1, column 13) leads to [Outro] (line 3, column 1)",
    "[go to Chorus] (line 3, column 13) leads to [Chorus] (line 2, column 1)",
  ])
}
