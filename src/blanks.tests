import ./playing { order }

test "bar lines around a recall make no empty bar" {
  recall = each("| [Tag] | [Coda]", "| [Tag] [Coda] |", "| [3/4] [Tag] [segno] || [Coda]")
  expect order("[Tag] a {recall} b | [Tag] |") == "aaba"
  expect order("[Tag] a | [Tag] :|") == "aaa"
}

test "a blank that holds no recall is an empty bar" {
  start = each("| [Tag] |", "| [Tag] | |", "[Tag] | |", "b [Tag] | |", "| [Tag] | [Coda] |")
  expect order("[Tag] a |\n{start}\n[3/4] c |")
    .starts_with("| (line 2, column {start.size}) ends an empty bar")
}
