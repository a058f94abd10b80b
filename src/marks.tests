import server/scenarios
import ./main { run }
import ./outputs { refused }

with scenarios

test "marks are read in any case" {
  expect parse_meaning("Title: Porch Light") == :title("Porch Light")
  expect parse_meaning("VERSE 2") == :section("VERSE 2")
  expect parse_meaning("section Big Finish") == :section("Big Finish")
  expect parse_meaning("fill") == :fill("")
  expect parse_meaning("Fill: snare/toms") == :fill("snare/toms")
  expect parse_meaning("7/8") == :meter(Meter { beats: 7, unit: 8 })
  expect parse_meaning("tempo 96") == :tempo(Tempo { per_minute: 96 })
  expect parse_meaning("tempo 3/8 = 60")
    == :tempo(Tempo { per_minute: 60, click: Meter { beats: 3, unit: 8 } })
}

test "an unknown mark isn't taken for a section" {
  expect parse_meaning(
    each("", "retrun to Chorus", "Big Finish x2", "filler", "section", "é")
  ) fails Unreadable { .. }
}

test "a number that's out of range is refused" {
  expect parse_meaning(
    each("0/4", "4/0", "-3/4", "4/", "tempo 0", "tempo 4=60", "tempo 99999999999999999999")
  ) fails Unreadable { .. }
}

test "a count is the number of plays in all" {
  expect parse_meaning(each("repeat", "Repeat Twice", "repeat 2 times", "repeat x2", "X2", "2x"))
    == :repeat(2)
  expect parse_meaning(
    each("x1", "x0", "×1", "x 1", "x 1 2", "×", "x99999999999999999999")
  ) fails Unreadable { .. }
}

test "an ending lists its passes" {
  expect parse_meaning(each("1-3, 5.", "ending 1-3,5"))
    == :ending([Passes { first: 1, last: 3 }, Passes { first: 5, last: 5 }])
  expect parse_meaning(each("0.", "3-1.", "1,.", "ending")) fails Unreadable { .. }
}

test "a mark that can't be read is refused with its place" {
  expect run("a |\n b | [retrun to top]") == refused(
    1,
    "[retrun to top] (line 2, column 6) isn't a known mark. If it names a section, write [section NAME]",
  )
  expect run("[section Top] a |") == refused(
    1,
    "[section Top] (line 1, column 1) needs another name, since directions use this one",
  )
}
