// Every sheet of three lines with their own repeat signs, against a model of how those pair up.
import ./playing { order }

// A line of a sheet, whose signs are all meant for that line.
data SignedLine { starts_section: Bool, signs: Signs? }

data Signs { has_start_sign: Bool, has_endings: Bool, close: Close }

table Close | text: Str | has_end_sign: Bool | has_count: Bool {
  end_sign  | ":|"      | true               | false
  count     | "x2 |"    | false              | true
  both      | ":|x2"    | true               | true
}

fn all_signed_lines() -> List<SignedLine> {
  var choices: List<Signs?> = [none]
  for has_start_sign in [false, true] {
    for has_endings in [false, true] {
      for close in Close.all { choices.push(Signs { has_start_sign, has_endings, close }) }
    }
  }

  [false, true].flat_map(starts_section => choices.map(signs => SignedLine {
    starts_section,
    signs,
  }))
}

fn SignedLine.typed(self, number: Int) -> Text {
  section = if @starts_section { "[Tag] " } else { "" }
  signs = @signs else return "{section}{number} |"
  start = if signs.has_start_sign { "|: " } else { "" }
  if signs.has_endings {
    "{section}{start}{number} | [1.] a {signs.close.text} [2.] b ||"
  } else {
    "{section}{start}{number} {signs.close.text}"
  }
}

fn SignedLine.place_of(self, mark: Str, number: Int) -> Text {
  "{mark} (line {number}, column {@typed(number).cut_text(mark).0.size + 1})"
}

// What `order` should give, by the rules in README.md and NOTES.md.
fn expected_order(lines: [SignedLine]) -> Text {
  var above = "", section = "", repeats_in_section = List<Signs>()
  var closing_count: Text? = none
  for index, line in lines {
    number = index + 1
    if line.starts_section {
      above += replace(edit section, "")
      repeats_in_section.clear()
    }

    signs = line.signs else {
      section += "{number}"
      continue
    }

    if not signs.has_start_sign and not repeats_in_section.is_empty() {
      first_mark = if signs.has_endings {
        "[1.]"
      } else if signs.close.has_count {
        "x2"
      } else {
        ":|"
      }

      if first_mark != "x2"
          or repeats_in_section.any(other => other.close.has_count and not other.has_start_sign) {
        return "{line.place_of(first_mark, number)} needs a |: to show where its repeat starts"
      }
    }

    if signs.close.has_end_sign and not signs.has_start_sign and closing_count is some(count) {
      return "{count} needs its own |: and :|"
    }

    if signs.has_start_sign and not signs.close.has_end_sign and not signs.has_endings {
      closing_count = line.place_of("x2", number)
    }

    body = if signs.has_start_sign { "{number}" } else { "{replace(edit section, "")}{number}" }
    section += if signs.has_endings { "{body}a{body}b" } else { "{body}{body}" }
    repeats_in_section.push(signs)
  }

  above + section
}

test "any three lines with their own signs are played as marked, or refused at the mark in doubt" {
  set_time_limit(120s)
  all = all_signed_lines()
  first = all[each(0..all.size)]
  for second in all {
    for third in all {
      text = "{first.typed(1)}\n{second.typed(2)}\n{third.typed(3)}"
      expect (text, order(text)) == (text, expected_order([first, second, third]))
    }
  }
}
