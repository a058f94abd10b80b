// Tells a recall from a written section, and finds the section that each recall names.
import ./marks { Mark, Problem, Written }
import ./settings { Section }
import ./sheet { Item, Recall }
import ./timing { Count }

// Spells out each recall, so that the rest of the program can take it for a section with bars.
pub fn resolve(take items: List<Item>) -> List<Item> {
  has_bars = List.filled_by(items.size, at => starts_bars(items, at))
  var resolved = List<Item>(), above = Map<Text, Section>()
  for at, item in take items {
    match item {
      :mark(Mark { meaning: :section(name), .. }) if has_bars[at] => {
        above[marks.name_key(name)] = Section { name, at: resolved.size }
        resolved.push(item)
      }
      :mark(mark) if mark.meaning is :section(words) | :recall(words) => {
        (section, times) = look_up(words, mark, above)
        if has_bars[at] {
          fail mark.written.problem("is followed by bars that need a section's name")
        }

        resolved.append(spelled_out(section, times, mark.written))
      }
      else => resolved.push(item)
    }
  }

  resolved
}

fn starts_bars(items: [Item], at: Size) -> Bool {
  sheet.starts_section(items[at]) and sheet.has_bar(items[at..sheet.section_end(items, at)])
}

// A section's own name may end in what looks like a count, so all the words are tried first.
fn look_up(words: Str, mark: Mark, above: Map<Text, Section>) -> (Section, Count?) {
  if above.get(marks.name_key(words)) is some(section) { return (section, none) }
  (name, count) = marks.cut_count(words) else fail not_found(words, mark)
  section = above.get(marks.name_key(name)) else fail not_found(words, mark)
  times = marks.parse_times(count) else fail mark.written.problem(marks.count_hint)
  (section, times)
}

// [repeat once] or [repeat three times] is a slip in a count, and not in a name.
fn not_found(words: Str, mark: Mark) -> Problem {
  lower = words.lower_ascii()
  is_like_count = lower is "once" | "thrice"
    or (lower.ends_with(" times") and marks.cut_count(words) is none)
    or marks.is_multiplier(lower)
    or lower.get(0)?.is_digit() == true
  if mark.meaning is :recall(_) and is_like_count { return mark.written.problem(marks.count_hint) }
  mark.written.problem("names no section that has bars written above it")
}

// A section's mark, and then one item for all its bars, in a repeat of its own if there's a count.
fn spelled_out(section: Section, times: Count?, written: Written) -> List<Item> {
  heading = Item.mark(Mark { meaning: :section(section.name), written })
  recall = Item.recall(Recall { section: section.at, written })
  if times is none { return [heading, recall] }
  [
    heading,
    :mark(Mark { meaning: :repeat_start, written }),
    recall,
    :mark(Mark { meaning: :repeat_end(times), written }),
  ]
}
