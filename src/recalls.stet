// Tells a recall from a written section, and finds the section that each recall names.
import ./counts
import ./marks { Mark, Problem, Written }
import ./settings { Section }
import ./sheet { Item, Recall }
import ./timing { Count }

// Spells out each recall, so that the rest of the program can take it for a section with bars.
pub fn resolve(take items: List<Item>) -> List<Item> {
  has_bars = List.filled_by(items.size, at => starts_bars(items, at))
  var resolved = List<Item>(), above = Map<Text, Section>()
  for at, item in take items {
    match item {
      :mark(Mark { meaning: :section(name), .. }) if has_bars[at] => {
        above[marks.name_key(name)] = Section { name, at: resolved.size }
        resolved.push(item)
      }
      :mark(mark) if mark.meaning is :section(words) | :recall(words) => {
        (section, times) = match look_up(words, above) {
          :found(named, count) => (named, count)
          :bad_count => fail mark.written.problem(counts.hint)
          :no_section => fail not_found(words, mark)
        }

        if has_bars[at] {
          fail mark.written.problem("is followed by bars that need a section's name")
        }

        resolved.append(spelled_out(section, times, mark.written))
      }
      else => resolved.push(item)
    }
  }

  resolved
}

fn starts_bars(items: [Item], at: Size) -> Bool {
  sheet.starts_section(items[at]) and sheet.has_bar(items[at..sheet.section_end(items, at)])
}

// What a recall's words name.
pub type Lookup = found(Section, Count?) | bad_count | no_section

// A section's own name may end in what looks like a count, so all the words are tried first.
// `sections` are given by their names' keys.
pub fn look_up(words: Str, sections: Map<Text, Section>) -> Lookup {
  if sections.get(marks.name_key(words)) is some(section) { return :found(section, none) }
  (name, count) = counts.cut(words) else return :no_section
  section = sections.get(marks.name_key(name)) else return :no_section
  if count.times is none { :bad_count } else { :found(section, count.times) }
}

// [repeat once] or [repeat three times] is a slip in a count, and not in a name.
fn not_found(words: Str, mark: Mark) -> Problem {
  if mark.meaning is :recall(_) and counts.is_likely_meant(words) {
    return mark.written.problem(counts.hint)
  }

  mark.written.problem("names no section that has bars written above it")
}

// A section's mark, and then one item for all its bars, in a repeat of its own if there's a count.
fn spelled_out(section: Section, times: Count?, written: Written) -> List<Item> {
  heading = Item.mark(Mark { meaning: :section(section.name), written })
  recall = Item.recall(Recall { section: section.at, written })
  if times is none { return [heading, recall] }
  [
    heading,
    :mark(Mark { meaning: :repeat_start, written }),
    recall,
    :mark(Mark { meaning: :repeat_end(times), written }),
  ]
}
