// Tells a recall from a written section, and finds the section that each recall names.
import ./marks { Mark, Target }
import ./settings { Section }
import ./sheet { Item, Recall }

// Spells out each recall as a section's mark, and then one item that stands for all its bars.
pub fn resolve(take items: List<Item>) -> List<Item> {
  has_bars = List.filled_by(items.size, at => starts_written_section(items, at))
  var resolved = List<Item>(), above = Map<Target, Section>()
  for at, item in take items {
    if item is :mark(Mark { meaning: :section(name), written }) {
      if not has_bars[at] {
        section = above.get(marks.parse_target(name))
          else fail written.problem("names no section that has bars written above it")
        resolved.push(:mark(Mark { meaning: :section(section.name), written }))
        resolved.push(:recall(Recall { section: section.at, written }))
        continue
      }

      above[marks.parse_target(name)] = Section { name, at: resolved.size }
    }

    resolved.push(item)
  }

  resolved
}

fn starts_written_section(items: [Item], at: Size) -> Bool {
  sheet.starts_section(items[at]) and sheet.has_bar(items[at..sheet.section_end(items, at)])
}
