// A sheet's bars and marks, with its repeats worked out.
import ./lookalikes
import ./marks { Mark, Written }
import ./repeats { Repeat }
import ./sheet { Item }

pub type Song {
  pub readonly items: List<Item>,
  pub readonly repeats: List<Repeat>,
  pub readonly around: List<List<Size>>,   // the repeats that each item is in, from the inside out
  pub readonly lookalikes: List<Written>,  // words that may have been meant as marks
}
  claim repeats.are_nested(@repeats) and every repeat in @repeats { repeat.end <= @items.size }
  claim @around.size == @items.size
  claim every at, ids in @around { repeats.are_around(ids, @repeats, at) }

pub fn parse(text: Str) -> Song {
  parsed = sheet.parse(text)
  in_doubt = lookalikes.find(parsed)
  items = take parsed.items
  check_sections(items)
  found = repeats.find(items)
  Song {
    around: repeats.around_each(found, items.size),
    repeats: found,
    lookalikes: in_doubt,
    items,
  }
}

// On many lyric sheets a lone [Chorus] means "sing it again", so skipping one would lose bars.
fn check_sections(items: [Item]) {
  var empty: Mark? = none
  for item in items {
    if item is :bar(_) { empty = none }
    if item is :mark(mark) and mark.meaning is :section(_) {
      if empty is not none { break }
      empty = mark
    }
  }

  if empty is some(mark) {
    fail mark.written.problem("has no bars. Write them out, or return to where they're written")
  }
}

pub fn Song.title(self) -> Text? {
  for item in @items {
    if item is :mark(Mark { meaning: :title(title), .. }) { return title }
  }

  none
}
