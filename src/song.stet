// A sheet's bars and marks, with its repeats worked out.
import ./marks { Mark }
import ./pairing
import ./recalls
import ./repeats { Repeat }
import ./sheet { Item }

pub type Song {
  pub readonly items: List<Item>,
  pub readonly repeats: List<Repeat>,
  pub readonly around: List<List<Size>>,  // the repeats that each item is in, from the inside out
}
  claim repeats.are_nested(@repeats) and every repeat in @repeats { repeat.end <= @items.size }
  claim @around.size == @items.size
  claim every at, ids in @around { repeats.are_around(ids, @repeats, at) }

pub fn Song.new(take written: List<Item>) -> Song {
  items = recalls.resolve(written)
  found = pairing.find(items)
  Song { around: repeats.around_each(found, items.size), repeats: found, items }
}

// The items from `start` up to `end`, with just the repeats that are wholly among them.
pub fn Song.part(self, start: Size, end: Size) -> Song {
  require start <= end <= @items.size
  claim result.items == @items[start..end]
  claim repeats.are_just_those_within(result.repeats, @repeats, start, end)

  kept = repeats.within(@repeats, start, end)
  Song { items: @items[start..end], around: repeats.around_each(kept, end - start), repeats: kept }
}

pub fn Song.title(self) -> Text? {
  for item in @items {
    if item is :mark(Mark { meaning: :title(title), .. }) { return title }
  }

  none
}
