// Cuts out the sections that are recalled. Each becomes a song of its own, so that its repeats
// can't pair with any around the recall.
import ./sheet { Item, Recall }
import ./song { Song }

// `song` has the whole song's items from `start`, as far as the next section's first bar.
pub data Passage { start: Size, song: Song }

// Returns what each item plays, if it's a recall. All the recalls of a section share its passage.
pub fn find(song: Song) -> List<Frozen<Passage>?> {
  var found = List<Frozen<Passage>?>(), by_section = Map<Size, Frozen<Passage>>()
  for item in song.items {
    if item is :recall(recall) {
      found.push(by_section.get_or_insert_by(recall.section, () => Frozen.of(cut(song, recall))))
    } else {
      found.push(none)
    }
  }

  found
}

// The marks on either side of the section's bars come too, since they may be its repeats' signs.
fn cut(song: Song, recall: Recall) -> Passage {
  items = song.items
  var start = recall.section, end = sheet.section_end(items, recall.section)
  while start > 0 and items[start - 1] is :mark(_) { start -= 1 }
  while end < items.size and items[end] is :mark(_) { end += 1 }
  if is_split_by_ending(song, start, end) {
    fail recall.written.problem(
      "recalls a section that's partly in an ending of a longer repeat. Write it out"
    )
  }

  Passage { start, song: song.part(start, end) }
}

// True if a repeat that reaches outside these items has an ending with just some of their bars.
fn is_split_by_ending(song: Song, start: Size, end: Size) -> Bool {
  bars = List.filled_by(end - start, at => start + at).filter(at => song.items[at] is :bar(_))
  bars.any(at => song.around[at].any(id => {
    repeat = song.repeats[id]
    not repeat.is_within(start, end)
      and repeat.ending_at(at) is some(ending)
      and not (ending.holds(bars[0]) and ending.holds(bars[bars.size - 1]))
  }))
}
