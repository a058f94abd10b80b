// Cuts out the sections that are recalled. Each becomes a song of its own, so that its repeats
// can't pair with any around the recall.
import ./marks { Mark }
import ./repeats
import ./sheet { Item, Recall }
import ./song { Song }

// `song` has the whole song's items from `start`, as far as the next section's first bar.
pub data Passage { start: Size, song: Song }

// It has the bars of the section whose mark is the item `section`, and no others. It has just the
// repeats that hold no others either.
spec fn Passage.is_of(self, section: Int, whole: Song) -> Bool {
  end = @start + @song.items.size
  end <= whole.items.size
    and @song.items == whole.items[@start..end]
    and (every at, item in whole.items {
      item is :mark(_) or (@start <= at < end) == is_in_section(whole.items, section, at)
    })
    and whole.items.get(@start - 1) is not some(:mark(_))
    and whole.items.get(end) is not some(:mark(_))
    and repeats.are_just_those_within(@song.repeats, whole.repeats, @start, end)
}

pub spec fn is_in_section(items: [Item], section: Int, at: Int) -> Bool {
  section < at and every between in section + 1..at {
    items.get(between) is not some(:mark(Mark { meaning: :section(_) | :recall(_), .. }))
  }
}

pub spec fn are_for(passages: [Frozen<Passage>?], song: Song) -> Bool {
  passages.size == song.items.size
    and every at, item in song.items { is_for(passages[at], item, song) }
}

spec fn is_for(passage: Frozen<Passage>?, item: Item, song: Song) -> Bool {
  :recall(recall) = item else return passage is none
  passage is some(found) and found.value.is_of(recall.section, song)
}

// Returns what each item plays, if it's a recall. All the recalls of a section share its passage.
pub fn find(song: Song) -> List<Frozen<Passage>?> {
  claim if succeeds { are_for(result, song) }

  var found = List<Frozen<Passage>?>(), by_section = Map<Size, Frozen<Passage>>()
  for at, item in song.items {
    invariant found.size == at
      and every done in 0..at { is_for(found[done], song.items[done], song) }
    invariant every section, passage in by_section { passage.value.is_of(section, song) }

    if item is :recall(recall) {
      found.push(by_section.get_or_insert_by(recall.section, () => Frozen.of(cut(song, recall))))
    } else {
      found.push(none)
    }
  }

  found
}

// The marks on either side of the section's bars come too, since they may be its repeats' signs.
fn cut(song: Song, recall: Recall) -> Passage {
  require sheet.starts_section(song.items[recall.section])
  claim if succeeds { result.is_of(recall.section, song) }

  items = song.items
  var start = recall.section, end = sheet.section_end(items, recall.section)
  while start > 0 and items[start - 1] is :mark(_) { start -= 1 }
  while end < items.size and items[end] is :mark(_) { end += 1 }
  if is_split_by_ending(song, start, end) {
    fail recall.written.problem(
      "recalls a section that's partly in an ending of a longer repeat. Write it out"
    )
  }

  Passage { start, song: song.part(start, end) }
}

// True if a repeat that reaches outside these items has an ending with just some of their bars.
fn is_split_by_ending(song: Song, start: Size, end: Size) -> Bool {
  bars = List.filled_by(end - start, at => start + at).filter(at => song.items[at] is :bar(_))
  bars.any(at => song.around[at].any(id => {
    repeat = song.repeats[id]
    not repeat.is_within(start, end)
      and repeat.ending_at(at) is some(ending)
      and not (ending.holds(bars[0]) and ending.holds(bars[bars.size - 1]))
  }))
}
