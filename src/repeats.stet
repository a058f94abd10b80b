// What a repeat is, which items it plays on each pass, and how repeats nest.
import ./endings { Ending }
import ./timing { Count }

// The items from `start` up to `end`, which include the endings, are gone through `times` times.
pub data Repeat { start: Size, end: Size, times: Count, endings: List<Ending> }
  where every ending in endings { start <= ending.start and ending.end <= end }

// One time through a repeat, which is given by its position among the song's repeats.
pub data Pass { repeat: Size, number: Count }

pub spec fn Repeat.holds(self, at: Int) -> Bool { @start <= at < @end }

// False if the item `at` is in an ending that doesn't list this pass.
pub spec fn Repeat.plays(self, at: Size, pass: Int) -> Bool {
  every ending in @endings {
    if ending.start <= at < ending.end { ending.lists(pass) }
  }
}

pub spec fn Repeat.straddles(self, at: Int) -> Bool { @start < at < @end }

pub spec fn Repeat.is_sound(self) -> Bool {
  @start < @end
    and are_apart(@endings)
    and (@endings.size == 0 or endings.fit_passes(@endings, @times))
}

pub spec fn are_apart(list: [Ending]) -> Bool {
  every later in 0..list.size {
    every earlier in 0..later { list[earlier].end <= list[later].start }
  }
}

// It's wholly before `later`, or wholly within its body or one of its endings.
pub spec fn Repeat.nests_with(self, later: Repeat) -> Bool {
  @end <= later.end and not @straddles(later.start) and every ending in later.endings {
    not @straddles(ending.start) and not @straddles(ending.end)
  }
}

pub spec fn are_nested(repeats: [Repeat]) -> Bool {
  every later in 0..repeats.size {
    repeats[later].is_sound()
      and every earlier in 0..later { repeats[earlier].nests_with(repeats[later]) }
  }
}

pub fn Repeat.ending_at(self, at: Size) -> read Ending? {
  @endings.first_where(ending => ending.holds(at))
}

pub fn Repeat.is_within(self, start: Size, end: Size) -> Bool { start <= @start and @end <= end }

// The same repeat, with its positions counted from the item `origin`.
fn Repeat.counted_from(self, origin: Size) -> Repeat {
  require origin <= @start <= @end
  claim result.stands_for(self, origin)

  Repeat {
    start: @start - origin,
    end: @end - origin,
    times: @times,
    endings: @endings.map(ending => Ending {
      ..ending,
      start: ending.start - origin,
      end: ending.end - origin,
    }),
  }
}

// It has the bars, the count and the endings that `written` has, in a part that starts at `origin`.
spec fn Repeat.stands_for(self, written: Repeat, origin: Int) -> Bool {
  origin + @start == written.start
    and origin + @end == written.end
    and @times == written.times
    and @endings.size == written.endings.size
    and every at, ending in @endings {
      origin + ending.start == written.endings[at].start
        and origin + ending.end == written.endings[at].end
        and ending.passes == written.endings[at].passes
    }
}

// `part` has one repeat for each of `whole` that's among the items from `start` up to `end`.
pub spec fn are_just_those_within(part: [Repeat], whole: [Repeat], start: Int, end: Int) -> Bool {
  kept = whole.filter(repeat => start <= repeat.start and repeat.end <= end)
  part.size == kept.size and every id, repeat in part { repeat.stands_for(kept[id], start) }
}

proof fn stay_nested(part: [Repeat], kept: [Repeat], origin: Int) {
  require are_nested(kept), part.size == kept.size
  require every id, repeat in part { repeat.stands_for(kept[id], origin) }
  claim are_nested(part)
}

// Those that are wholly among the items from `start` up to `end`, counted from `start`.
pub fn within(repeats: [Repeat], start: Size, end: Size) -> List<Repeat> {
  proved require are_nested(repeats)
  claim are_just_those_within(result, repeats, start, end)
  claim are_nested(result) and every repeat in result { repeat.end <= end - start }

  first = repeats.partition_point(repeat => repeat.end <= start)
  after = repeats.partition_point(repeat => repeat.end <= end)
  kept = repeats[first..after].filter(repeat => repeat.is_within(start, end))
  part = kept.map(repeat => repeat.counted_from(start))
  proof stay_nested(part, kept, start)
  part
}

// The last of the passes that play the item `at`.
pub fn Repeat.last_pass_at(self, at: Size) -> Count {
  claim if @is_sound() {
    result <= @times
      and @plays(at, result)
      and every later in result + 1..@times + 1 { not @plays(at, later) }
  }

  ending = @ending_at(at) else return @times
  ending.passes.map(range => range.last).max() else panic("an ending lists at least one pass")
}

// The first pass after `pass` that plays the item `at`.
pub fn Repeat.next_pass_at(self, at: Size, pass: Int) -> Count? {
  claim every later in pass + 1..@times + 1 {
    if @plays(at, later) { result is some(next) and next <= later }
  }

  if pass >= @times { return none }
  ending = @ending_at(at) else return pass + 1
  ending.passes.filter(range => range.last > pass).map(range => max(range.first, pass + 1)).min()
}

// `ids` are just the repeats that the item `at` is in, from the inside out.
pub spec fn are_around(ids: [Size], repeats: [Repeat], at: Int) -> Bool {
  (every id, repeat in repeats {
    if repeat.holds(at) { ids.has(id) }
  })
    and every depth, id in ids {
      id < repeats.size and repeats[id].holds(at) and every inner in 0..depth { ids[inner] < id }
    }
}

// For each of a sheet's items, lists the positions in `repeats` of those that it's inside.
pub fn around_each(repeats: [Repeat], item_count: Size) -> List<List<Size>> {
  claim result.size == item_count and every at, ids in result { are_around(ids, repeats, at) }

  var around = List.filled(item_count, List<Size>())
  for id, repeat in repeats {
    for at in repeat.start..repeat.end { around[at].push(id) }
  }

  around
}
