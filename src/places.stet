// Places in a song with its repeats unfolded: where a direction is heeded, and where a jump lands.
import ./labels { Label }
import ./marks { Kind }
import ./repeats { Pass, Repeat }
import ./sheet
import ./song { Song }
import ./timing { Count }

// An item, and the pass of each repeat that it's in, from the inside out.
pub data Place { at: Size, passes: List<Pass> }

// The pass that it's on in a repeat, or 1 if it's outside that repeat.
pub spec fn Place.pass(self, repeat: Int) -> Int {
  opaque

  claim result >= 1

  @passes.first_where(pass => pass.repeat == repeat)?.number else 1
}

// It's the end of the song, or an item with a pass that each repeat around it really has.
pub spec fn Place.is_in(self, song: Song) -> Bool {
  around = song.around.get(@at) else return @at == song.items.size and @passes.size == 0
  @passes.size == around.size and every depth, pass in @passes {
    pass.repeat == around[depth] and pass.number <= song.repeats[pass.repeat].times
  }
}

// The written-out song has each item on every pass, but an ending's only on the passes that it
// lists.
pub spec fn Place.is_due(self, song: Song) -> Bool {
  @at < song.items.size
    and @is_in(song)
    and every id, repeat in song.repeats { repeat.plays(@at, @pass(id)) }
}

pub spec fn Place.is_due_bar(self, song: Song) -> Bool {
  @is_due(song) and song.items[@at] is :bar(_)
}

// The order of the written-out song. An earlier pass comes first, and within a pass, the page
// decides.
pub spec fn Place.is_before(self, other: Place, song: Song) -> Bool {
  id = outermost_difference(song.repeats, self, other)
  if id < 0 { @at < other.at } else { @pass(id) < other.pass(id) }
}

// The outermost repeat that both are in, on different passes, or -1 if there's none.
spec fn outermost_difference(repeats: [Repeat], a: Place, b: Place) -> Int {
  claim -1 <= result < repeats.size
  claim result < 0 or differ(repeats[result], result, a, b)
  claim every id in result + 1..repeats.size { not differ(repeats[id], id, a, b) }

  id = repeats.size - 1
  if id < 0 or differ(repeats[id], id, a, b) {
    id
  } else {
    outermost_difference(repeats[..id], a, b)
  }
}

spec fn differ(repeat: Repeat, id: Int, a: Place, b: Place) -> Bool {
  repeat.holds(a.at) and repeat.holds(b.at) and a.pass(id) != b.pass(id)
}

pub spec fn Place.is_start(self, song: Song) -> Bool {
  every place: Place {
    if place.is_due(song) { not place.is_before(self, song) }
  }
}

pub spec fn Place.is_end(self, song: Song) -> Bool {
  every place: Place {
    if place.is_due(song) { place.is_before(self, song) }
  }
}

// Nothing is due between the two.
pub spec fn Place.is_level_with(self, other: Place, song: Song) -> Bool {
  every place: Place {
    if place.is_due(song) { place.is_before(self, song) == place.is_before(other, song) }
  }
}

pub spec fn Place.is_just_after(self, other: Place, song: Song) -> Bool {
  every place: Place {
    if place.is_due(song) {
      place.is_before(self, song) == (place.is_before(other, song) or place == other)
    }
  }
}

pub proof fn passes_are_in_range(song: Song, place: Place) {
  require place.is_in(song)
  claim every pass in place.passes { place.pass(pass.repeat) == pass.number }
  claim every id, repeat in song.repeats {
    if repeat.holds(place.at) { place.pass(id) <= repeat.times } else { place.pass(id) == 1 }
  }
}

// Of two different places, just one comes first.
pub proof fn are_ordered(song: Song, a: Place, b: Place) {
  require a.is_in(song), b.is_in(song)
  claim a == b or a.is_before(b, song) != b.is_before(a, song)
}

// These keys sort in the order that the places would be reached if there were no jumps.
pub fn Place.order_key(self, song: Song) -> List<Int> {
  claim result == key_of(song, @at, @passes)

  var key = List<Int>()
  for pass in reverse @passes { key.extend([song.repeats[pass.repeat].start, pass.number]) }
  key + [@at]
}

pub spec fn key_of(song: Song, at: Int, passes: [Pass]) -> [Int] {
  claim result.size > 0

  outer = passes.last() else return [at]
  start = song.repeats.get(outer.repeat)?.start else 0
  [start, outer.number] + key_of(song, at, passes[..passes.size - 1])
}

pub proof fn keys_are_in_order(song: Song, a: Place, b: Place) {
  require a.is_in(song), b.is_in(song)
  claim (key_of(song, a.at, a.passes) < key_of(song, b.at, b.passes)) == a.is_before(b, song)

  inner_keys_are_in_order(song, a, b, a.passes.size, b.passes.size, song.repeats.size)
}

// The first `depth` of its passes are those of the repeats below `limit`.
spec fn Place.splits(self, depth: Int, limit: Int) -> Bool {
  0 <= depth <= @passes.size and every i, pass in @passes { (i < depth) == (pass.repeat < limit) }
}

// The same for what's left of the keys, if the repeats from `limit` on don't tell the two apart.
proof fn inner_keys_are_in_order(song: Song, a: Place, b: Place, i: Int, j: Int, limit: Int) {
  require a.is_in(song), b.is_in(song), a.splits(i, limit), b.splits(j, limit)
  require outermost_difference(song.repeats, a, b) < limit
  claim (key_of(song, a.at, a.passes[..i]) < key_of(song, b.at, b.passes[..j]))
    == a.is_before(b, song)
  decreases i

  passes_are_in_range(song, a)
  passes_are_in_range(song, b)
  (a_key, b_key) = (key_of(song, a.at, a.passes[..i]), key_of(song, b.at, b.passes[..j]))
  if i > 0 and j > 0 and a.passes[i - 1] == b.passes[j - 1] {
    inner_keys_are_in_order(song, a, b, i - 1, j - 1, a.passes[i - 1].repeat)
  } else if i > 0 and j > 0 and a.passes[i - 1].repeat == b.passes[j - 1].repeat {
    prove outermost_difference(song.repeats, a, b) == a.passes[i - 1].repeat
  } else {
    prove outermost_difference(song.repeats, a, b) < 0
    prove a.at == b.at or (a_key[0] != b_key[0] and (a_key[0] < b_key[0]) == (a.at < b.at))
    prove a.at != b.at or (i == 0 and j == 0)
  }
}

// One of the times that the item `at` comes round, to show that every item does.
pub spec fn some_time(song: Song, at: Size) -> Place {
  claim result.at == at and (at >= song.items.size or result.is_due(song))

  around = song.around.get(at) else return Place { at, passes: [] }
  place = Place {
    at,
    passes: around.map(id => Pass { repeat: id, number: some_pass(song.repeats[id], at) }),
  }

  proof passes_are_in_range(song, place)
  place
}

spec fn some_pass(repeat: Repeat, at: Size) -> Count {
  claim if repeat.is_sound() { result <= repeat.times and repeat.plays(at, result) }

  ending = repeat.endings.first_where(ending => ending.start <= at < ending.end) else return 1
  ending.passes[0].first
}

pub spec fn Place.is_last_time(self, song: Song) -> Bool {
  @is_due(song) and every other: Place {
    if other.is_due(song) and other.at == @at { not @is_before(other, song) }
  }
}

// A direction acts only on the last pass of each repeat around it, or on its ending's last.
pub fn last_time(song: Song, at: Size) -> Place {
  claim result.at == at and result.is_last_time(song)

  passes = song.around[at].map(id => Pass { repeat: id, number: song.repeats[id].last_pass_at(at) })
  place = Place { at, passes }
  proof passes_are_in_range(song, place)
  prove every other: Place {
    if other.is_due(song) and other.at == at { not place.is_before(other, song) }
  } by {
    passes_are_in_range(song, other)
  }

  place
}

// The first time that the item `at` comes round, leaving out those whose keys are less than `from`.
pub fn next_time(song: Song, at: Size, from: [Int]) -> Place? {
  claim every other: Place {
    if other.is_due(song) and other.at == at and not (key_of(song, at, other.passes) < from) {
      result is some(next)
        and next.at == at
        and not (key_of(song, at, other.passes) < key_of(song, at, next.passes))
    }
  }

  Place { at, passes: try next_passes(song, at, song.around[at].size, from) }
}

// The same for just the innermost `depth` repeats around the item.
fn next_passes(song: Song, at: Size, depth: Size, from: [Int]) -> List<Pass>? {
  require at < song.items.size and depth <= song.around[at].size
  claim every other: Place {
    if other.is_due(song)
        and other.at == at
        and not (key_of(song, at, other.passes[..depth]) < from) {
      result is some(passes)
        and not (key_of(song, at, other.passes[..depth]) < key_of(song, at, passes))
    }
  }

  prove every other: Place {
    if other.is_due(song) and other.at == at {
      every pass in other.passes { song.repeats[pass.repeat].plays(at, pass.number) }
    }
  } by {
    passes_are_in_range(song, other)
  }

  if depth == 0 {
    return if [Int(at)] < from { none } else { [] }
  }

  id = song.around[at][depth - 1]
  repeat = song.repeats[id]
  if from.size > 0 and from[0] > repeat.start { return none }

  // If `from` is inside this repeat, the item may yet come on the same pass.
  current = if from.size > 1 and from[0] == repeat.start { from[1] } else { 0 }
  if Count.of(current) is some(number)
      and (repeat.ending_at(at)?.is_for(number) else true)
      and next_passes(song, at, depth - 1, from[2..]) is some(inner) {
    return inner + [Pass { repeat: id, number }]
  }

  number = try repeat.next_pass_at(at, current)
  (try next_passes(song, at, depth - 1, [])) + [Pass { repeat: id, number }]
}

// It's at the label's bar, on a pass that plays it, unless the label's mark is ahead of an ending
// that opens a repeat. Then that repeat starts from its first pass.
pub spec fn Place.reaches(self, label: Label, song: Song) -> Bool {
  @at == label.at and every id, repeat in song.repeats {
    repeat.plays(@at, @pass(id)) or (@pass(id) == 1 and is_ahead_of(label, repeat, song))
  }
}

spec fn is_ahead_of(label: Label, repeat: Repeat, song: Song) -> Bool {
  labels.has_no_bar(song.items, repeat.start, label.at)
    and every ending in repeat.endings { not ending.holds(label.at) or label.start <= ending.start }
}

// Where a jump from `origin` lands. That's a bar, a recall or the end of the song.
pub fn landing(song: Song, origin: Place, label: Label, kind: Kind) -> Place {
  claim if origin.is_in(song) { result.reaches(label, song) and result.is_in(song) }

  if label.at == song.items.size { return Place { at: label.at, passes: [] } }
  passes = song.around[label.at].map(id => {
    current = origin.passes.first_where(pass => pass.repeat == id)?.number
    Pass { repeat: id, number: landing_pass(song, song.repeats[id], label, current, kind) }
  })

  place = Place { at: label.at, passes }
  prove if origin.is_in(song) { place.reaches(label, song) } by { passes_are_in_range(song, place) }
  place
}

// A jump to a repeat's first bar plays it all again, unless its mark is in a later ending. A jump
// within a repeat stays on the `current` pass if that plays the bar. Any other joins the last pass
// that does, so that a return to a chorus doesn't bring back the verse that shares its repeat. A
// return picks from the passes so far.
fn landing_pass(song: Song, repeat: Repeat, label: Label, current: Count?, kind: Kind) -> Count {
  is_first_bar = not sheet.has_bar(song.items[repeat.start..label.at])
  ending = repeat.ending_at(label.at) else {
    return if is_first_bar { 1 } else { current else repeat.times }
  }

  if is_first_bar and (label.start <= ending.start or ending.is_for(1)) { return 1 }
  if current is some(pass) {
    if ending.is_for(pass) { return pass }
    if kind == :return_once and ending.last_pass_up_to(pass) is some(earlier) { return earlier }
  }

  repeat.last_pass_at(label.at)
}
