// Goes through a song's places as if its repeats were written out. It knows nothing of directions.
import ./endings { Ending }
import ./places { Place }
import ./repeats { Pass }
import ./song { Song }
import ./timing { Count }

pub type Cursor {
  pub readonly song: read Song,
  at: Size,
  passes: List<Count>,  // for each repeat, the pass that it's on, or 1 if the cursor is outside it
}
  claim @at <= @song.items.size and @passes.size == @song.repeats.size
  claim every id, repeat in @song.repeats {
    if repeat.holds(@at) { @passes[id] <= repeat.times } else { @passes[id] == 1 }
  }

pub fn Cursor.new(song: Song) -> Cursor {
  claim result.song == song and result.place().is_start(song)

  Cursor { song, at: 0, passes: List.filled(song.repeats.size, 1) }
}

// Where it stands, which may be in an ending that it's about to skip.
pub fn Cursor.place(self) -> Place {
  claim result.at == @at and result.is_in(@song)
  claim every id in 0..@passes.size { result.pass(id) == @passes[id] }

  if @at == @song.items.size { return Place { at: @at, passes: [] } }
  Place {
    at: @at,
    passes: @song.around[@at].map(repeat => Pass { repeat, number: @passes[repeat] }),
  }
}

// Returns none at the end of the song.
pub fn Cursor.next(edit self) -> Place? {
  claim @song == old @song

  // It passes over no place that's due, and afterwards just that one more is behind it.
  claim if result is some(found) {
    found.is_due(@song)
      and found.is_level_with((old self).place(), @song)
      and @place().is_just_after(found, @song)
  }

  claim if result is none { (old self).place().is_end(@song) and @place().is_end(@song) }

  while @at < @song.items.size {
    invariant @song == old @song and @place().is_level_with((old self).place(), @song)

    if @skip_ending() { continue }
    here = @place()
    @move_to(@at + 1, 0)
    proof steps_past_one(@song, here, @place())
    return here
  }

  none
}

// The same, but it goes straight through everything that isn't a bar.
pub fn Cursor.next_bar(edit self) -> Place? {
  claim @song == old @song
  claim if result is some(found) {
    found.is_due_bar(@song) and @place().is_just_after(found, @song)
  }

  claim every place: Place {
    if place.is_due_bar(@song) {
      place.is_before((old self).place(), @song)
        == if result is some(found) { place.is_before(found, @song) } else { true }
    }
  }

  while @next() is some(place) {
    invariant @song == old @song and every bar: Place {
      if bar.is_due_bar(@song) {
        bar.is_before(@place(), @song) == bar.is_before((old self).place(), @song)
      }
    }

    if @song.items[place.at] is :bar(_) { return place }
  }

  none
}

pub fn Cursor.jump_to(edit self, place: Place) {
  proved require place.is_in(@song)
  claim @song == old @song and @place() == place

  for pass in @place().passes { @passes[pass.repeat] = 1 }
  for pass in place.passes { @passes[pass.repeat] = pass.number }
  @at = place.at
}

// If the cursor has come to an ending for another pass, moves past it and returns true.
fn Cursor.skip_ending(edit self) -> Bool {
  claim @song == old @song
  claim if result { @place().is_level_with((old self).place(), @song) }
  claim if not result { identical(self, old self) and @place().is_due(@song) }

  song = @song
  for depth, id in song.around[@at] {
    invariant every inner in song.around[@at][..depth] {
      song.repeats[inner].plays(@at, @passes[inner])
    }

    if song.repeats[id].ending_at(@at) is some(ending) and not ending.is_for(@passes[id]) {
      spec here = @place()
      @move_to(ending.end, id)
      proof skips_nothing_due(song, here, @place(), id, ending)
      return true
    }
  }

  false
}

// Moves on to `next`, unless a repeat ends there with passes to go. Those inside the repeat
// `innermost` are left whatever their pass.
fn Cursor.move_to(edit self, next: Size, innermost: Size) {
  proved require @at < next <= @song.items.size
  proved require every id, repeat in @song.repeats {
    if repeat.holds(@at) {
      if id < innermost { repeat.end <= next } else { next <= repeat.end }
    }
  }

  claim @song == old @song and is_move(@song, (old self).place(), @place(), next, innermost)

  song = @song
  spec from = @place()
  around = song.around[@at]
  for depth, id in around {
    invariant @song == song and @at == from.at and @passes.size == song.repeats.size
    invariant every other in 0..@passes.size {
      @passes[other] == if around[..depth].has(other) { 1 } else { from.pass(other) }
    }

    invariant every left in around[..depth] {
      song.repeats[left].end <= next and (left < innermost or not has_more(song, from, next, left))
    }

    repeat = song.repeats[id]
    if repeat.end > next { break }
    if id >= innermost and @passes[id] < repeat.times {
      @passes[id] += 1
      @at = repeat.start
      prove goes_round(song, from, @place(), next, innermost, id)
      return
    }

    @passes[id] = 1
  }

  @at = next
  prove goes_on(song, from, @place(), next, innermost)
}

spec fn is_move(song: Song, from: Place, to: Place, next: Int, innermost: Int) -> Bool {
  goes_on(song, from, to, next, innermost)
    or any id in 0..song.repeats.size { goes_round(song, from, to, next, innermost, id) }
}

spec fn has_more(song: Song, from: Place, next: Int, id: Int) -> Bool {
  song.repeats.get(id) is some(repeat)
    and repeat.holds(from.at)
    and repeat.end == next
    and from.pass(id) < repeat.times
}

spec fn goes_on(song: Song, from: Place, to: Place, next: Int, innermost: Int) -> Bool {
  to.at == next and every id, repeat in song.repeats {
    (id < innermost or not has_more(song, from, next, id))
      and to.pass(id) == if repeat.holds(next) { from.pass(id) } else { 1 }
  }
}

spec fn goes_round(
  song: Song,
  from: Place,
  to: Place,
  next: Int,
  innermost: Int,
  again: Int,
) -> Bool {
  innermost <= again
    and has_more(song, from, next, again)
    and to.at == song.repeats[again].start
    and to.pass(again) == from.pass(again) + 1
    and (every id in 0..again {
      to.pass(id) == 1 and (id < innermost or not has_more(song, from, next, id))
    })
    and every id in again + 1..song.repeats.size { to.pass(id) == from.pass(id) }
}

proof fn steps_past_one(song: Song, from: Place, to: Place) {
  require from.is_in(song), to.is_in(song), is_move(song, from, to, from.at + 1, 0)
  claim to.is_just_after(from, song)

  prove every other: Place {
    if other.is_due(song) {
      other.is_before(to, song) == (other.is_before(from, song) or other == from)
    }
  } by {
    places.passes_are_in_range(song, from)
    places.passes_are_in_range(song, other)
    places.are_ordered(song, other, from)
  }
}

proof fn skips_nothing_due(song: Song, from: Place, to: Place, id: Size, ending: Ending) {
  require from.is_in(song), to.is_in(song), is_move(song, from, to, ending.end, id)
  require id < song.repeats.size and song.repeats[id].endings.has(ending)
  require ending.holds(from.at), not ending.lists(from.pass(id))
  claim to.is_level_with(from, song)

  prove every other: Place {
    if other.is_due(song) { other.is_before(to, song) == other.is_before(from, song) }
  } by {
    places.passes_are_in_range(song, from)
    places.passes_are_in_range(song, other)
  }
}
