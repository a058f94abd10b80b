// Finds a direction that's lost, because the song comes to it only on passes where it can't act.
// It doesn't play the song, so a repeat's count costs nothing.
import ./legs { Jump }
import ./places { Place }
import ./song { Song }

// The song comes to `place` on the leg after that many jumps, or leaves that leg from it.
pub spec fn is_reached_on(place: Place, leg: Int, jumps: [Jump], song: Song) -> Bool {
  0 <= leg <= jumps.size
    and place.is_due(song)
    and (leg == 0 or not place.is_before(jumps[leg - 1].to, song))
    and (leg == jumps.size or not jumps[leg].from.is_before(place, song))
}

pub spec fn is_reached(place: Place, jumps: [Jump], song: Song) -> Bool {
  any leg in 0..jumps.size + 1 { is_reached_on(place, leg, jumps, song) }
}

// If the song comes to the item of `last` at all, it comes to it on that pass.
pub spec fn is_not_lost(last: Place, jumps: [Jump], song: Song) -> Bool {
  every place: Place {
    if place.at == last.at and is_reached(place, jumps, song) { is_reached(last, jumps, song) }
  }
}

pub spec fn are_in(jumps: [Jump], song: Song) -> Bool {
  every jump in jumps { jump.from.is_last_time(song) and jump.to.is_in(song) }
}

// Returns the first lost direction on the page. `missed` are those whose last pass the song doesn't
// come to.
pub fn first_lost(missed: [Jump], taken: [Jump], song: Song) -> Jump? {
  proved require are_in(missed, song) and are_in(taken, song)
  claim if result is none {
    every direction in missed { is_not_lost(direction.from, taken, song) }
  }

  for direction in missed.sorted_by(one => one.from.at) {
    if is_cut_off(direction.from, taken, song) { return direction }
  }

  none
}

// True if the song comes to the item of `last`, and next jumps from the same outermost repeat.
// Any other jump is too late to skip the last pass.
fn is_cut_off(last: Place, jumps: [Jump], song: Song) -> Bool {
  proved require last.is_last_time(song) and are_in(jumps, song)
  claim result or is_not_lost(last, jumps, song)

  prove every leg in 0..jumps.size + 1 {
    every place: Place {
      if skips_last(place, last, leg, jumps, song) { leaves_early(place, last, leg, jumps, song) }
    }
  } by {
    must_leave_early(place, last, leg, jumps, song)
  }

  outermost = last.passes.last()?.repeat else return false
  for leg, jump in jumps {
    invariant every done in 0..leg {
      every place: Place { not skips_last(place, last, done, jumps, song) }
    }

    if jump.from.passes.last()?.repeat != outermost { continue }
    start: List<Int> = if leg == 0 { [] } else { jumps[leg - 1].to.order_key(song) }
    if places.next_time(song, last.at, start) is some(next)
        and next.order_key(song) <= jump.from.order_key(song) {
      return true
    }
  }

  false
}

// The leg has `place`, but not the last time that its item comes round.
spec fn skips_last(place: Place, last: Place, leg: Int, jumps: [Jump], song: Song) -> Bool {
  place.at == last.at
    and is_reached_on(place, leg, jumps, song)
    and not is_reached_on(last, leg, jumps, song)
}

spec fn key(place: Place, song: Song) -> [Int] { places.key_of(song, place.at, place.passes) }

spec fn leaves_early(place: Place, last: Place, leg: Int, jumps: [Jump], song: Song) -> Bool {
  jumps.get(leg) is some(jump)
    and last.passes.size > 0
    and jump.from.passes.last()?.repeat == last.passes.last()?.repeat
    and not (key(jump.from, song) < key(place, song))
    and (leg == 0 or not (key(place, song) < key(jumps[leg - 1].to, song)))
}

proof fn must_leave_early(place: Place, last: Place, leg: Int, jumps: [Jump], song: Song) {
  require last.is_last_time(song), are_in(jumps, song), skips_last(place, last, leg, jumps, song)
  claim leaves_early(place, last, leg, jumps, song)

  places.keys_are_in_order(song, last, place)
  if leg > 0 {
    places.keys_are_in_order(song, place, jumps[leg - 1].to)
    places.keys_are_in_order(song, last, jumps[leg - 1].to)
  }

  places.keys_are_in_order(song, jumps[leg].from, place)
  places.keys_are_in_order(song, jumps[leg].from, last)
}
