// Refuses a sheet with a skipped direction. A direction acts only on its last pass, so it's skipped
// if the song reaches it on other passes, but never on that one. One that's never reached at all
// isn't skipped. This doesn't play the song, so a repeat's count costs nothing.
import ./legs { Jump }
import ./links { Link, are_in_order, are_links }
import ./marks { Mark }
import ./places { Place }
import ./route { Fork }
import ./song { Song }

// The song reaches each place on a leg, and then the mark that ends it.
spec fn is_reached_on(place: Place, leg: Int, jumps: [Jump], song: Song) -> Bool {
  0 <= leg <= jumps.size
    and place.is_due(song)
    and (leg == 0 or not place.is_before(jumps[leg - 1].to, song))
    and (leg == jumps.size or not jumps[leg].from.is_before(place, song))
}

spec fn is_reached(place: Place, jumps: [Jump], song: Song) -> Bool {
  any leg in 0..jumps.size + 1 { is_reached_on(place, leg, jumps, song) }
}

// `last` is the place of a direction on its last pass.
spec fn is_skipped(last: Place, jumps: [Jump], song: Song) -> Bool {
  not is_reached(last, jumps, song)
    and any place: Place { place.at == last.at and is_reached(place, jumps, song) }
}

pub spec fn none_is_skipped(jumps: [Jump], song: Song) -> Bool {
  every place: Place {
    if is_reached(place, jumps, song)
        and song.items[place.at] is :mark(Mark { meaning: :direction(_), .. }) {
      any last: Place {
        last.at == place.at and last.is_last_time(song) and is_reached(last, jumps, song)
      }
    }
  }
}

// Blames the first skipped direction on the page. Each link has a fork, and `jumps` are those of
// the forks that are `taken`.
pub fn check(links: [Link], forks: [Fork], taken: [Size], jumps: [Jump], song: Song) {
  proved require is_route(links, forks, taken, jumps, song)
  claim if succeeds { none_is_skipped(jumps, song) }

  suspects = unreached_on_last_pass(links, forks, taken, jumps, song)
  for direction in suspects.sorted_by(one => one.from.at) {
    if is_reached_before_a_jump(direction.from, jumps, song) {
      fail direction.written.problem(
        "can't act, since a jump skips it on its last pass. Write the repeat out"
      )
    }
  }

  proof links_cover_the_sheet(links, jumps, song)
}

proof fn links_cover_the_sheet(links: [Link], jumps: [Jump], song: Song) {
  require are_links(links, song),
    every link in links { not is_skipped(link.jump.from, jumps, song) }
  claim none_is_skipped(jumps, song)
}

pub spec fn is_route(
  links: [Link],
  forks: [Fork],
  taken: [Size],
  jumps: [Jump],
  song: Song,
) -> Bool {
  are_links(links, song)
    and are_in_order(links)
    and forks.size == links.size
    and (every id, fork in forks {
      every other, link in links {
        link.jump.from.is_before(links[id].jump.to, song) == (other < fork.resume)
      }
    })
    and route.are_chained(forks, taken)
    and jumps.size == taken.size
    and every at, id in taken { jumps[at] == links[id].jump }
}

spec fn are_in(jumps: [Jump], song: Song) -> Bool {
  every jump in jumps { jump.from.is_last_time(song) and jump.to.is_in(song) }
}

// Each of these directions is either skipped or never reached.
fn unreached_on_last_pass(
  links: [Link],
  forks: [Fork],
  taken: [Size],
  jumps: [Jump],
  song: Song,
) -> List<Jump> {
  proved require is_route(links, forks, taken, jumps, song)
  claim are_in(result, song)
  claim every link in links {
    result.has(link.jump) or is_reached(link.jump.from, jumps, song)
  }

  reached = forks_reached(forks, taken)
  var unreached = List<Jump>()
  for id, link in links {
    invariant every done in 0..id { reached[done] or unreached.has(links[done].jump) }

    if not reached[id] { unreached.push(link.jump) }
  }

  prove every id, link in links {
    if reached[id] { is_reached(link.jump.from, jumps, song) }
  } by {
    is_reached_with_its_fork(id, links, forks, taken, jumps, song)
  }

  unreached
}

// For each fork, whether the song reaches it.
fn forks_reached(forks: [Fork], taken: [Size]) -> List<Bool> {
  proved require route.are_chained(forks, taken)
  claim result.size == forks.size and every id in 0..forks.size {
    if result[id] {
      any leg in 0..taken.size + 1 { is_fork_reached_on(id, leg, forks, taken) }
    }
  }

  var reached = List.filled(forks.size, false)
  for leg in 0..taken.size + 1 {
    first = if leg == 0 { 0 } else { forks[taken[leg - 1]].resume }
    end = if leg == taken.size { forks.size } else { taken[leg] + 1 }
    for id in first..end { reached[id] = true }
  }

  reached
}

spec fn is_fork_reached_on(id: Int, leg: Int, forks: [Fork], taken: [Size]) -> Bool {
  (leg == 0
      or (taken.get(leg - 1) is some(jump) and forks.get(jump) is some(fork) and fork.resume <= id))
    and id <= (taken.get(leg) else id)
}

proof fn is_reached_with_its_fork(
  id: Size,
  links: [Link],
  forks: [Fork],
  taken: [Size],
  jumps: [Jump],
  song: Song,
) {
  require is_route(links, forks, taken, jumps, song), id < links.size
  require any leg in 0..taken.size + 1 { is_fork_reached_on(id, leg, forks, taken) }
  claim is_reached(links[id].jump.from, jumps, song)

  prove every leg in 0..taken.size + 1 {
    if is_fork_reached_on(id, leg, forks, taken) {
      is_reached_on(links[id].jump.from, leg, jumps, song)
    }
  } by {
    if leg < taken.size {
      places.keys_are_in_order(song, jumps[leg].from, links[id].jump.from)
    }
  }
}

// True if the song reaches the item of `last` on any pass, and next jumps from the same outermost
// repeat. Any other jump is too late to skip the last pass.
fn is_reached_before_a_jump(last: Place, jumps: [Jump], song: Song) -> Bool {
  proved require last.is_last_time(song) and are_in(jumps, song)
  claim if is_skipped(last, jumps, song) { result }

  prove every leg in 0..jumps.size + 1 {
    every place: Place {
      if skips_last(place, last, leg, jumps, song) { leaves_early(place, last, leg, jumps, song) }
    }
  } by {
    must_leave_early(place, last, leg, jumps, song)
  }

  outermost = last.passes.last()?.repeat else return false
  for leg, jump in jumps {
    invariant every done in 0..leg {
      every place: Place { not skips_last(place, last, done, jumps, song) }
    }

    if jump.from.passes.last()?.repeat != outermost { continue }
    start: List<Int> = if leg == 0 { [] } else { jumps[leg - 1].to.order_key(song) }
    if places.next_time(song, last.at, start) is some(next)
        and next.order_key(song) <= jump.from.order_key(song) {
      return true
    }
  }

  false
}

// The song reaches `place` on this leg, but not the last time that its item comes round.
spec fn skips_last(place: Place, last: Place, leg: Int, jumps: [Jump], song: Song) -> Bool {
  place.at == last.at
    and is_reached_on(place, leg, jumps, song)
    and not is_reached_on(last, leg, jumps, song)
}

spec fn key(place: Place, song: Song) -> [Int] { places.key_of(song, place.at, place.passes) }

spec fn leaves_early(place: Place, last: Place, leg: Int, jumps: [Jump], song: Song) -> Bool {
  jumps.get(leg) is some(jump)
    and last.passes.size > 0
    and jump.from.passes.last()?.repeat == last.passes.last()?.repeat
    and not (key(jump.from, song) < key(place, song))
    and (leg == 0 or not (key(place, song) < key(jumps[leg - 1].to, song)))
}

proof fn must_leave_early(place: Place, last: Place, leg: Int, jumps: [Jump], song: Song) {
  require last.is_last_time(song), are_in(jumps, song), skips_last(place, last, leg, jumps, song)
  claim leaves_early(place, last, leg, jumps, song)

  places.keys_are_in_order(song, last, place)
  if leg > 0 {
    places.keys_are_in_order(song, place, jumps[leg - 1].to)
    places.keys_are_in_order(song, last, jumps[leg - 1].to)
  }

  places.keys_are_in_order(song, jumps[leg].from, place)
  places.keys_are_in_order(song, jumps[leg].from, last)
}
