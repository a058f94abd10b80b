// Decides which jumps are taken, or finds that they never end. Only the directions matter for that,
// so this knows nothing of bars, and a long song takes no longer than a short one.

// A direction, in a list of them in the order that they'd be met if none were taken. Taking it
// leads on to the fork `resume`, or to the end of the song if there's no such fork.
pub data Fork { when: When, resume: Size }

pub type When =
  | once
  | always
  | after(List<Size>)  // the next time that it's reached, after one of these forks is taken

pub fn Fork.awaits(self, jump: Size) -> Bool { @when is :after(jumps) and jumps.has(jump) }

pub type Route =
  | ends(List<Size>)   // the forks that are taken, in order
  | loops(List<Size>)  // the forks that are taken over and over

// `owed` lists the forks whose awaited jump has been taken, and which haven't been reached since.
data State { at: Size, is_spent: List<Bool>, owed: List<Size> }

// A jump back, and what it leaves owed.
data Lap { jump: Size, owed: List<Size> }

// The spec functions describe a drummer who just follows the directions, and never looks for a
// loop.
spec fn is_taken(forks: [Fork], state: State) -> Bool {
  state.at < forks.size and match forks[state.at].when {
    :once => state.is_spent.get(state.at) == false
    :always => true
    :after(_) => state.owed.has(state.at)
  }
}

spec fn stepped(forks: [Fork], state: State) -> State {
  if state.at >= forks.size { return state }
  if not is_taken(forks, state) { return State { ..state, at: state.at + 1 } }
  fork = forks[state.at]
  var is_spent = state.is_spent
  if fork.when is :once { is_spent[state.at] = true }
  State { at: fork.resume, is_spent, owed: owed_after_jump(forks, state) }
}

spec fn owed_after_jump(forks: [Fork], state: State) -> [Size] {
  claim result.size <= forks.size and every id in result { id < forks.size }
  claim every id, fork in forks {
    result.has(id) == (fork.awaits(state.at) or (id != state.at and state.owed.has(id)))
  }

  last = forks.last() else return []
  id = forks.size - 1
  earlier = owed_after_jump(forks[..id], state)
  if last.awaits(state.at) or (id != state.at and state.owed.has(id)) {
    earlier + [id]
  } else {
    earlier
  }
}

spec fn state_after(forks: [Fork], steps: Int) -> State {
  if steps <= 0 {
    return State { at: 0, is_spent: List.filled(forks.size, false), owed: [] }
  }

  stepped(forks, state_after(forks, steps - 1))
}

spec fn jumps_in(forks: [Fork], steps: Int) -> [Size] {
  if steps <= 0 { return [] }
  state = state_after(forks, steps - 1)
  if is_taken(forks, state) {
    jumps_in(forks, steps - 1) + [state.at]
  } else {
    jumps_in(forks, steps - 1)
  }
}

spec fn has_ended(forks: [Fork], steps: Int) -> Bool { state_after(forks, steps).at >= forks.size }

// A number of steps of any size, where an Int would stop at 64 bits.
spec data Steps { count: Int }

spec fn ends_with(forks: [Fork], steps: Steps, jumps: [Size]) -> Bool {
  has_ended(forks, steps.count) and jumps == jumps_in(forks, steps.count)
}

// Between these two steps the drummer takes just `jumps`, and ends up as before.
spec fn is_cycle(forks: [Fork], first: Steps, again: Steps, jumps: [Size]) -> Bool {
  0 <= first.count < again.count
    and state_after(forks, first.count) == state_after(forks, again.count)
    and jumps_in(forks, again.count) == jumps_in(forks, first.count) + jumps
}

// No fork is behind the place where the one before it resumes.
pub spec fn are_chained(forks: [Fork], jumps: [Size]) -> Bool {
  (every id in jumps { id < forks.size })
    and every next in 1..jumps.size { forks[jumps[next - 1]].resume <= jumps[next] }
}

// A jump that the fork `id` waits for is among the first `count` jumps, and it's not taken since.
spec fn is_owed(forks: [Fork], id: Int, jumps: [Size], count: Int) -> Bool {
  forks.get(id) is some(fork) and any back in 0..min(count, jumps.size) {
    fork.awaits(jumps[back]) and every later in back + 1..count { jumps.get(later) != id }
  }
}

// No fork is passed by while it's owed, from one jump to the next, or from the last up to `end`.
spec fn pass_none_owed(forks: [Fork], jumps: [Size], end: Int) -> Bool {
  every at, jump in jumps {
    forks.get(jump) is some(fork) and every id in fork.resume..(jumps.get(at + 1) else end) {
      not is_owed(forks, id, jumps, at + 1)
    }
  }
}

pub fn find(forks: [Fork]) -> Route {
  claim terminates
  claim if result is :ends(jumps) {
    any steps: Steps { ends_with(forks, steps, jumps) }
  }

  claim if result is :ends(jumps) {
    are_chained(forks, jumps) and pass_none_owed(forks, jumps, forks.size)
  }

  claim if result is :loops(_) {
    every steps: Steps { not has_ended(forks, steps.count) }
  }

  claim if result is :loops(jumps) {
    any first: Steps {
      any again: Steps { is_cycle(forks, first, again, jumps) }
    }
  }

  var state = State { at: 0, is_spent: List.filled(forks.size, false), owed: [] }
  var taken = List<Size>()

  // For each jump back since a fork was last spent, how many jumps had then been taken.
  var seen = Map<Lap, Size>()
  spec var steps = 0
  while state.at < forks.size {
    invariant steps >= 0 and state == state_after(forks, steps) and taken == jumps_in(forks, steps)
    invariant if taken.last() is some(latest) { forks[latest].resume <= state.at }
    invariant pass_none_owed(forks, taken, state.at)
    invariant every id in 0..forks.size {
      if is_owed(forks, id, taken, taken.size) { state.owed.has(id) }
    }

    invariant every lap, count in seen {
      lap.fits(forks.size) and count <= taken.size and any then: Steps {
        0 <= then.count <= steps
          and taken[..count] == jumps_in(forks, then.count)
          and state_after(forks, then.count)
            == State { at: forks[lap.jump].resume, is_spent: state.is_spent, owed: lap.owed }
      }
    }

    invariant seen.size <= lap_limit(forks.size)
    decreases (
      state.is_spent.count(spent => not spent),
      lap_limit(forks.size) - seen.size,
      forks.size - state.at,
    )

    at = state.at
    fork = forks[at]
    spec steps += 1
    if not state.takes(fork) {
      state.at += 1
      continue
    }

    taken.push(at)
    state.owed = state.still_owed(forks)
    state.at = fork.resume
    if fork.when is :once {
      state.is_spent[at] = true
      seen = Map()
    }

    if fork.resume > at { continue }
    lap = Lap { jump: at, owed: copy state.owed }
    if seen.get(lap) is some(count) {
      prove any first: Steps {
        is_cycle(forks, first, Steps { count: steps }, taken[count..])
      }

      prove every first: Steps {
        every later: Steps {
          if is_cycle(forks, first, Steps { count: steps }, taken[count..]) {
            not has_ended(forks, later.count)
          }
        }
      } by {
        never_ends(forks, first.count, steps, later.count)
      }

      return :loops(taken[count..])
    }

    seen[lap] = taken.size
    proof laps_run_out(seen.keys(), forks.size)
  }

  :ends(taken)
}

// What's owed once the fork that it's at has been taken.
fn State.still_owed(self, forks: [Fork]) -> List<Size> {
  claim result == owed_after_jump(forks, self)

  var owed = List<Size>()
  for id, fork in forks {
    if fork.awaits(@at) or (id != @at and @owed.has(id)) { owed.push(id) }
  }

  owed
}

fn State.takes(self, fork: Fork) -> Bool {
  match fork.when {
    :once => not @is_spent[@at]
    :always => true
    :after(_) => @owed.has(@at)
  }
}

proof fn never_ends(forks: [Fork], first: Int, again: Int, steps: Int) {
  require 0 <= first < again, state_after(forks, first) == state_after(forks, again)
  require not has_ended(forks, again)
  claim not has_ended(forks, steps)
  decreases max(steps, 0)

  if steps <= again {
    stays_ended(forks, steps, again)
  } else {
    goes_the_same_way(forks, first, again, steps - again)
    never_ends(forks, first, again, steps - again + first)
  }
}

proof fn stays_ended(forks: [Fork], steps: Int, later: Int) {
  require steps <= later
  claim if has_ended(forks, steps) { has_ended(forks, later) }
  decreases later - steps

  if steps < later { stays_ended(forks, steps, later - 1) }
}

proof fn goes_the_same_way(forks: [Fork], first: Int, again: Int, more: Int) {
  require 0 <= first <= again, more >= 0, state_after(forks, first) == state_after(forks, again)
  claim state_after(forks, first + more) == state_after(forks, again + more)

  if more > 0 { goes_the_same_way(forks, first, again, more - 1) }
}

// The search ends because the laps run out: each spells a different number below a limit.
spec fn Lap.fits(self, fork_count: Int) -> Bool {
  @jump < fork_count and @owed.size <= fork_count and every id in @owed { id < fork_count }
}

spec fn lap_limit(fork_count: Int) -> Int { power(fork_count + 1, fork_count + 1) }

spec fn power(base: Int, exponent: Int) -> Int {
  claim if base >= 1 { result >= 1 }

  if exponent <= 0 { 1 } else { base * power(base, exponent - 1) }
}

spec fn spelled(ids: [Size], base: Int) -> Int {
  claim if base >= 1 { result >= ids.size }

  last = ids.last() else return 0
  spelled(ids[..ids.size - 1], base) * base + last + 1
}

proof fn laps_run_out(laps: [Lap], fork_count: Int) {
  require fork_count >= 0, laps.all_distinct(lap => lap), every lap in laps { lap.fits(fork_count) }
  claim laps.size <= lap_limit(fork_count)

  base = fork_count + 1
  prove every lap in laps { spelled(lap.owed + [lap.jump], base) < power(base, base) } by {
    spelling_is_short(lap.owed + [lap.jump], base, base)
  }

  prove every a in laps {
    every b in laps {
      if spelled(a.owed + [a.jump], base) == spelled(b.owed + [b.jump], base) { a == b }
    }
  } by {
    spelling_is_unique(a.owed + [a.jump], b.owed + [b.jump], base)
  }

  pigeonhole_in_range(laps, lap => spelled(lap.owed + [lap.jump], base), 0, lap_limit(fork_count))
}

proof fn spelling_is_short(ids: [Size], base: Int, size: Int) {
  require base >= 1, ids.size <= size, every id in ids { id + 1 < base }
  claim spelled(ids, base) < power(base, size)

  if ids.size > 0 { spelling_is_short(ids[..ids.size - 1], base, size - 1) }
}

proof fn spelling_is_unique(a: [Size], b: [Size], base: Int) {
  require base >= 1, every id in a { id + 1 < base }, every id in b { id + 1 < base }
  require spelled(a, base) == spelled(b, base)
  claim a == b

  if a.size > 0 and b.size > 0 { spelling_is_unique(a[..a.size - 1], b[..b.size - 1], base) }
}
