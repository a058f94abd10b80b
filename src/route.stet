// Decides which jumps are taken, or finds that they never end. Only the directions matter for that,
// so this knows nothing of bars, and a long song takes no longer than a short one.

// A direction, in a list of them in the order that they'd be met if none were taken. Taking it
// leads on to the fork `resume`, or to the end of the song if there's no such fork.
pub data Fork { when: When, resume: Size }

pub type When =
  | once
  | always
  | after(List<Size>)  // when the latest jump back was from one of these forks

pub fn Fork.awaits(self, jump: Size) -> Bool { @when is :after(jumps) and jumps.has(jump) }

pub type Route =
  | ends(List<Size>)   // the forks that are taken, in order
  | loops(List<Size>)  // the forks that are taken over and over

data State { at: Size, is_spent: List<Bool>, latest_back: Size? }

// The spec functions describe a drummer who just follows the directions, and never looks for a
// loop.
spec fn is_taken(forks: [Fork], state: State) -> Bool {
  state.at < forks.size and match forks[state.at].when {
    :once => state.is_spent.get(state.at) == false
    :always => true
    :after(returns) => state.latest_back is some(latest) and returns.has(latest)
  }
}

spec fn stepped(forks: [Fork], state: State) -> State {
  if state.at >= forks.size { return state }
  if not is_taken(forks, state) { return State { ..state, at: state.at + 1 } }
  fork = forks[state.at]
  var is_spent = state.is_spent
  if fork.when is :once { is_spent[state.at] = true }
  State {
    at: fork.resume,
    is_spent,
    latest_back: if fork.resume <= state.at { state.at } else { state.latest_back },
  }
}

spec fn state_after(forks: [Fork], steps: Int) -> State {
  if steps <= 0 {
    return State { at: 0, is_spent: List.filled(forks.size, false), latest_back: none }
  }

  stepped(forks, state_after(forks, steps - 1))
}

spec fn jumps_in(forks: [Fork], steps: Int) -> [Size] {
  if steps <= 0 { return [] }
  state = state_after(forks, steps - 1)
  if is_taken(forks, state) {
    jumps_in(forks, steps - 1) + [state.at]
  } else {
    jumps_in(forks, steps - 1)
  }
}

spec fn has_ended(forks: [Fork], steps: Int) -> Bool { state_after(forks, steps).at >= forks.size }

// A number of steps of any size, where an Int would stop at 64 bits.
spec data Steps { count: Int }

spec fn ends_with(forks: [Fork], steps: Steps, jumps: [Size]) -> Bool {
  has_ended(forks, steps.count) and jumps == jumps_in(forks, steps.count)
}

// Between these two steps the drummer takes just `jumps`, and ends up as before.
spec fn is_cycle(forks: [Fork], first: Steps, again: Steps, jumps: [Size]) -> Bool {
  0 <= first.count < again.count
    and state_after(forks, first.count) == state_after(forks, again.count)
    and jumps_in(forks, again.count) == jumps_in(forks, first.count) + jumps
}

// No fork is behind the place where the one before it resumes.
pub spec fn are_chained(forks: [Fork], jumps: [Size]) -> Bool {
  (every id in jumps { id < forks.size })
    and every next in 1..jumps.size { forks[jumps[next - 1]].resume <= jumps[next] }
}

// A jump that the fork `id` waits for is among the first `count` jumps, and it's not taken since.
spec fn is_owed(forks: [Fork], id: Int, jumps: [Size], count: Int) -> Bool {
  forks.get(id) is some(fork) and any back in 0..min(count, jumps.size) {
    fork.awaits(jumps[back]) and every later in back + 1..count { jumps.get(later) != id }
  }
}

// No fork is passed by while it's owed, from one jump to the next, or from the last up to `end`.
spec fn miss_none(forks: [Fork], jumps: [Size], end: Int) -> Bool {
  every at, jump in jumps {
    forks.get(jump) is some(fork) and every id in fork.resume..(jumps.get(at + 1) else end) {
      not is_owed(forks, id, jumps, at + 1)
    }
  }
}

pub fn find(forks: [Fork]) -> Route {
  claim terminates
  claim if result is :ends(jumps) {
    any steps: Steps { ends_with(forks, steps, jumps) }
  }

  claim if result is :ends(jumps) {
    are_chained(forks, jumps) and miss_none(forks, jumps, forks.size)
  }

  claim if result is :loops(_) {
    every steps: Steps { not has_ended(forks, steps.count) }
  }

  claim if result is :loops(jumps) {
    any first: Steps {
      any again: Steps { is_cycle(forks, first, again, jumps) }
    }
  }

  var state = State { at: 0, is_spent: List.filled(forks.size, false), latest_back: none }
  var taken = List<Size>()

  // For each jump back since a fork was last spent, how many jumps had then been taken.
  var seen: List<Size?> = List.filled(forks.size, none)
  spec var steps = 0
  spec var seen_steps: List<Int> = List.filled(forks.size, 0)
  while state.at < forks.size {
    invariant steps >= 0 and state == state_after(forks, steps) and taken == jumps_in(forks, steps)
    invariant if taken.last() is some(latest) { forks[latest].resume <= state.at }
    invariant every id in 0..forks.size {
      if seen[id] is some(count) {
        0 <= seen_steps[id] <= steps
          and count <= taken.size
          and taken[..count] == jumps_in(forks, seen_steps[id])
          and state_after(forks, seen_steps[id])
            == State { at: forks[id].resume, is_spent: state.is_spent, latest_back: id }
      }
    }

    decreases (
      state.is_spent.count(spent => not spent),
      seen.count(count => count is none),
      forks.size - state.at,
    )

    at = state.at
    fork = forks[at]
    spec steps += 1
    if not state.takes(fork) {
      state.at += 1
      continue
    }

    taken.push(at)
    state.at = fork.resume
    if fork.when is :once {
      state.is_spent[at] = true
      seen = List.filled(forks.size, none)
    }

    if fork.resume > at { continue }
    state.latest_back = at
    if seen[at] is some(count) {
      prove is_cycle(forks, Steps { count: seen_steps[at] }, Steps { count: steps }, taken[count..])
      prove every later: Steps { not has_ended(forks, later.count) } by {
        never_ends(forks, seen_steps[at], steps, later.count)
      }

      return :loops(taken[count..])
    }

    seen[at] = taken.size
    spec seen_steps[at] = steps
  }

  :ends(taken)
}

fn State.takes(self, fork: Fork) -> Bool {
  match fork.when {
    :once => not @is_spent[@at]
    :always => true
    :after(returns) => @latest_back is some(latest) and returns.has(latest)
  }
}

proof fn never_ends(forks: [Fork], first: Int, again: Int, steps: Int) {
  require 0 <= first < again, state_after(forks, first) == state_after(forks, again)
  require not has_ended(forks, again)
  claim not has_ended(forks, steps)
  decreases max(steps, 0)

  if steps <= again {
    stays_ended(forks, steps, again)
  } else {
    goes_the_same_way(forks, first, again, steps - again)
    never_ends(forks, first, again, steps - again + first)
  }
}

proof fn stays_ended(forks: [Fork], steps: Int, later: Int) {
  require steps <= later
  claim if has_ended(forks, steps) { has_ended(forks, later) }
  decreases later - steps

  if steps < later { stays_ended(forks, steps, later - 1) }
}

proof fn goes_the_same_way(forks: [Fork], first: Int, again: Int, more: Int) {
  require 0 <= first <= again, more >= 0, state_after(forks, first) == state_after(forks, again)
  claim state_after(forks, first + more) == state_after(forks, again + more)

  if more > 0 { goes_the_same_way(forks, first, again, more - 1) }
}
