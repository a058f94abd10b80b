// Alternate endings, and the rules for a set of them.
import ./marks { Passes, Written }
import ./timing { Count }

// The items from `start` up to `end` are played only on `passes`.
pub data Ending {
  start: Size,
  end: Size,
  passes: List<Passes>,
  written: Written,
  goes_back: Bool = false,  // it's closed by :|
} where not passes.is_empty()

pub fn Ending.holds(self, at: Size) -> Bool { @start <= at < @end }

pub spec fn Ending.lists(self, pass: Int) -> Bool {
  any range in @passes { range.first <= pass <= range.last }
}

pub fn Ending.is_for(self, pass: Count) -> Bool {
  @passes.any(range => range.first <= pass <= range.last)
}

pub fn Ending.last_pass_up_to(self, limit: Count) -> Count? {
  @passes.filter(range => range.first <= limit).map(range => min(range.last, limit)).max()
}

pub fn Ending.shares_pass(self, others: [Passes]) -> Bool {
  @passes.any(own => others.any(other => own.first <= other.last and other.first <= own.last))
}

pub fn Ending.leads_on_to(self, others: [Passes]) -> Bool {
  @passes.any(own => others.any(other => own.last == other.first - 1))
}

// True if the last of these endings could do without a :| since no pass comes after its own.
// `count` is any number of passes that's been written so far.
pub fn may_run_on(endings: [Ending], count: Count?) -> Bool {
  if endings.size < 2 { return false }
  [only] = endings[endings.size - 1].passes else return false
  if count is some(times) and times > only.first { return false }
  endings.all(ending => ending.passes.all(range => range.last <= only.first))
}

spec fn has_ending(endings: [Ending], pass: Int) -> Bool {
  any ending in endings { ending.lists(pass) }
}

// No ending is left out by too few passes, and only the last pass can be without one.
pub spec fn fit_passes(endings: [Ending], times: Int) -> Bool {
  are_within(endings, times) and every pass in 1..times { has_ending(endings, pass) }
}

pub spec fn are_within(endings: [Ending], times: Int) -> Bool {
  every ending in endings {
    every range in ending.passes { range.last <= times }
  }
}

// Returns how many passes a repeat with these endings has. `count` is the number that's written.
pub fn count_passes(endings: [Ending], count: Count?) -> Count {
  require not endings.is_empty()
  claim if succeeds { fit_passes(endings, result) }
  claim if succeeds and count is some(written) { result == written }

  // With no count, the last pass is without an ending just if the last ending goes back.
  claim if succeeds and count is none {
    has_ending(endings, result) == not endings[endings.size - 1].goes_back
  }

  highest = highest_pass(endings)
  final = endings[endings.size - 1]
  if not final.goes_back and final.passes != [Passes { first: highest, last: highest }] {
    fail needs_close(final)
  }

  if count == highest or (count is none and not final.goes_back) { return highest }

  // Every ending goes back, so there's one more pass, which has no ending.
  with_extra =
    highest.checked_add(1) else fail final.written.problem("has too many passes to count")
  if count is some(written) and (written != with_extra or not final.goes_back) {
    fail final.written.problem(
      "completes endings for {highest} passes, but the repeat's count is {written}"
    )
  }

  with_extra
}

pub fn needs_close(ending: Ending) -> marks.Problem {
  ending.written.problem("needs a :| at its end")
}

// Fails unless each pass up to the highest has exactly one ending.
fn highest_pass(endings: [Ending]) -> Count {
  claim if succeeds { fit_passes(endings, result) and has_ending(endings, result) }

  ranges = sorted_ranges(endings)
  var covered = 0
  for at, (range, written) in ranges {
    invariant every pass in 1..covered + 1 { has_ending(endings, pass) }

    // No range so far goes beyond `covered`, so it ends up as the highest pass.
    invariant every done in 0..at { ranges[done].0.last <= covered }

    if range.first <= covered {
      fail written.problem("is a second ending for pass {range.first}")
    }

    if range.first > covered + 1 {
      fail written.problem("leaves pass {covered + 1} without an ending")
    }

    covered = range.last
  }

  covered
}

fn sorted_ranges(endings: [Ending]) -> List<(Passes, Written)> {
  claim every pair in result {
    any ending in endings { ending.passes.has(pair.0) }
  }

  claim every ending in endings {
    every range in ending.passes { result.has((range, ending.written)) }
  }

  ranges = endings.flat_map(ending => ending.passes.map(range => (range, ending.written)))
  ranges.sorted_by(((range, _)) => range.first)
}
