// Says which bars a song asks for, and in what order. The player is proved to play just these.
import ./directions { Plan }
import ./legs
import ./marks { Written }
import ./passages
import ./places { Place }
import ./settings { Setting }
import ./sheet { Piece }

// A place on one of the song's legs. If there's a recall at that place,
// `recalled` is a place in its passage.
pub data Turn { leg: Size, place: Place, recalled: Place? = none }

// Where its bar is written on the sheet.
pub fn Turn.written_at(self, plan: Plan) -> Size {
  if @recalled is some(inner) { plan.passage_at(@place.at).start + inner.at } else { @place.at }
}

pub data Played {
  turn: Turn,
  pieces: List<Piece>,
  setting: Setting,
  jumps: List<Written>,  // those taken since the bar before
}

// Each leg has every bar of the written-out song, from where a jump lands up to the next jump. A
// recall there has every bar of its written-out passage.
pub spec fn Turn.is_asked_for(self, plan: Plan) -> Bool {
  @is_on_its_leg(plan)
    and if @recalled is some(inner) {
      plan.passages[@place.at] is some(passage) and inner.is_due_bar(passage.song)
    } else {
      plan.song.items[@place.at] is :bar(_)
    }
}

pub spec fn Turn.is_on_its_leg(self, plan: Plan) -> Bool {
  legs.is_on_leg(@place, @leg, plan.jumps, plan.song)
}

pub spec fn Turn.is_before(self, other: Turn, plan: Plan) -> Bool {
  if @leg != other.leg { return @leg < other.leg }
  if @place != other.place { return @place.is_before(other.place, plan.song) }
  plan.passages.get(@place.at) is some(some(passage))
    and @recalled is some(inner)
    and other.recalled is some(other_inner)
    and inner.is_before(other_inner, passage.song)
}

// The item of the sheet that it plays.
pub spec fn Turn.source(self, plan: Plan) -> Int {
  if @recalled is some(inner) and plan.passages.get(@place.at) is some(some(passage)) {
    passage.start + inner.at
  } else {
    @place.at
  }
}

// True if it comes no later than the last of `bars`.
pub spec fn Turn.is_reached_by(self, bars: [Played], plan: Plan) -> Bool {
  bars.last() is some(latest) and (self == latest.turn or @is_before(latest.turn, plan))
}

// No bar that's asked for comes between `earlier` and this one, and this one isn't played again.
pub spec fn Played.is_next_after(self, earlier: [Played], plan: Plan) -> Bool {
  @turn.is_asked_for(plan)
    and plan.song.items.get(@turn.source(plan)) is some(:bar(bar))
    and @pieces == bar.pieces
    and @setting.meter == plan.settings[@turn.source(plan)].meter
    and @setting.tempo == plan.settings[@turn.source(plan)].tempo
    and @setting.section == plan.settings[@turn.place.at].section
    and @jumps == marks_of_jumps(plan, earlier.last()?.turn.leg else 0, @turn.leg)
    and every turn: Turn {
      if turn.is_asked_for(plan) {
        turn.is_before(@turn, plan) == turn.is_reached_by(earlier, plan)
      }
    }
}

pub spec fn marks_of_jumps(plan: Plan, from_leg: Size, to_leg: Size) -> [Written] {
  if from_leg <= to_leg <= plan.jumps.size {
    plan.jumps[from_leg..to_leg].map(jump => jump.written)
  } else {
    []
  }
}

pub spec fn is_opening(bars: [Played], plan: Plan) -> Bool {
  every at, played in bars { played.is_next_after(bars[..at], plan) }
}

pub spec fn is_whole(bars: [Played], plan: Plan) -> Bool {
  is_opening(bars, plan) and every turn: Turn {
    if turn.is_asked_for(plan) { turn.is_reached_by(bars, plan) }
  }
}

// Each time that a recall is reached, it plays every bar of its section, and no other bar.
pub proof fn recall_plays_its_section(plan: Plan, bars: [Played], reached: Turn, at: Size) {
  require is_whole(bars, plan), reached.is_on_its_leg(plan)
  require plan.song.items.get(at) is some(:bar(_))
  claim if plan.song.items[reached.place.at] is :recall(recall) {
    passages.is_in_section(plan.song.items, recall.section, at) == any played in bars {
      played.turn.leg == reached.leg
        and played.turn.place == reached.place
        and played.turn.source(plan) == at
    }
  }

  if plan.passages[reached.place.at] is some(passage)
      and 0 <= at - passage.start < passage.song.items.size {
    turn = Turn { ..reached, recalled: places.some_time(passage.song, at - passage.start) }
    is_played(plan, bars, turn)
  }
}

proof fn is_played(plan: Plan, bars: [Played], turn: Turn) {
  require is_opening(bars, plan), turn.is_asked_for(plan), turn.is_reached_by(bars, plan)
  claim any played in bars { played.turn == turn }

  last = bars.size - 1
  if bars[last].turn != turn { is_played(plan, bars[..last], turn) }
}

// These rules leave no choice, so every run through a song has the same bars.
pub proof fn openings_agree(plan: Plan, shorter: [Played], longer: [Played]) {
  require is_opening(shorter, plan), is_opening(longer, plan), shorter.size <= longer.size
  claim shorter == longer[..shorter.size]

  at = shorter.size - 1
  if at >= 0 {
    openings_agree(plan, shorter[..at], longer)
    next_is_unique(plan, shorter[..at], shorter[at], longer[at])
  }
}

proof fn next_is_unique(plan: Plan, earlier: [Played], a: Played, b: Played) {
  require a.is_next_after(earlier, plan), b.is_next_after(earlier, plan)
  claim a == b

  places.are_ordered(plan.song, a.turn.place, b.turn.place)
  if a.turn.place == b.turn.place
      and plan.passages[a.turn.place.at] is some(passage)
      and (a.turn.recalled, b.turn.recalled) is (some(a_inner), some(b_inner)) {
    places.are_ordered(passage.song, a_inner, b_inner)
  }
}
