// Goes through a song in playing order. It keeps no history, so a long song costs no more memory
// than its sheet does.
import ./cursor { Cursor }
import ./directions { Plan }
import ./marks { Written }
import ./performance { Played, Turn }
import ./places { Place }
import ./settings { Setting }
import ./song { Song }

pub type Player {
  pub readonly plan: read Plan,
  cursor: Cursor,
  leg: Size,  // how many jumps have been taken
  detour: Detour?,
  pub readonly so_far: ProofOnly<List<Played>>,
}
  // The bars so far are the song's first, in order, with none lost or added.
  claim performance.is_opening(@so_far, @plan)
  claim keeps_to_leg(@cursor, @leg, @plan)
    and has_passed_just(@so_far, @cursor, @detour, @leg, @plan)
  claim is_under_way(@detour, @cursor, @leg, @plan)
  claim @leg == (@so_far.last()?.turn.leg else 0)
    or (@detour is none and @cursor.place().is_end(@plan.song))

// A recall that's being played, and a cursor in its passage.
data Detour { recall: Place, cursor: Cursor }

// The cursor hasn't passed the mark that ends the leg, and all that's before the leg is behind it.
spec fn keeps_to_leg(cursor: Cursor, leg: Size, plan: Plan) -> Bool {
  cursor.song == plan.song
    and leg <= plan.jumps.size
    and (leg == plan.jumps.size or not plan.jumps[leg].from.is_before(cursor.place(), plan.song))
    and (leg == 0 or every place: Place {
      if place.is_due(plan.song) and place.is_before(plan.jumps[leg - 1].to, plan.song) {
        place.is_before(cursor.place(), plan.song)
      }
    })
}

// Any detour is through the passage of the recall that `cursor` has just passed.
spec fn is_under_way(detour: Detour?, cursor: Cursor, leg: Size, plan: Plan) -> Bool {
  current = detour else return true
  Turn { leg, place: current.recall }.is_on_its_leg(plan)
    and cursor.place().is_just_after(current.recall, plan.song)
    and plan.passages[current.recall.at] is some(passage)
    and current.cursor.song == passage.song
}

spec fn is_still_ahead(turn: Turn, detour: Detour?, leg: Size) -> Bool {
  detour is some(current)
    and turn.leg == leg
    and turn.place == current.recall
    and turn.recalled is some(inner)
    and not inner.is_before(current.cursor.place(), current.cursor.song)
}

spec fn has_passed_just(
  bars: [Played],
  cursor: Cursor,
  detour: Detour?,
  leg: Size,
  plan: Plan,
) -> Bool {
  every turn: Turn {
    if turn.is_asked_for(plan) {
      (turn.is_before(Turn { leg, place: cursor.place() }, plan)
          and not is_still_ahead(turn, detour, leg))
        == turn.is_reached_by(bars, plan)
    }
  }
}

// If it's in an alternate ending, it's on a pass that the ending's mark lists.
spec fn is_on_own_pass(place: Place, song: Song) -> Bool {
  every id in 0..song.repeats.size {
    every ending in song.repeats[id].endings {
      if ending.start <= place.at < ending.end {
        any pass in place.passes {
          pass.repeat == id
            and any range in ending.passes { range.first <= pass.number <= range.last }
        }
      }
    }
  }
}

proof fn due_is_on_own_pass(place: Place, song: Song) {
  require place.is_due(song)
  claim is_on_own_pass(place, song)
}

pub fn Player.new(plan: Plan) -> Player {
  claim result.plan == plan and result.so_far == []

  Player { plan, cursor: Cursor(plan.song), leg: 0, detour: none, so_far: proof_only([]) }
}

// Returns none when the song is over.
pub fn Player.next_bar(edit self) -> Played? {
  claim @plan == old @plan
  claim if result is some(played) {
    @so_far == old @so_far + [played]
  } else {
    @so_far == old @so_far and performance.is_whole(@so_far, @plan)
  }

  // However the player got to a bar, it has the meter and the tempo that are written there.
  claim if result is some(played) {
    @plan.song.items[played.turn.source(@plan)] is :bar(bar)
      and bar.pieces == played.pieces
      and settings.is_as_written(played.setting, @plan.song.items[..played.turn.source(@plan)])
  }

  // No ending is played out of turn, whether it holds a bar or a recall, or is itself recalled.
  claim if result is some(played) { is_on_own_pass(played.turn.place, @plan.song) }
  claim if result is some(played) and played.turn.recalled is some(inner) {
    @plan.passages[played.turn.place.at] is some(passage) and is_on_own_pass(inner, passage.song)
  }

  plan = @plan
  song = plan.song
  var jumps = List<Written>()
  loop {
    invariant keeps_to_leg(@cursor, @leg, @plan) and is_under_way(@detour, @cursor, @leg, @plan)
    invariant has_passed_just(@so_far, @cursor, @detour, @leg, @plan)
    invariant @so_far == old @so_far and @plan == old @plan
    invariant old @leg <= @leg and jumps == performance.marks_of_jumps(@plan, old @leg, @leg)
    invariant old @leg == (@so_far.last()?.turn.leg else 0)
      or (@detour is none and @cursor.place().is_end(song))

    if edit @detour is some(detour) and detour.cursor.next_bar() is some(recalled) {
      proof due_is_on_own_pass(detour.recall, song)
      proof due_is_on_own_pass(recalled, detour.cursor.song)
      played = bar_for(Turn { leg: @leg, place: detour.recall, recalled }, plan, jumps)
      @so_far = proof_only(@so_far + [played])
      return played
    }

    @detour = none
    place = try @cursor.next()
    proof due_is_on_own_pass(place, song)
    prove not place.is_before(place, song)
    if plan.jumps.get(@leg) is some(jump) and jump.from == place {
      @leg += 1
      @cursor.jump_to(jump.to)
      jumps.push(jump.written)
    } else if song.items[place.at] is :recall(_) {
      @detour = Detour { recall: place, cursor: Cursor(plan.passage_at(place.at).song) }
    } else if song.items[place.at] is :bar(_) {
      prove if @leg < @plan.jumps.size { place.is_before(@plan.jumps[@leg].from, song) } by {
        places.are_ordered(song, place, @plan.jumps[@leg].from)
      }

      played = bar_for(Turn { leg: @leg, place }, plan, jumps)
      prove played.is_next_after(@so_far, @plan)
      @so_far = proof_only(@so_far + [played])
      return played
    }
  }
}

// A recalled bar keeps the meter and the tempo that it's written in, but is in the recall's
// section.
fn bar_for(take turn: Turn, plan: Plan, take jumps: List<Written>) -> Played {
  at = turn.written_at(plan)
  :bar(bar) = plan.song.items[at] else panic("only a bar gets a turn")
  setting = Setting { ..plan.settings[at], section: plan.settings[turn.place.at].section }
  Played { turn, pieces: bar.pieces, setting, jumps }
}
