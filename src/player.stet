// Goes through a song in playing order. It keeps no history, so a long song costs no more memory
// than its sheet does.
import ./cursor { Cursor }
import ./directions { Plan }
import ./marks { Written }
import ./performance { Played, Turn }
import ./places { Place }
import ./settings { Setting }

pub type Player {
  pub readonly plan: read Plan,
  cursor: Cursor,
  leg: Size,  // how many jumps have been taken
  detour: Detour?,
  pub readonly so_far: ProofOnly<List<Played>>,
}
  // The bars so far are the song's first, in order, with none lost or added.
  claim performance.is_opening(@so_far, @plan)
  claim is_on_leg(@cursor, @leg, @plan) and has_passed_just(@so_far, @cursor, @leg, @plan)
  claim @leg == (@so_far.last()?.turn.leg else 0) or @cursor.place().is_end(@plan.song)

// A recall that's being played, and a cursor in its passage.
data Detour { recall: Place, cursor: Cursor }

spec fn is_on_leg(cursor: Cursor, leg: Size, plan: Plan) -> Bool {
  cursor.song == plan.song
    and leg <= plan.jumps.size
    and (leg == plan.jumps.size or not plan.jumps[leg].from.is_before(cursor.place(), plan.song))
    and (leg == 0 or every place: Place {
      if place.is_due(plan.song) and place.is_before(plan.jumps[leg - 1].to, plan.song) {
        place.is_before(cursor.place(), plan.song)
      }
    })
}

spec fn has_passed_just(bars: [Played], cursor: Cursor, leg: Size, plan: Plan) -> Bool {
  every turn: Turn {
    if turn.is_asked_for(plan) {
      turn.is_before(Turn { leg, place: cursor.place() }, plan) == turn.is_reached_by(bars, plan)
    }
  }
}

pub fn Player.new(plan: Plan) -> Player {
  claim result.plan == plan and result.so_far == []

  Player { plan, cursor: Cursor(plan.song), leg: 0, detour: none, so_far: proof_only([]) }
}

// Returns none when the song is over.
pub fn Player.next_bar(edit self) -> Played? {
  claim @plan == old @plan
  claim if result is some(played) {
    @so_far == old @so_far + [played]
  } else {
    @so_far == old @so_far and performance.is_whole(@so_far, @plan)
  }

  // However the player got to a bar, it has the meter and the tempo that are written there.
  claim if result is some(played) {
    @plan.song.items[played.turn.place.at] is :bar(bar)
      and bar.pieces == played.pieces
      and settings.is_as_written(played.setting, @plan.song.items[..played.turn.place.at])
  }

  // A bar in an alternate ending is played only on a pass that the ending's mark lists.
  claim if result is some(played) {
    every id in 0..@plan.song.repeats.size {
      every ending in @plan.song.repeats[id].endings {
        if ending.start <= played.turn.place.at < ending.end {
          any pass in played.turn.place.passes {
            pass.repeat == id
              and any range in ending.passes { range.first <= pass.number <= range.last }
          }
        }
      }
    }
  }

  plan = @plan
  song = plan.song
  var jumps = List<Written>()
  loop {
    invariant is_on_leg(@cursor, @leg, @plan) and has_passed_just(@so_far, @cursor, @leg, @plan)
    invariant @so_far == old @so_far and @plan == old @plan
    invariant old @leg <= @leg and jumps == performance.marks_of_jumps(@plan, old @leg, @leg)
    invariant old @leg == (@so_far.last()?.turn.leg else 0) or @cursor.place().is_end(song)

    if edit @detour is some(detour) and detour.cursor.next_bar() is some(recalled) {
      played = bar_for(Turn { leg: @leg, place: detour.recall, recalled }, plan, jumps)
      @so_far = proof_only(@so_far + [played])
      return played
    }

    @detour = none
    place = try @cursor.next()
    proof places.passes_are_in_range(song, place)
    prove not place.is_before(place, song)
    if plan.jumps.get(@leg) is some(jump) and jump.from == place {
      @leg += 1
      @cursor.jump_to(jump.to)
      jumps.push(jump.written)
    } else if song.items[place.at] is :recall(_) {
      @detour = Detour { recall: place, cursor: Cursor(plan.passage_at(place.at).song) }
    } else if song.items[place.at] is :bar(_) {
      prove if @leg < @plan.jumps.size { place.is_before(@plan.jumps[@leg].from, song) } by {
        places.are_ordered(song, place, @plan.jumps[@leg].from)
      }

      played = bar_for(Turn { leg: @leg, place }, plan, jumps)
      prove played.is_next_after(@so_far, @plan)
      @so_far = proof_only(@so_far + [played])
      return played
    }
  }
}

// A recalled bar keeps the meter and the tempo that it's written in, but is in the recall's
// section.
fn bar_for(take turn: Turn, plan: Plan, take jumps: List<Written>) -> Played {
  at = turn.written_at(plan)
  :bar(bar) = plan.song.items[at] else panic("only a bar gets a turn")
  setting = Setting { ..plan.settings[at], section: plan.settings[turn.place.at].section }
  Played { turn, pieces: bar.pieces, setting, jumps }
}
