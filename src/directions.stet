// Turns a song's directions into the list of jumps that are taken.
import ./legs { Jump }
import ./links { Link, are_in_order, are_links, find_links, in_playing_order }
import ./marks { Problem }
import ./passages { Passage }
import ./places { Place }
import ./route { Fork, When }
import ./settings { Setting }
import ./skips
import ./song { Song }

// A song that's ready to play.
pub type Plan {
  pub readonly song: read Song,
  pub readonly settings: List<Setting>,           // one for each item
  pub readonly passages: List<Frozen<Passage>?>,  // what each item plays, if it's a recall
  pub readonly jumps: List<Jump>,                 // in the order that they're taken
}
  claim @settings.size == @song.items.size
  claim every at in 0..@song.items.size { settings.is_as_written(@settings[at], @song.items[..at]) }
  claim passages.are_for(@passages, @song)
  claim every jump in @jumps { jump.from.is_due(@song) and jump.to.is_in(@song) }
  // Each jump is still ahead when the one before it has landed.
  claim every next in 1..@jumps.size { not @jumps[next].from.is_before(@jumps[next - 1].to, @song) }

pub fn Plan.passage_at(self, recall: Size) -> read Passage {
  passage = @passages[recall] else panic("every recall has a passage")
  passage.value
}

pub fn follow(song: Song) -> Plan {
  claim if succeeds { result.song == song }

  // The jumps that are taken, and those that are blamed, are the ones that the route gives.
  claim if succeeds {
    last find_forks(found, _) returned made
      and last route.find(made) returned :ends(ids)
      and are_links(found, song)
      and result.jumps.size == ids.size
      and every at, id in ids { found.get(id)?.jump == result.jumps[at] }
  }

  claim before endless(blamed) {
    last find_forks(found, _) returned made
      and last route.find(made) returned :loops(ids)
      and are_links(found, song)
      and blamed.size == ids.size
      and every at, id in ids { found.get(id) == blamed[at] }
  }

  // Every direction that the song comes to is also reached on the pass where it acts.
  claim if succeeds { skips.none_is_skipped(result.jumps, song) }

  recalled = passages.find(song)
  links = in_playing_order(find_links(song), song)
  forks = find_forks(links, song)
  taken = match route.find(forks) {
    :ends(jumps) => jumps
    :loops(cycle) => fail endless(cycle.map(id => links[id]))
  }

  check_ways_out(links, forks)
  jumps = taken.map(id => links[id].jump)
  skips.check(links, forks, taken, jumps, song)
  Plan { song, settings: settings.find(song.items), passages: recalled, jumps }
}

fn find_forks(links: [Link], song: Song) -> List<Fork> {
  proved require are_links(links, song) and are_in_order(links)
  claim result.size == links.size

  // After a jump, the search goes on with just the directions that aren't behind its landing.
  claim every id, fork in result {
    every other, link in links {
      link.jump.from.is_before(links[id].jump.to, song) == (other < fork.resume)
    }
  }

  claim every id, fork in result {
    match links[id].direction.kind {
      :return_once => fork.when == :once
      :go_always => fork.when == :always
      :way_out => fork.when != :once
    }
  }

  // A way out only ever waits for a jump back over it.
  claim every id, fork in result {
    if fork.when is :after(awaited) {
      awaited.size > 0
        and every back in awaited { id < back < result.size and result[back].resume <= id }
    }
  }

  // One that leads on waits for every jump that goes back over it and names it with "al".
  claim every id, fork in result {
    every back in id + 1..links.size {
      if links[id].direction.kind == :way_out
          and result[back].resume <= id < fork.resume
          and links[back].direction.until == links[id].direction.target {
        fork.awaits(back)
      }
    }
  }

  resumes = links.map(link => count_before(links, link.jump.to, song))
  List.filled_by(links.size, id => Fork {
    when: when_taken(links, resumes, id),
    resume: resumes[id],
  })
}

// How many of the directions are behind a drummer who's at `place`.
fn count_before(links: [Link], place: Place, song: Song) -> Size {
  proved require are_links(links, song) and are_in_order(links) and place.is_in(song)
  claim result <= links.size
    and every id, link in links { link.jump.from.is_before(place, song) == (id < result) }

  key = place.order_key(song)
  prove every link in links { (link.key < key) == link.jump.from.is_before(place, song) } by {
    places.keys_are_in_order(song, link.jump.from, place)
  }

  links.partition_point(link => link.key < key)
}

fn when_taken(links: [Link], resumes: [Size], id: Size) -> When {
  match links[id].direction.kind {
    :return_once => :once
    :go_always => :always
    :way_out => {
      returns = awaited_returns(links, resumes, id)
      if returns.is_empty() { :always } else { :after(returns) }
    }
  }
}

// A way out, such as [to coda], waits for a jump back over it. Those that name it with "al" count.
// If none does, the last plain one before its destination counts, which makes it the final jump.
fn awaited_returns(links: [Link], resumes: [Size], way_out: Size) -> List<Size> {
  require way_out < links.size and links.size == resumes.size
  claim every back in result { way_out < back < resumes.size and resumes[back] <= way_out }
  claim every back in way_out + 1..links.size {
    if resumes[back] <= way_out < resumes[way_out]
        and links[back].direction.until == links[way_out].direction.target {
      result.has(back)
    }
  }

  if resumes[way_out] <= way_out { return [] }  // It points back, so it's no way out at all.
  var naming = List<Size>(), last_plain: Size? = none
  for id in way_out + 1..links.size {
    if resumes[id] > way_out { continue }
    until = links[id].direction.until
    if until == links[way_out].direction.target { naming.push(id) }
    if until is none and id < resumes[way_out] { last_plain = id }
  }

  if naming.is_empty() and last_plain is some(id) { [id] } else { naming }
}

fn check_ways_out(links: [Link], forks: [Fork]) {
  for id, link in links {
    if link.direction.until is none { continue }
    if not forks.any(fork => fork.when is :after(returns) and returns.has(id)) {
      fail link.jump.written.problem(
        "doesn't go back over the way out that it names, such as [to coda] or [fine]"
      )
    }
  }
}

fn endless(cycle: [Link]) -> Problem {
  var message = "these directions would loop forever:"
  for link in cycle {
    destination = if link.label.written is some(written) { "{written}" } else { "the top" }
    message.add("\n  {link.jump.written} leads to {destination}")
  }

  Problem {
    message: message
      + "\nUse [return to NAME] to go back just once, or leave the loop by [fine] or [to coda].",
  }
}
