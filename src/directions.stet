// Turns a song's directions into the list of jumps that are taken.
import ./marks { Direction, Mark, Problem, Target, Written }
import ./places { Place }
import ./route { Fork, When }
import ./song { Song }

pub data Jump { from: Place, to: Place, written: Written }

// A bar that a jump can land on, and the mark that names it. The top and the end have no mark.
data Label { at: Size, written: Written? }

data Link { jump: Jump, direction: Direction, label: Label }

// A song, and its jumps in the order that they're taken.
pub type Plan { pub readonly song: read Song, pub readonly jumps: List<Jump> }
  claim every jump in @jumps { jump.to.is_in(@song) }

pub fn follow(song: Song) -> Plan {
  claim if succeeds { result.song == song }

  links = find_links(song).sorted_by(link => link.jump.from.order_key(song))
  resumes: List<Size> = links.map(link => {
    landing = link.jump.to.order_key(song)
    links.partition_point(other => other.jump.from.order_key(song) < landing)
  })

  forks = List.filled_by(links.size, id => Fork {
    when: when_taken(links, resumes, id),
    resume: resumes[id],
  })

  taken = match route.find(forks) {
    :ends(jumps) => jumps
    :loops(cycle) => fail endless(cycle.map(id => links[id]))
  }

  check_ways_out(links, forks)
  Plan { song, jumps: taken.map(id => links[id].jump) }
}

fn find_links(song: Song) -> List<Link> {
  claim if succeeds {
    every link in result { link.jump.to.is_in(song) }
  }

  labels = find_labels(song)
  var links = List<Link>()
  for at, item in song.items {
    :mark(Mark { meaning: :direction(direction), written }) = item else continue
    named = labels.get(direction.target)
      else fail written.problem("leads to a section or a sign that isn't on the sheet")
    before = named.last_where(label => label.at < at)
    after = named.first_where(label => label.at > at)
    nearest = if direction.kind == :return_once { before } else { after else before }
    label = nearest else fail written.problem(
      "returns to a place that hasn't come yet. To jump ahead, write [go to NAME]"
    )
    from = places.last_time(song, at)
    jump = Jump { to: places.landing(song, from, label.at), from, written }
    links.push(Link { jump, direction, label })
  }

  links
}

fn find_labels(song: Song) -> Map<Target, List<Label>> {
  var labels = Map<Target, List<Label>>()
  var waiting: List<(Target, Written?)> = [(:top, none)]
  for at, item in song.items {
    match item {
      :mark(Mark { meaning: :section(name), written }) =>
        waiting.push((marks.parse_target(name), written))
      :mark(Mark { meaning: :segno, written }) => waiting.push((:segno, written))
      :mark(_) => {}
      :bar(_) => for (target, written) in replace(edit waiting, []) {
        labels.get_or_insert(target, []).push(Label { at, written })
      }
    }
  }

  if waiting.first() is some((_, some(written))) { fail written.problem("has no bars after it") }
  labels[:fine] = [Label { at: song.items.size, written: none }]
  labels
}

fn when_taken(links: [Link], resumes: [Size], id: Size) -> When {
  match links[id].direction.kind {
    :return_once => :once
    :go_always => :always
    :way_out => {
      returns = awaited_returns(links, resumes, id)
      if returns.is_empty() { :always } else { :after(returns) }
    }
  }
}

// A way out, such as [to coda], waits for a jump back over it. Those that name it with "al" count.
// If none does, the last plain one before its destination counts, which makes it the final jump.
fn awaited_returns(links: [Link], resumes: [Size], way_out: Size) -> List<Size> {
  if resumes[way_out] <= way_out { return [] }  // It points back, so it's no way out at all.
  var naming = List<Size>(), last_plain: Size? = none
  for id in way_out + 1..links.size {
    if resumes[id] > way_out { continue }
    until = links[id].direction.until
    if until == links[way_out].direction.target { naming.push(id) }
    if until is none and id < resumes[way_out] { last_plain = id }
  }

  if naming.is_empty() and last_plain is some(id) { [id] } else { naming }
}

fn check_ways_out(links: [Link], forks: [Fork]) {
  for id, link in links {
    if link.direction.until is none { continue }
    if not forks.any(fork => fork.when is :after(returns) and returns.has(id)) {
      fail link.jump.written.problem(
        "doesn't go back over the way out that it names, such as [to coda] or [fine]"
      )
    }
  }
}

fn endless(cycle: [Link]) -> Problem {
  var message = "these directions would loop forever:"
  for link in cycle {
    destination = if link.label.written is some(written) { "{written}" } else { "the top" }
    message.add("\n  {link.jump.written} leads to {destination}")
  }

  Problem {
    message: message
      + "\nUse [return to NAME] to go back just once, or leave the loop by [fine] or [to coda].",
  }
}
