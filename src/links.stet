// Links each direction to the place that it leads to, whether or not it's ever taken.
import ./labels { Label }
import ./legs { Jump }
import ./marks { Direction, Mark, Problem, Written }
import ./places
import ./sheet { Item }
import ./song { Song }

// `key` sorts it by where its jump starts.
pub data Link { jump: Jump, direction: Direction, label: Label, key: List<Int> }

// It starts on the last pass over a direction, and leads to the bar after a mark that it names.
// A return goes back in playing order, so it can't skip a bar.
spec fn Link.is_written_in(self, song: Song) -> Bool {
  @jump.from.is_last_time(song)
    and song.items[@jump.from.at]
      == :mark(Mark { meaning: :direction(@direction), written: @jump.written })
    and @key == places.key_of(song, @jump.from.at, @jump.from.passes)
    and @jump.to.is_in(song)
    and @jump.to.reaches(@label, song)
    and @label.is_for(@direction.target, song.items)
    and (@direction.kind != :return_once or @jump.to.is_before(@jump.from, song))
}

// No direction is left out, and none is made up.
pub spec fn are_links(links: [Link], song: Song) -> Bool {
  cover(links, song.items) and every link in links { link.is_written_in(song) }
}

spec fn cover(links: [Link], items: [Item]) -> Bool {
  every at, item in items {
    if item is :mark(Mark { meaning: :direction(_), .. }) {
      links.count(link => link.jump.from.at == at) == 1
    }
  }
}

pub spec fn are_in_order(links: [Link]) -> Bool {
  every later in 0..links.size {
    every earlier in 0..later { not (links[later].key < links[earlier].key) }
  }
}

pub fn in_playing_order(links: [Link], song: Song) -> List<Link> {
  proved require are_links(links, song)
  claim are_links(result, song) and are_in_order(result)

  links.sorted_by(link => link.key)
}

pub fn find_links(song: Song) -> List<Link> {
  claim if succeeds { are_links(result, song) }

  by_target = labels.find(song.items)
  var links = List<Link>()
  for at, item in song.items {
    invariant every link in links { link.is_written_in(song) and link.jump.from.at < at }
    invariant cover(links, song.items[..at])

    :mark(Mark { meaning: :direction(direction), written }) = item else continue
    named = by_target.get(direction.target)
      else fail written.problem("leads to a section or a sign that isn't on the sheet")
    before = named.last_where(label => label.at < at)
    after = named.first_where(label => label.at > at)
    nearest = if direction.kind == :return_once { before } else { after else before }
    label = nearest else fail too_early(written)
    from = places.last_time(song, at)
    to = places.landing(song, from, label, direction.kind)
    proof places.keys_are_in_order(song, to, from)
    if direction.kind == :return_once and not (to.order_key(song) < from.order_key(song)) {
      fail too_early(written)
    }

    jump = Jump { from, to, written }
    links.push(Link { key: jump.from.order_key(song), jump, direction, label })
  }

  links
}

fn too_early(written: Written) -> Problem {
  written.problem("returns to a place that hasn't come yet. To jump ahead, write [go to NAME]")
}
