// A song's jumps divide it into legs, and each leg goes straight through a part of the written-out
// song. Leg 0 starts at the top, and leg n starts where the nth jump that's taken lands. Each ends
// at the next jump's mark, but the last ends with the song.
import ./marks { Written }
import ./places { Place }
import ./song { Song }

pub data Jump { from: Place, to: Place, written: Written }

// `jumps` are those that are taken, in order. The mark that ends a leg isn't on it.
pub spec fn is_on_leg(place: Place, leg: Int, jumps: [Jump], song: Song) -> Bool {
  0 <= leg <= jumps.size
    and place.is_due(song)
    and (leg == 0 or not place.is_before(jumps[leg - 1].to, song))
    and (leg == jumps.size or place.is_before(jumps[leg].from, song))
}
