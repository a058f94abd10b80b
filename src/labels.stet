// Finds the places on a sheet that a direction can name.
import ./marks { Mark, Target, Written }
import ./sheet { Item }

// A bar or a recall that a jump can land on, and the mark at `start` that names it. The top and the
// end have no mark.
pub data Label { start: Size, at: Size, written: Written? }

pub spec fn Label.is_for(self, target: Target, items: [Item]) -> Bool {
  if target == :fine { @at == items.size } else { @is_first_bar(target, items) }
}

spec fn Label.is_first_bar(self, target: Target, items: [Item]) -> Bool {
  items.get(@at) is some(:bar(_) | :recall(_))
    and is_named_before(target, @written, items, @start, @at)
}

spec fn are_first_bars(labels: Map<Target, List<Label>>, items: [Item]) -> Bool {
  every target, named in labels {
    every label in named { label.is_first_bar(target, items) }
  }
}

spec fn is_named_before(
  target: Target,
  written: Written?,
  items: [Item],
  start: Int,
  at: Int,
) -> Bool {
  start <= at and starts(target, written, items, start) and has_no_bar(items, start, at)
}

pub spec fn has_no_bar(items: [Item], from: Int, to: Int) -> Bool {
  every at in from..to { items.get(at) is some(:mark(_)) }
}

spec fn starts(target: Target, written: Written?, items: [Item], at: Int) -> Bool {
  if written is none { return target == :top and at == 0 }
  items.get(at) is some(:mark(mark)) and written == mark.written and match mark.meaning {
    :section(name) => target == :section(marks.name_key(name))
    :segno => target == :segno
    else => false
  }
}

pub fn find(items: [Item]) -> Map<Target, List<Label>> {
  claim if succeeds {
    every target, named in result {
      every label in named { label.is_for(target, items) }
    }
  }

  var labels = Map<Target, List<Label>>()
  var waiting: List<(Target, Written?, Size)> = [(:top, none, 0)]
  for at, item in items {
    invariant are_first_bars(labels, items)
    invariant every pair in waiting { is_named_before(pair.0, pair.1, items, pair.2, at) }

    match item {
      :mark(Mark { meaning: :section(name), written }) =>
        waiting.push((:section(marks.name_key(name)), written, at))
      :mark(Mark { meaning: :segno, written }) => waiting.push((:segno, written, at))
      :mark(_) => {}
      :bar(_) | :recall(_) => for (target, written, start) in replace(edit waiting, []) {
        labels.get_or_insert(target, []).push(Label { start, at, written })
      }
    }
  }

  if waiting.first() is some((_, some(written), _)) { fail written.problem("has no bars after it") }
  labels[:fine] = [Label { start: items.size, at: items.size, written: none }]
  labels
}
