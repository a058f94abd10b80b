test "a fork that's taken once lets the song end" {
  expect find([]) == :ends([])
  expect find([Fork { when: :once, resume: 0 }, Fork { when: :once, resume: 0 }]) == :ends([0, 1])
}

test "a way out stops a jump back from looping" {
  expect find([Fork { when: :after([1]), resume: 2 }, Fork { when: :always, resume: 0 }])
    == :ends([1, 0])
}

test "a jump back can be taken twice in a song that ends" {
  forks = [
    Fork { when: :always, resume: 2 },
    Fork { when: :always, resume: 3 },
    Fork { when: :always, resume: 1 },
    Fork { when: :once, resume: 0 },
  ]
  expect find(forks) == :ends([0, 2, 1, 3, 0, 2, 1])
}

test "a loop leaves out the jumps that only lead into it" {
  forks = [
    Fork { when: :always, resume: 1 },
    Fork { when: :once, resume: 1 },
    Fork { when: :always, resume: 3 },
    Fork { when: :always, resume: 1 },
  ]
  expect find(forks) == :loops([2, 3])
}
