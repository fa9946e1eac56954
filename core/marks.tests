test "a resource is forgotten with its last mark" {
  var marks = Marks()
  for owner in [1, 1, 2] { marks.add(["a"], :shared, owner) }
  expect marks.count(["a"], :shared, 1) == 2
  for owner in [1, 2, 1] { marks.remove(["a"], :shared, owner) }
  expect marks.by_mode.all(marked => marked.is_empty())
}

test "the youngest owner is found within the limit" {
  var marks = Marks()
  for owner in [5, 1, 3] { marks.add(["a"], :shared, owner) }
  expect marks.youngest(["a"], :shared, 0, none) == 5
  expect marks.youngest(["a"], :shared, 5, none) == 3
  expect marks.youngest(["a"], :shared, 3, 5) == 1
  expect marks.youngest(["a"], :shared, 0, 1) is none
  expect marks.youngest(["a"], :exclusive, 0, none) is none
}

test "the oldest owner is found" {
  var marks = Marks()
  for owner in [5, 1, 3] { marks.add(["a"], :shared, owner) }
  expect marks.oldest(["a"], :shared) == 1
  expect marks.oldest(["b"], :shared) is none and marks.oldest(["a"], :exclusive) is none
}

test "a mark that is set aside still counts, and is only skipped on request" {
  var marks = Marks()
  for owner in [1, 3, 5, 5] { marks.add(["a"], :shared, owner) }
  for owner in [1, 5] { marks.set_aside(["a"], :shared, owner) }
  expect marks.count(["a"], :shared, 5) == 2 and marks.oldest(["a"], :shared) == 1
  expect marks.youngest(["a"], :shared, 0, none) == 5
  expect marks.youngest(["a"], :shared, 0, none, skips_aside: true) == 3
  for owner in [3, 5, 1, 5] { marks.remove(["a"], :shared, owner) }
  expect marks == Marks()
}
