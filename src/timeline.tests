import ./samples { events }

test "an event is in force from its own second until the next one's" {
  timeline = events<Char>([(20, 'b'), (10, 'a')])
  expect timeline.in_force(9, 99) == (none, 10)
  expect timeline.in_force(10, 99) == (Event { time: 10, value: 'a' }, 20)
  expect timeline.in_force(19, 99) == (Event { time: 10, value: 'a' }, 20)
  expect timeline.in_force(20, 99) == (Event { time: 20, value: 'b' }, 99)
  expect timeline.in_force(10, 15).1 == 15
}

test "of two events in one second, the one that arrived last is in force" {
  expect events<Char>([(10, 'b'), (5, 'c'), (10, 'a')]).in_force(10, 99).0?.value == 'a'
}

test "an empty timeline has nothing in force" {
  expect events<Char>([]).in_force(0, 99) == (none, 99)
}

test "the next event is the first that's strictly later" {
  timeline = events<Char>([(20, 'b'), (10, 'a'), (10, 'c')])
  expect [9, 10, 19, 20].map(time => timeline.next_after(time)) == [10, 20, 20, none]
}
