const abc = Entries { prefix: ["a", "b", "c"] }

expect first_difference(Entries {}, 1, ["a"]) is none
expect first_difference(abc, 1, ["a", "b"]) is none
expect first_difference(abc, 1, ["a", "x", "y"]) == 2
expect first_difference(abc, 3, ["c", "d"]) is none

test "a term has one leader, who may say so again" {
  var leaders = Leaders.new()
  expect leaders.report(0, 7) is none and leaders.report(0, 7) is none
  expect leaders.report(1, 8) is none
  expect leaders.report(1, 7) == :two_leaders(7)
}

test "an old term is still watched after later ones" {
  var leaders = Leaders.new()
  expect leaders.report(0, Int.max_value()) is none and leaders.report(1, 0) is none
  expect leaders.report(2, 0) == :two_leaders(0)
}

test "a node may lag behind, and report entries again" {
  var logs = Logs.new(2)
  expect logs.report(0, 1, ["a", "b", "c"]) is none
  expect logs.report(1, 1, ["a"]) is none and logs.report(1, 2, []) is none
  expect logs.report(0, 1, ["a"]) is none and logs.next_index(0) == 4
  expect logs.report(1, 1, ["a", "b", "c", "d"]) is none and logs.next_index(1) == 5
}

test "the first index that differs is named" {
  var logs = Logs.new(2)
  expect logs.report(0, 1, ["a", "b", "c", "d"]) is none and logs.report(1, 1, ["a"]) is none
  expect logs.report(1, 2, ["b", "x", "y"]) == :diverged(3)
}

test "a node can't take back its own entry" {
  var logs = Logs.new(1)
  expect logs.report(0, 1, ["a", "b"]) is none
  expect logs.report(0, 2, ["x"]) == :diverged(2)
}

test "a snapshot only raises where its own node's commits may start" {
  var logs = Logs.new(2)
  logs.install(0, 4)
  logs.install(0, 2)
  expect logs.next_index(0) == 5 and logs.next_index(1) == 1 and logs.by_index.count() == 0
  expect logs.report(0, 1, ["a"]) is none and logs.next_index(0) == 5
  expect logs.report(0, 4, ["d", "e"]) is none and logs.next_index(0) == 6
}

test "entries after a snapshot are compared, even if nobody has committed those before them" {
  var logs = Logs.new(2)
  logs.install(0, 2)
  expect logs.report(0, 3, ["c", "d"]) is none
  expect logs.report(1, 1, ["a", "b", "c", "x"]) == :diverged(4)
}

test "an entry that a node commits below its snapshot is compared" {
  var logs = Logs.new(2)
  logs.install(0, 9)
  expect logs.report(1, 1, ["a", "b"]) is none and logs.report(0, 2, ["x"]) == :diverged(2)
}

test "entries that fill a gap are counted once, and those after it are still compared" {
  var logs = Logs.new(2)
  logs.install(0, 2)
  expect logs.report(0, 3, ["c"]) is none and logs.by_index.count() == 1
  expect logs.report(1, 1, ["a", "b", "c", "d"]) is none and logs.by_index.count() == 4
  expect logs.report(0, 4, ["x"]) == :diverged(4)
}
