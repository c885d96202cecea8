fn stretch_of(actions: [Action], violation: Violation) -> Stretch? {
  shortest_stretch(actions.map(action => Event { tick: 0, action }), violation)
}

expect stretch_of([], :two_leaders(1)) is none
expect stretch_of([:led(0, 1), :led(0, 1), :led(1, 2)], :two_leaders(1)) is none

test "the stretch starts at the rival's latest report" {
  actions: [Action] = [:led(0, 1), :healed, :led(0, 1), :led(2, 2), :led(1, 1)]
  expect stretch_of(actions, :two_leaders(1)) == Stretch { first: 2, last: 4 }
}

test "a commit that doesn't reach the index doesn't start the stretch" {
  actions: [Action] = [
    :committed(0, 1, ["a", "b"]),
    :committed(1, 1, ["a", "b", "c"]),
    :committed(0, 3, ["c"]),
    :committed(2, 1, ["a"]),
    :committed(2, 2, ["x"]),
  ]

  expect stretch_of(actions, :diverged(2)) == Stretch { first: 1, last: 4 }
}

test "a history judges each report, and shows the first that conflicts" {
  (rival, violation, first) = each(
    (Action.led(1, 7), Violation.two_leaders(7), 0),
    (Action.committed(1, 1, ["a", "x", "y"]), Violation.diverged(2), 1),
  )

  var past = History.new(2)
  actions: [Action] = [:led(0, 7), :committed(0, 1, ["a", "b", "c"]), :killed(0), :led(1, 8)]
  for action in actions { past.record(0, action) }
  expect past.violation is none
  past.record(1, rival)
  expect past.violation == violation and past.stretch() == Stretch { first, last: 4 }
}
