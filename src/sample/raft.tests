// These play whole runs with the sample node in this process, and so test the checker's aim too.
import /src/made_up
import /src/run { Reply, Run }
import /src/schedule { Setup }

fn play(setup: Setup, ticks: Int, bug: Bug?) -> Run {
  var nodes = Map<Node, Raft>()
  made_up.play(Run.new(setup), ticks, (round, node) => {
    inputs = round.inputs[node]
    if inputs[0] is :init(init) { nodes[node] = Raft.new(init, bug) }
    var outputs = List<Output>()
    for input in inputs { outputs.append(nodes[node].handle(input)) }
    expect outputs.pop() is some(:done(_))
    Reply { outputs }
  })
}

test "a correct node passes, and commits entries" {
  (seed, node_count) = (each(1..=4), each(1, 3, 5))
  state = play(Setup { seed: u64(seed), node_count }, 500, none)
  expect state.failure() is none and state.history.logs.by_index.count() > 0
}

// The seeds were found by counting up from 1.
test "each bug is caught, in a run that a correct node passes" {
  (bug, node_count, seed, violation) = each(
    (Bug.forget_vote, 3, 24, monitor.Violation.two_leaders(7)),
    (Bug.count_twice, 5, 2, monitor.Violation.two_leaders(96)),
    (Bug.vote_for_stale, 3, 1, monitor.Violation.diverged(1)),
    (Bug.save_late, 3, 3, monitor.Violation.diverged(25)),
  )

  setup = Setup { seed: u64(seed), node_count }
  state = play(setup, 2000, bug)
  expect state.failure() == :violation(violation)
  expect play(setup, state.now + 1, none).failure() is none
}
