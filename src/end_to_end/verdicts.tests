// What a run is said to show, and the exit code that goes with it.
import server/scenarios { run_command }
import /src/main { with_sample_node, with_tool }
import ./scripted { answer, leader, node, run_two_ticks }

with scenarios

test "two leaders exit with 1" {
  with_tool(() => {
    result =
      run_two_ticks([node(answer(0, leader) + answer(1)), node(answer(0) + answer(1, leader))])
    expect result.exit_code == 1
    expect result.stdout.starts_with(
      "seed 1: FAILED at tick 1: n0 and n1 were both leader of term 4\n"
    )
  })
}

test "sample nodes are killed and restarted as processes, and each seed gets a line" {
  with_sample_node(() => {
    result = run_command("run --seed 1 --runs 2 --nodes 3 --ticks 250 leadercheck sample-node")
    expect result.exit_code == 0 and result.stderr == ""
    expect result.stdout.lines().map(line => line.first_bytes(12))
      == ["seed 1: ok (", "seed 2: ok ("]
    expect Exec.signals.has(:kill) and Exec.calls.size > 6
  })
}
