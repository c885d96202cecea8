// What `--log` writes.
import server/scenarios { CommandResult, run_command }
import /src/lines { commit_line, snapshot_line }
import /src/main { with_sample_node, with_tool }
import ./scripted { answer, answer_late, leader, node, play_plan, queue_nodes }

with scenarios

test "the log has every fault and report, and a seed repeats it" {
  with_sample_node(() => {
    arguments = "--seed 1 --nodes 3 --ticks 100 leadercheck sample-node"
    result = run_command("run --log faults {arguments}")
    expect result.stdout
      == "seed 1: ok (2 elections won, 2 entries committed, 4 partitions, 16 kills, 21 of 34 messages dropped)\n"
    for (kind, count) in [("leader", 2), ("partitioned", 4), ("killed", 16), ("dropped", 21)] {
      expect result.stderr.lines().count(line => line.starts_with("info: {kind} seed=1 ")) == count
    }

    everything = run_command("run --log everything {arguments}").stderr
    expect everything.lines().any(line => line.starts_with("debug: delivered "))
    expect everything.lines().filter(line => line.starts_with("info: ")) == result.stderr.lines()
  })
}

test "a report that follows the last done is logged" {
  with_tool(() => {
    queue_nodes([node(answer_late(0, leader))])
    result = run_command("run --seed 1 --nodes 1 --ticks 1 --without kill --log faults node")
    expect result.exit_code == 0 and result.stderr == "info: leader seed=1 tick=0 node=n0 term=4\n"
  })
}

test "a snapshot is logged with its run's seed, and commits nothing" {
  with_tool(() => {
    queue_nodes([node(answer_late(0, snapshot_line("3")))])
    expect run_command("run --seed 1 --nodes 1 --ticks 1 --without kill --log faults node")
      == CommandResult {
        stdout: "seed 1: ok, but nothing was committed (0 elections won, 0 entries committed, 0 partitions, 0 kills, 0 of 0 messages dropped)\n",
        stderr: "info: snapshot seed=1 tick=0 node=n0 index=3\n",
      }
  })
}

test "a plan's line and its log have no seed" {
  with_tool(() => {
    reports = node(answer(0, leader + commit_line(1, "a")))
    expect play_plan("seeds 5\nticks 1\n0 heal\n", [reports], "--log faults") == CommandResult {
      stdout: "plan: ok (1 election won, 1 entry committed, 0 partitions, 0 kills, 0 of 0 messages dropped, 1 of 1 steps unused)\n",
      stderr: "info: leader tick=0 node=n0 term=4\ninfo: committed tick=0 node=n0 index=1 entries=json:[\"a\"]\n",
    }
  })
}
