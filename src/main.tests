// These run the real main on a simulated machine, with nodes that play scripts.
import exec { Script, ScriptStep }
import server/scenarios { CommandResult, read_file, run_command, start_command, wait, write_file }
import ./end_to_end/scripted {
  answer, answer_late, leader, node, play_plan, queue_nodes, run_two_ticks, two_ticks,
}
import ./lines { commit_line, done_line, leader_line, snapshot_line }

with scenarios

// Runs a scene on a simulated machine that has the checker installed.
pub fn with_tool(scene: fn()) { scenarios.run(main, autostart: false, scene) }

// The same, where the checker can also start itself as the sample node.
pub fn with_sample_node(scene: fn()) {
  scenarios.run(main, autostart: false, other_programs: _ => main(), scene)
}

test "two leaders exit with 1" {
  with_tool(() => {
    result =
      run_two_ticks([node(answer(0, leader) + answer(1)), node(answer(0) + answer(1, leader))])
    expect result.exit_code == 1
    expect result.stdout.starts_with(
      "seed 1: FAILED at tick 1: n0 and n1 were both leader of term 4\n"
    )
  })
}

test "a report that follows the last done is logged" {
  with_tool(() => {
    queue_nodes([node(answer_late(0, leader))])
    result = run_command("run --seed 1 --nodes 1 --ticks 1 --without kill --log faults node")
    expect result.exit_code == 0 and result.stderr == "info: leader seed=1 tick=0 node=n0 term=4\n"
  })
}

test "a snapshot is logged with its run's seed, and commits nothing" {
  with_tool(() => {
    queue_nodes([node(answer_late(0, snapshot_line("3")))])
    expect run_command("run --seed 1 --nodes 1 --ticks 1 --without kill --log faults node")
      == CommandResult {
        stdout: "seed 1: ok, but nothing was committed (0 elections won, 0 entries committed, 0 partitions, 0 kills, 0 of 0 messages dropped)\n",
        stderr: "info: snapshot seed=1 tick=0 node=n0 index=3\n",
      }
  })
}

test "a program that can't start, or a bad option, exits with 2" {
  with_tool(() => {
    expect run_two_ticks([Script { runnable: false }]) == CommandResult {
      exit_code: 2,
      stderr: "leadercheck: can't start node: it isn't a program\n",
    }

    for option in [
      "--nodes 0", "--ticks 0", "--runs 0", "--seed -1", "--timeout 0s", "--without rain",
    ] {
      expect run_command("run {option} node").exit_code == 2
    }
  })
}

test "sample nodes are killed and restarted as processes, and each seed gets a line" {
  with_sample_node(() => {
    result = run_command("run --seed 1 --runs 2 --nodes 3 --ticks 250 leadercheck sample-node")
    expect result.exit_code == 0 and result.stderr == ""
    expect result.stdout.lines().map(line => line.first_bytes(12))
      == ["seed 1: ok (", "seed 2: ok ("]
    expect Exec.signals.has(:kill) and Exec.calls.size > 6
  })
}

test "the log has every fault and report, and a seed repeats it" {
  with_sample_node(() => {
    arguments = "--seed 1 --nodes 3 --ticks 100 leadercheck sample-node"
    result = run_command("run --log faults {arguments}")
    expect result.stdout
      == "seed 1: ok (2 elections won, 2 entries committed, 4 partitions, 16 kills, 21 of 34 messages dropped)\n"
    for (kind, count) in [("leader", 2), ("partitioned", 4), ("killed", 16), ("dropped", 21)] {
      expect result.stderr.lines().count(line => line.starts_with("info: {kind} seed=1 ")) == count
    }

    everything = run_command("run --log everything {arguments}").stderr
    expect everything.lines().any(line => line.starts_with("debug: delivered "))
    expect everything.lines().filter(line => line.starts_with("info: ")) == result.stderr.lines()
  })
}

test "a plan's line and its log have no seed" {
  with_tool(() => {
    reports = node(answer(0, leader + commit_line(1, "a")))
    expect play_plan("seeds 5\nticks 1\n0 heal\n", [reports], "--log faults") == CommandResult {
      stdout: "plan: ok (1 election won, 1 entry committed, 0 partitions, 0 kills, 0 of 0 messages dropped, 1 of 1 steps unused)\n",
      stderr: "info: leader tick=0 node=n0 term=4\ninfo: committed tick=0 node=n0 index=1 entries=json:[\"a\"]\n",
    }
  })
}

test "entries that differ only in a character that can't be shown are printed apart" {
  save = `{"type":"save","key":"k\u200E","value":0}` + "\n"
  with_tool(() => {
    result = play_plan(two_ticks, [
      node(answer(0, commit_line(1, `\u00e9 \u0080`))),
      node(answer(0, save + commit_line(1, `\u00e9 \u009f`))),
    ])
    expect result.exit_code == 1
      and result.stdout.lines() == [
        `plan: FAILED at tick 0: committed logs first differ at index 1: n0 had "é \u0080", and n1 has "é \u009f"`,
        "",
        "Fault schedule:",
        "",
        "Shortest stretch that shows it (3 events):",
        `  tick 0: n0 COMMITTED from index 1: ["é \u0080"]`,
        `  tick 0: n1 saved k\u200e: 0`,
        `  tick 0: n1 COMMITTED from index 1: ["é \u009f"]`,
      ]
  })
}

test "an unsafe character is spelled out wherever a node wrote it" {
  (lines, shown) = each(
    (`{"type":"send","to":0,"body":"@"}`, `sent: "@"`),
    (`{"type":"save","key":"@","value":"@"}`, `saved @: "@"`),
    (`{"type":"commit","index":1,"entries":[{"@":"@"}]}`, `[{"@":"@"}]`),
    ("bad @ line", "): bad @ line"),
  )
  (written, spelled) = each(
    ("\u{7f}", `\u007f`),
    ("\u{202e}", `\u202e`),
    ("\u{10feff}", `\udbff\udeff`),
    ("\u{fffd}", "\u{fffd}"),
  )

  with_tool(() => {
    crashes = Script { steps: [:stdout(lines.replace("@", written) + "\n")], code: 9 }
    result = play_plan(two_ticks, [crashes, node(answer(0) + answer(1))])
    expect result.stdout.contains(shown.replace("@", spelled) + "\n")
  })
}
