// These run the real main on a simulated machine, with nodes that play scripts.
import exec { Script, ScriptStep }
import server/scenarios { CommandResult, read_file, run_command, start_command, wait, write_file }
import ./end_to_end/scripted {
  answer, answer_late, leader, node, play_plan, queue_nodes, run_two_ticks, two_ticks,
}
import ./lines { commit_line, done_line, leader_line, snapshot_line }

with scenarios

// Runs a scene on a simulated machine that has the checker installed.
pub fn with_tool(scene: fn()) { scenarios.run(main, autostart: false, scene) }

// The same, where the checker can also start itself as the sample node.
pub fn with_sample_node(scene: fn()) {
  scenarios.run(main, autostart: false, other_programs: _ => main(), scene)
}

test "two leaders exit with 1" {
  with_tool(() => {
    result =
      run_two_ticks([node(answer(0, leader) + answer(1)), node(answer(0) + answer(1, leader))])
    expect result.exit_code == 1
    expect result.stdout.starts_with(
      "seed 1: FAILED at tick 1: n0 and n1 were both leader of term 4\n"
    )
  })
}

test "a report that follows the last done is logged" {
  with_tool(() => {
    queue_nodes([node(answer_late(0, leader))])
    result = run_command("run --seed 1 --nodes 1 --ticks 1 --without kill --log faults node")
    expect result.exit_code == 0 and result.stderr == "info: leader seed=1 tick=0 node=n0 term=4\n"
  })
}

test "a snapshot is logged with its run's seed, and commits nothing" {
  with_tool(() => {
    queue_nodes([node(answer_late(0, snapshot_line("3")))])
    expect run_command("run --seed 1 --nodes 1 --ticks 1 --without kill --log faults node")
      == CommandResult {
        stdout: "seed 1: ok, but nothing was committed (0 elections won, 0 entries committed, 0 partitions, 0 kills, 0 of 0 messages dropped)\n",
        stderr: "info: snapshot seed=1 tick=0 node=n0 index=3\n",
      }
  })
}

test "a program that can't start, or a bad option, exits with 2" {
  with_tool(() => {
    expect run_two_ticks([Script { runnable: false }]) == CommandResult {
      exit_code: 2,
      stderr: "leadercheck: can't start node: it isn't a program\n",
    }

    for option in [
      "--nodes 0", "--ticks 0", "--runs 0", "--seed -1", "--timeout 0s", "--without rain",
    ] {
      expect run_command("run {option} node").exit_code == 2
    }
  })
}

test "sample nodes are killed and restarted as processes, and each seed gets a line" {
  with_sample_node(() => {
    result = run_command("run --seed 1 --runs 2 --nodes 3 --ticks 250 leadercheck sample-node")
    expect result.exit_code == 0 and result.stderr == ""
    expect result.stdout.lines().map(line => line.first_bytes(12))
      == ["seed 1: ok (", "seed 2: ok ("]
    expect Exec.signals.has(:kill) and Exec.calls.size > 6
  })
}

test "the runs stop at the first that fails, and its replay prints the same" {
  with_sample_node(() => {
    buggy = "leadercheck sample-node --bug vote-for-stale"
    first = run_command("run --seed 1 --runs 9 --nodes 3 {buggy}")
    expect first.exit_code == 1 and run_command("run {replay_options(first)} {buggy}") == first
  })
}

test "the log has every fault and report, and a seed repeats it" {
  with_sample_node(() => {
    arguments = "--seed 1 --nodes 3 --ticks 100 leadercheck sample-node"
    result = run_command("run --log faults {arguments}")
    expect result.stdout
      == "seed 1: ok (2 elections won, 2 entries committed, 4 partitions, 16 kills, 21 of 34 messages dropped)\n"
    for (kind, count) in [("leader", 2), ("partitioned", 4), ("killed", 16), ("dropped", 21)] {
      expect result.stderr.lines().count(line => line.starts_with("info: {kind} seed=1 ")) == count
    }

    everything = run_command("run --log everything {arguments}").stderr
    expect everything.lines().any(line => line.starts_with("debug: delivered "))
    expect everything.lines().filter(line => line.starts_with("info: ")) == result.stderr.lines()
  })
}

fn replay_options(failed: CommandResult) -> Text {
  (_, some(options)) = failed.stdout.cut_text("run the same nodes with: ") else panic("no replay")
  options.trim()
}

test "a split brain among slow nodes is replayed by the options that are printed" {
  with_tool(() => {
    Exec.register("node", node([ScriptStep.sleep(20s)] + answer(0, leader)))
    first = run_command("run --seed 1 --nodes 2 --timeout 30s node")
    expect first.exit_code == 1 and run_command("run {replay_options(first)} node") == first
  })
}

type FewNodes = Size where 2 <= it <= 4
type FewTicks = Size where it <= 5
type Pace = Size where it <= 20
type Patience = Duration where 0s < it <= 30s
type FewMegabytes = Size where 1 <= it <= 3

test "the options that are printed replay a failure, whatever the run was given" (
  seed: u64,
  node_count: FewNodes,
  without: List<FaultKind>,
  timeout: Patience?,
  max_output: FewMegabytes?,
  seconds_to_start: Pace,
  calm_ticks: FewTicks,
  is_bulky: Bool,
) {
  var options = "--seed {seed} --nodes {node_count}"
  for kind in without { options.add(" --without {kind.name}") }
  if timeout is some(time) { options.add(" --timeout {time}") }
  if max_output is some(megabytes) { options.add(" --max-output {megabytes}") }

  // Each node goes on to lead the same term, so the run fails one way or another.
  var steps: List<ScriptStep> = [:sleep(seconds_to_start * 1s)]
  if is_bulky { steps.push(:stdout(" ".repeat(1_000_000))) }
  for tick in 0..calm_ticks { steps.append(answer(tick)) }
  steps.append(answer(calm_ticks, leader))

  with_tool(() => {
    Exec.register("node", node(steps))
    first = run_command("run {options} node")
    expect run_command("run {replay_options(first)} node") == first
  })
}

test "a plan's line and its log have no seed" {
  with_tool(() => {
    reports = node(answer(0, leader + commit_line(1, "a")))
    expect play_plan("seeds 5\nticks 1\n0 heal\n", [reports], "--log faults") == CommandResult {
      stdout: "plan: ok (1 election won, 1 entry committed, 0 partitions, 0 kills, 0 of 0 messages dropped, 1 of 1 steps unused)\n",
      stderr: "info: leader tick=0 node=n0 term=4\ninfo: committed tick=0 node=n0 index=1 entries=json:[\"a\"]\n",
    }
  })
}

test "a plan that's wrong or missing exits with 2, and starts no node" {
  (arguments, message) = each(
    ("bad.plan node", "line 4: an entry has only letters and digits"),
    ("missing.plan node", "can't read the plan"),
    ("bad.plan", "PROGRAM is needed"),
  )
  subcommand = each("play", "shrink")

  with_tool(() => {
    write_file("bad.plan", concat(["seeds 1\nticks 9\n# ", [0xff], "\n8 submit n0 ", [0xff]]))
    result = run_command("{subcommand} {arguments}")
    expect result.exit_code == 2 and result.stdout == "" and result.stderr.contains(message)
    expect Exec.calls.is_empty()
  })
}

test "runs that pass leave the plan's file alone" {
  with_tool(() => {
    write_file("a.plan", "mine")
    Exec.register("node", node(answer(0)))
    expect run_command("run --seed 1 --runs 2 --ticks 1 --save a.plan node").exit_code == 0
    expect read_file("a.plan") == "mine"
  })
}

test "a plan that can't be saved exits with 2, and the report is still printed" {
  with_tool(() => {
    Exec.register("node", node(answer(0, leader)))
    result = run_command("run --seed 1 --save missing/a.plan node")
    expect result.exit_code == 2 and result.stderr.contains("can't save the plan")
    expect result.stdout == run_command("run --seed 1 node").stdout
  })
}

test "shrink gives each try its limits, and a violation may need no steps" {
  (options, exit_code, stdout) = each(
    ("--timeout 30s", 0, "seeds 1 2\nticks 1\n"),
    ("--timeout 30s --max-output 1", 3, ""),
    ("", 3, ""),
  )

  with_tool(() => {
    write_file("a.plan", "seeds 1 2\nticks 9\n0 submit n0 a\n5 kill n0 0\n")
    slow: List<ScriptStep> = [:sleep(20s), :stdout(" ".repeat(1_000_000))]
    Exec.register("node", node(slow + answer(0, leader)))
    result = run_command("shrink {options} a.plan node")
    expect Int(result.exit_code) == exit_code and result.stdout == stdout
  })
}

test "entries that differ only in a character that can't be shown are printed apart" {
  save = `{"type":"save","key":"k\u200E","value":0}` + "\n"
  with_tool(() => {
    result = play_plan(two_ticks, [
      node(answer(0, commit_line(1, `\u00e9 \u0080`))),
      node(answer(0, save + commit_line(1, `\u00e9 \u009f`))),
    ])
    expect result.exit_code == 1
      and result.stdout.lines() == [
        `plan: FAILED at tick 0: committed logs first differ at index 1: n0 had "é \u0080", and n1 has "é \u009f"`,
        "",
        "Fault schedule:",
        "",
        "Shortest stretch that shows it (3 events):",
        `  tick 0: n0 COMMITTED from index 1: ["é \u0080"]`,
        `  tick 0: n1 saved k\u200e: 0`,
        `  tick 0: n1 COMMITTED from index 1: ["é \u009f"]`,
      ]
  })
}

test "an unsafe character is spelled out wherever a node wrote it" {
  (lines, shown) = each(
    (`{"type":"send","to":0,"body":"@"}`, `sent: "@"`),
    (`{"type":"save","key":"@","value":"@"}`, `saved @: "@"`),
    (`{"type":"commit","index":1,"entries":[{"@":"@"}]}`, `[{"@":"@"}]`),
    ("bad @ line", "): bad @ line"),
  )
  (written, spelled) = each(
    ("\u{7f}", `\u007f`),
    ("\u{202e}", `\u202e`),
    ("\u{10feff}", `\udbff\udeff`),
    ("\u{fffd}", "\u{fffd}"),
  )

  with_tool(() => {
    crashes = Script { steps: [:stdout(lines.replace("@", written) + "\n")], code: 9 }
    result = play_plan(two_ticks, [crashes, node(answer(0) + answer(1))])
    expect result.stdout.contains(shown.replace("@", spelled) + "\n")
  })
}

test "shrink says so if the nodes are broken" {
  with_tool(() => {
    write_file("two.plan", two_ticks)
    Exec.register("node", Script { code: 7 })
    expect run_command("shrink two.plan node") == CommandResult {
      exit_code: 3,
      stderr: "leadercheck: can't shrink a plan that fails at tick 0: n0 exited with code 7\n",
    }
  })
}

// What a node does in one tick.
type Conduct = answers | leads | crashes | hangs | floods | babbles | skips_entry | babbles_late

fn conducted(first: Conduct, second: Conduct) -> Script {
  var steps = List<ScriptStep>()
  for tick, conduct in [first, second] {
    steps.append(match conduct {
      :answers => answer(tick)
      :leads => answer(tick, leader)
      :crashes => return Script { steps, code: 7 }
      :hangs => [:sleep(1h)]
      :floods => answer(tick, " ".repeat(1_000_000))
      :babbles => answer(tick, "\u{1b}".repeat(300) + "\n")
      :skips_entry => answer(tick, `{"type":"commit","index":2,"entries":[0]}` + "\n")
      :babbles_late => answer_late(tick, "\"bye\" \\ \u{202e}\n")
    })
  }

  node(steps)
}

test "shrink takes the given plan just as play does" (
  n0: (Conduct, Conduct),
  n1: (Conduct, Conduct),
) {
  with_tool(() => {
    write_file("a.plan", two_ticks)
    for _ in 0..2 { queue_nodes([conducted(n0.0, n0.1), conducted(n1.0, n1.1)]) }

    played = run_command("play --max-output 1 --timeout 1s a.plan node")
    shrunk = run_command("shrink --max-output 1 --timeout 1s a.plan node")
    failure = played.stdout.lines()[0].trim_prefix("plan: FAILED ")
    match played.exit_code {
      0 => expect shrunk
        == CommandResult { exit_code: 2, stderr: "leadercheck: the plan shows no violation\n" }
      1 => expect shrunk.exit_code == 0 and shrunk.stdout.starts_with("seeds 1 2\n")
      else => expect shrunk == CommandResult {
        exit_code: 3,
        stderr: "leadercheck: can't shrink a plan that fails {failure}\n",
      }
    }
  })
}
