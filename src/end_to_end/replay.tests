// The options that a failure prints, to replay it.
import exec { ScriptStep }
import server/scenarios { CommandResult, run_command }
import /src/main { with_sample_node, with_tool }
import /src/schedule { FaultKind }
import ./scripted { answer, leader, node }

with scenarios

fn replay_options(failed: CommandResult) -> Text {
  (_, some(options)) = failed.stdout.cut_text("run the same nodes with: ") else panic("no replay")
  options.trim()
}

test "the runs stop at the first that fails, and its replay prints the same" {
  with_sample_node(() => {
    buggy = "leadercheck sample-node --bug vote-for-stale"
    first = run_command("run --seed 1 --runs 9 --nodes 3 {buggy}")
    expect first.exit_code == 1 and run_command("run {replay_options(first)} {buggy}") == first
  })
}

test "a split brain among slow nodes is replayed by the options that are printed" {
  with_tool(() => {
    Exec.register("node", node([ScriptStep.sleep(20s)] + answer(0, leader)))
    first = run_command("run --seed 1 --nodes 2 --timeout 30s node")
    expect first.exit_code == 1 and run_command("run {replay_options(first)} node") == first
  })
}

type FewNodes = Size where 2 <= it <= 4
type FewTicks = Size where it <= 5
type Pace = Size where it <= 20
type Patience = Duration where 0s < it <= 30s
type FewMegabytes = Size where 1 <= it <= 3

test "the options that are printed replay a failure, whatever the run was given" (
  seed: u64,
  node_count: FewNodes,
  without: List<FaultKind>,
  timeout: Patience?,
  max_output: FewMegabytes?,
  seconds_to_start: Pace,
  calm_ticks: FewTicks,
  is_bulky: Bool,
) {
  var options = "--seed {seed} --nodes {node_count}"
  for kind in without { options.add(" --without {kind.name}") }
  if timeout is some(time) { options.add(" --timeout {time}") }
  if max_output is some(megabytes) { options.add(" --max-output {megabytes}") }

  // Each node goes on to lead the same term, so the run fails one way or another.
  var steps: List<ScriptStep> = [:sleep(seconds_to_start * 1s)]
  if is_bulky { steps.push(:stdout(" ".repeat(1_000_000))) }
  for tick in 0..calm_ticks { steps.append(answer(tick)) }
  steps.append(answer(calm_ticks, leader))

  with_tool(() => {
    Exec.register("node", node(steps))
    first = run_command("run {options} node")
    expect run_command("run {replay_options(first)} node") == first
  })
}

test "a hang's report gives every option that replays it, and its plan can't be shrunk" {
  without = "--without drop --without delay --without reorder --without duplicate --without partition --without kill"
  limits = "--timeout 500ms --max-output 2"
  with_tool(() => {
    Exec.register("node", node([:sleep(8s)]))
    result = run_command("run --seed 3 --nodes 1 {without} {limits} --save hung.plan node")
    expect result.exit_code == 3 and result.stdout == """
      seed 3: FAILED at tick 0: n0 didn't finish the tick within 500ms

      Fault schedule:
        messages: 0% dropped, 0% delayed, 0% reordered, 0% duplicated, with lags of up to 10 ticks

      Events in that tick (0 of 0):

      To replay it, run the same nodes with: --seed 3 --nodes 1 --ticks 1 {without} {limits}

      """

    expect run_command("shrink --timeout 500ms hung.plan node") == CommandResult {
      exit_code: 3,
      stderr: "leadercheck: can't shrink a plan that fails at tick 0: n0 didn't finish the tick within 500ms\n",
    }
  })
}
