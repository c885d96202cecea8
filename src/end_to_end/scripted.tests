// Nodes that play scripts. The tests in this folder run the real main on them, on a simulated
// machine, and each file has one subject.
import exec { Script, ScriptStep }
import server/scenarios { CommandResult, run_command, write_file }
import /src/lines { done_line, leader_line }

with scenarios

pub const leader = leader_line(4)

pub const two_ticks = "seeds 1 2\nticks 2\n"

pub fn await_tick(tick: Int) -> ScriptStep { :read_until("\"tick\":{tick}}\n") }

// The steps of a node that waits for a tick, and answers with these lines.
pub fn answer(tick: Int, lines: Str = "") -> List<ScriptStep> {
  [await_tick(tick), :stdout(lines + done_line(tick))]
}

// The same, but the lines follow its `done`, in the same write.
pub fn answer_late(tick: Int, lines: Str) -> List<ScriptStep> {
  [await_tick(tick), :stdout(done_line(tick) + lines)]
}

// A node that takes these steps, and then exits when its input ends.
pub fn node(steps: List<ScriptStep>) -> Script { Script { steps: steps + [:read_to_end] } }

// The next processes that the command `node` starts will play these, in order.
pub fn queue_nodes(scripts: [Script]) {
  for script in scripts { Exec.register_once("node", script) }
}

// Runs two ticks of a seed with no kills or partitions, with one node for each script.
pub fn run_two_ticks(scripts: [Script]) -> CommandResult {
  queue_nodes(scripts)
  run_command(
    "run --seed 1 --nodes {scripts.size} --ticks 2 --without kill --without partition node"
  )
}

// Plays a plan, with one script for each start of a node.
pub fn play_plan(plan: Str, scripts: [Script], options: Str = "") -> CommandResult {
  write_file("a.plan", plan)
  queue_nodes(scripts)
  run_command("play {options} a.plan node")
}
