// The command line. The other tests that run main are in end_to_end/, and use these scenes.
import exec { Script }
import server/scenarios { CommandResult, run_command }
import ./end_to_end/scripted { run_two_ticks }

with scenarios

// Runs a scene on a simulated machine that has the checker installed.
pub fn with_tool(scene: fn()) { scenarios.run(main, autostart: false, scene) }

// The same, where the checker can also start itself as the sample node.
pub fn with_sample_node(scene: fn()) {
  scenarios.run(main, autostart: false, other_programs: _ => main(), scene)
}

test "a program that can't start, or a bad option, exits with 2" {
  with_tool(() => {
    expect run_two_ticks([Script { runnable: false }]) == CommandResult {
      exit_code: 2,
      stderr: "leadercheck: can't start node: it isn't a program\n",
    }

    for option in [
      "--nodes 0", "--ticks 0", "--runs 0", "--seed -1", "--timeout 0s", "--without rain",
    ] {
      expect run_command("run {option} node").exit_code == 2
    }
  })
}

test "each command that runs nodes has the limits in its help" {
  subcommand = each("run", "play", "shrink")
  with_tool(() => {
    expect run_command("{subcommand} --help").stdout.contains("""
        --timeout DURATION  the real time that a node has to finish a tick (10s by default)
        --max-output MB     the megabytes that a node may write in a tick (16 by default)

      """)
  })
}
