// leadercheck run [OPTIONS] PROGRAM [ARGUMENT...]
// leadercheck sample-node [--bug BUG]
//
// Exits with 0 if every run passed, 1 for a violation, 2 if it couldn't do the check, and 3 if a
// node crashed, hung or broke the protocol.
import cli
import exec
import io
import ./event_log
import ./processes { CannotStart, Limits, Processes, default_limits }
import ./report
import ./run { Run }
import ./sample/node
import ./sample/raft { Bug }
import ./schedule { FaultKind, NodeCount, Setup }

// Checks a consensus implementation for split brains and lost writes.
type Leadercheck =
  // run PROGRAM as each node, under faults
  | run(program: cli.Setting, arguments: cli.Rest, Options)
  // be a Raft node to try it on
  | sample_node(SampleOptions)

data Options {
  seed: u64?,  // the first run's seed (default: a random one)
  runs: Count = 1,  // how many seeds to try, counting up, until one fails
  nodes: NodeCount = 5,  // the size of the cluster
  ticks: Count = 2000,  // the length of each run
  without: List<FaultKind>,  // leave out a kind of fault
  timeout: Timeout = default_limits.timeout,  // the real time that a node has to finish a tick
  max_output: Count = default_limits.output_mb,  // the megabytes that a node may write in a tick
  log: event_log.Detail = :nothing,  // what to log to standard error
}

data SampleOptions {
  bug: Bug?,  // a mistake to make
}

type Count = Int where it >= 1, "has to be at least 1"
type Timeout = Duration where it > 0s, "has to be more than 0s"

Leadercheck is cli.Cli
SampleOptions is cli.Cli { bug as "--bug BUG" }

Options is cli.Cli {
  without as "--without FAULT",
  timeout as "--timeout DURATION",
  max_output as "--max-output MB",
  log as "--log DETAIL"
}

fn Options.limits(self) -> Limits { Limits { timeout: @timeout, output_mb: @max_output } }

fn play(command: Command, setup: Setup, options: Options) -> Run {
  var state = Run.new(setup), nodes = Processes.new(command, options.limits())
  while state.now < options.ticks and state.failure() is none {
    logged = state.history.events.size
    state.play_tick(round => nodes.exchange(round))
    event_log.log(state.history.events[logged..], setup.seed, options.log)
  }

  if state.failure() is none {
    logged = state.history.events.size
    state.finish(nodes.finish())
    event_log.log(state.history.events[logged..], setup.seed, options.log)
  }

  nodes.stop_all()
  state
}

fn check(command: Command, options: Options) -> u8 {
  var seed = options.seed else u64(Random.below(1_000_000_000))
  for _ in 0..options.runs {
    state = play(
      command,
      Setup { seed, node_count: options.nodes, without: copy options.without },
      options,
    )
    io.write_stdout(report.outcome(state, options.limits()))
    if state.failure() is some(failure) {
      return if failure is :violation(_) { 1 } else { 3 }
    }

    seed = seed +% 1
  }

  0
}

fn main() -> u8 {
  subcommand = cli.read<Leadercheck>("leadercheck") catch e { return cli.report(e) }
  match subcommand {
    :run(program, arguments, options) => check(
      exec.any_program(program.setting(), arguments.texts()),
      options,
    ) catch e {
      match e {
        CannotStart(cause) =>
          io.report(2, "leadercheck: can't start {program.text()}: {cause.reason}")
        io.Error(cause) => io.report(2, "leadercheck: output was lost: {cause}")
      }
    }
    :sample_node(options) => {
      node.serve(options.bug) catch e { return io.report(2, "leadercheck: sample-node: {e}") }
      0
    }
  }
}
