// leadercheck run [OPTIONS] PROGRAM [ARGUMENT...]
// leadercheck play [OPTIONS] PLAN PROGRAM [ARGUMENT...]
// leadercheck shrink [OPTIONS] PLAN PROGRAM [ARGUMENT...]
// leadercheck sample-node [--bug BUG]
//
// Exits with 0 if every run passed, 1 for a violation, 2 if it couldn't do the check, and 3 if a
// node crashed, hung or broke the protocol. `shrink` exits with 0 if it printed a plan.
import cli
import exec
import io
import system
import ./event_log { Detail }
import ./limits { Limits }
import ./plan { Plan }
import ./processes { CannotStart, Processes }
import ./report
import ./run { Run }
import ./sample/node
import ./sample/raft { Bug }
import ./schedule { FaultKind, NodeCount, Setup }
import ./seeded_plan
import ./shrink

// Checks a consensus implementation for split brains and lost writes.
type Leadercheck =
  // run PROGRAM as each node, under faults
  | run(program: cli.Setting, arguments: cli.Rest, RunOptions, Limits, LogOptions)
  // run PROGRAM as each node, under just the steps in PLAN
  | play(plan: cli.File, program: cli.Rest, Limits, LogOptions)
  // print PLAN with only the steps that its violation needs
  | shrink(plan: cli.File, program: cli.Rest, Limits)
  // be a Raft node to try it on
  | sample_node(SampleOptions)

data RunOptions {
  seed: u64?,                // the first run's seed (default: a random one)
  runs: Count = 1,           // how many seeds to try, counting up, until one fails
  nodes: NodeCount = 5,      // the size of the cluster
  ticks: Count = 2000,       // the length of each run
  without: List<FaultKind>,  // leave out a kind of fault
  save: cli.File?,           // where to write the plan of a run that fails
}

data LogOptions {
  log: Detail = :nothing,  // what to log to standard error
}

data SampleOptions {
  bug: Bug?,  // a mistake to make
}

type Count = Int where it >= 1, "has to be at least 1"

Leadercheck is cli.Cli
RunOptions is cli.Cli { without as "--without FAULT", save as "--save FILE" }
LogOptions is cli.Cli { log as "--log DETAIL" }
SampleOptions is cli.Cli { bug as "--bug BUG" }

fn main() -> u8 {
  subcommand = cli.read<Leadercheck>("leadercheck") catch e { return cli.report(e) }
  match subcommand {
    :run(program, arguments, options, limits, logging) => with_nodes(
      [program.setting()] + arguments.settings(),
      command => run_seeds(command, options, limits, logging.log),
    )
    :play(file, program, limits, logging) => with_nodes(
      program.settings(),
      command => play_plan(command, file.path(), limits, logging.log),
    )
    :shrink(file, program, limits) =>
      with_nodes(program.settings(), command => shrink_plan(command, file.path(), limits))
    :sample_node(options) => {
      node.serve(options.bug) catch e { return io.report(2, "leadercheck: sample-node: {e}") }
      0
    }
  }
}

// Gives `work` the nodes' command, which is a program and its arguments. Returns 2 if it fails.
fn with_nodes(
  words: [system.Setting],
  work: fn(Command) -> u8 fails CannotStart | UnreadablePlan | plan.Refusal | io.Error,
) -> u8 {
  [program, ..] = words else return cli.report(cli.invalid("leadercheck", "PROGRAM is needed"))
  work(exec.any_program(program, words[1..].map(word => "{word}"))) catch e {
    match e {
      CannotStart(cause) => io.report(2, "leadercheck: can't start {program}: {cause.reason}")
      UnreadablePlan(unread) => io.report(2, "leadercheck: can't read the plan: {unread.cause}")
      plan.Refusal(refusal) =>
        io.report(2, "leadercheck: line {refusal.line}: {refusal.problem.message}")
      io.Error(cause) => io.report(2, "leadercheck: output was lost: {cause}")
    }
  }
}

fn run_seeds(command: Command, options: RunOptions, limits: Limits, detail: Detail) -> u8 {
  var seed = options.seed else u64(Random.below(1_000_000_000))
  for _ in 0..options.runs {
    setup = Setup { seed, node_count: options.nodes, without: copy options.without }
    state = drive_nodes(command, Run.new(setup), options.ticks, limits, detail)

    // The plan is saved first, so that it isn't lost if the report's reader has gone.
    var code = exit_code(state)
    if code != 0 and options.save is some(file) {
      text = seeded_plan.of_run(setup, state.history.events, state.now + 1).text()
      io.save_or_print(file.path(), add => add(text)) catch e {
        code = io.report(2, "leadercheck: can't save the plan: {e}")
      }
    }

    io.write_stdout(report.outcome(state, limits))
    if code != 0 { return code }
    seed = seed +% 1
  }

  0
}

fn play_plan(command: Command, path: Path, limits: Limits, detail: Detail) -> u8 {
  given = read_plan(path)
  state = drive_nodes(command, Run.of_plan(given), given.ticks, limits, detail)
  io.write_stdout(report.outcome(state, limits))
  exit_code(state)
}

fn shrink_plan(command: Command, path: Path, limits: Limits) -> u8 {
  outcome = shrink.shrink(
    read_plan(path),
    candidate => drive_nodes(command, Run.of_plan(candidate), candidate.ticks, limits, :nothing),
  )

  match outcome {
    :violation(shrunk) => {
      io.write_stdout(shrunk.text())
      0
    }
    :passed => io.report(2, "leadercheck: the plan shows no violation")
    :broken_node(tick, culprit, trouble) =>
      io.report(3, "leadercheck: {report.cannot_shrink(tick, culprit, trouble)}")
  }
}

type UnreadablePlan { cause: io.Error }

// Bytes that aren't UTF-8 do no harm in a comment, and anywhere else their line is refused.
fn read_plan(path: Path) -> Plan {
  bytes = io.read(path) catch cause { fail UnreadablePlan { cause } }
  plan.read(bytes.utf8_lossy())
}

// Carries out a run on fresh processes, until it has had this many ticks or has failed.
fn drive_nodes(
  command: Command,
  take state: Run,
  ticks: Int,
  limits: Limits,
  detail: Detail,
) -> Run {
  var nodes = Processes.new(command, limits)
  while state.now < ticks and state.failure() is none {
    logged = state.history.events.size
    state.play_tick(round => nodes.exchange(round))
    event_log.log(state.history.events[logged..], state.source.seed(), detail)
  }

  if state.failure() is none {
    logged = state.history.events.size
    state.finish(nodes.finish())
    event_log.log(state.history.events[logged..], state.source.seed(), detail)
  }

  nodes.stop_all()
  state
}

fn exit_code(state: Run) -> u8 {
  match state.failure() else return 0 {
    :violation(_) => 1
    :broken_node(_, _) => 3
  }
}
