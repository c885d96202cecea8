// Nodes that are killed and restarted.
import exec { Script, ScriptStep }
import json
import server/scenarios { CommandResult, read_file, run_command }
import /src/lines { commit_line, done_line }
import /src/main { with_tool }
import /src/protocol
import /src/schedule { Schedule, Setup }
import ./scripted { answer, answer_late, leader, node, play_plan, queue_nodes, two_ticks }

with scenarios

// The first seed that, in four ticks of three nodes, kills n2 in tick 1 and restarts it in tick 3,
// and has no other kill and no partition.
fn killing_seed() -> u64 {
  var seed: u64 = 0
  loop {
    var schedule = Schedule.new(Setup { seed, node_count: 3 })
    agendas = List.filled_by(4, tick => schedule.agenda(tick))
    if agendas.all(agenda => agenda.network is none)
        and agendas.map(agenda => agenda.kills.keys()) == [[], [2], [], []]
        and agendas.map(agenda => agenda.starts.size) == [3, 0, 0, 1] {
      return seed
    }

    seed += 1
  }
}

// Runs up to four ticks of three nodes, of which n2 is killed in tick 1 and restarted in tick 3.
// Plans and seeds place a kill in different ways, so the test is run with each. A seed's output is
// returned as if it were a plan's.
fn run_with_kill(ticks: Int, scripts: [Script]) -> CommandResult {
  is_planned = each(true, false)
  if is_planned {
    var plan = "seeds 1 2 3\nticks {ticks}\n"
    if ticks > 1 { plan.add("1 kill n2 0\n") }
    if ticks > 3 { plan.add("3 restart n2 9\n") }
    return play_plan(plan, scripts, "--log faults")
  }

  seed = killing_seed()
  queue_nodes(scripts)
  result = run_command("run --seed {seed} --nodes 3 --ticks {ticks} --log faults node")
  CommandResult {
    ..result,
    stdout: result.stdout.replace("seed {seed}: ", "plan: "),
    stderr: result.stderr.replace(" seed={seed} ", " "),
  }
}

// Three nodes, of which n0 writes `first` in tick 0, and n2 plays this script.
fn cluster(first: Str, n2: Script) -> List<Script> {
  [node(answer(0, first) + answer(1) + answer(2)), node(answer(0) + answer(1) + answer(2)), n2]
}

// Runs three ticks in which n0 leads term 4, and n2 is killed in tick 1 after it writes `late`.
fn kill_after(late: Str) -> CommandResult {
  run_with_kill(3, cluster(leader, node(answer(0) + answer_late(1, late))))
}

test "a report that follows a killed node's done is judged" {
  late = each(leader, leader.trim())
  with_tool(() => {
    result = kill_after(late)
    expect result.exit_code == 1
    expect result.stdout.starts_with(
      "plan: FAILED at tick 1: n0 and n2 were both leader of term 4\n"
    )
  })
}

test "a killed node keeps the save before a late report, and the send after it is a drop" {
  with_tool(() => {
    result = kill_after("""
      \{"type":"save","key":"term","value":5}
      \{"type":"leader","term":5}
      \{"type":"send","to":0,"body":1}

      """)
    expect result.exit_code == 0
      and result.stderr.lines()[1..] == [
        "info: leader tick=1 node=n2 term=5",
        `info: dropped tick=1 message=0 from=n2 to=n0 reason="sender_killed" body=json:1`,
        "info: killed tick=1 node=n2",
      ]
  })
}

test "a killed node answers for its whole lines, and not for one that the kill cut short" {
  (late, exit_code, outcome) = each(
    (`{"type":"lea`, 0, "plan: ok"),
    ("hello\n", 3, "n2 wrote a line that isn't in the protocol"),
    (done_line(1), 3, "n2 wrote an extra done, for tick 1"),
  )

  with_tool(() => {
    result = kill_after(late)
    expect Int(result.exit_code) == exit_code and result.stdout.contains(outcome)
  })
}

test "every node that a tick kills has its late report judged" {
  with_tool(() => {
    script = node(answer_late(0, leader))
    expect play_plan(two_ticks + "0 kill n1 0\n0 kill n0 0\n", [script, script]).stdout
      .starts_with("plan: FAILED at tick 0: n0 and n1 were both leader of term 4\n")
  })
}

test "however a node's process ends, its last report counts exactly when it's whole" {
  report = each(copy leader, commit_line(1, "b"))
  written = each(0..report.size + 1)
  last_words: List<ScriptStep> = [:stdout(report[..written])]

  // Each ending has the exit code of a run with no violation.
  (ending, ticks, usual_code) = each(
    (Script { steps: last_words, code: 9 }, 1, 3),
    (Script { steps: answer(0) + last_words }, 2, 3),
    (node(answer(0) + answer_late(1, report[..written])), 3, 0),
    (Script { steps: answer(0) + [:read_to_end] + last_words }, 1, 0),
    (node(answer(0) + last_words + [:sleep(1h)]), 1, 0),
  )

  with_tool(() => {
    result = run_with_kill(ticks, cluster(leader + commit_line(1, "a"), ending))
    expect result.exit_code == if written >= report.trim().size { 1 } else { usual_code }
  })
}

// The parts of a JSON string, as a node may spell them.
table Piece | spelling: Literal {
  letter    | "k"
  accent    | "é"
  quote     | `\"`
  backslash | `\\`
  nul       | `\u0000`
  newline   | `\n`
  unknown   | `\ufffd`
  pair      | `\ud83d\ude00`
  half      | `\ud83d`
}

fn spell(pieces: [Piece]) -> Text { "\"{pieces.map(piece => "{piece.spelling}").join("")}\"" }

test "a restarted node gets back just what it saved, unless a key was refused" (
  saves: List<(List<Piece>, List<Piece>)>,
) {
  lines = saves.map(
    ((key, value)) => "\{\"type\":\"save\",\"key\":{spell(key)},\"value\":{spell(value)}}\n"
  )
  members = saves.map(((key, value)) => "{spell(key)}:{spell(value)}")

  with_tool(() => {
    steady = node(answer(0) + answer(1) + answer(2) + answer(3))
    saver = node(answer(0, lines.join("")) + answer(1))
    result = run_with_kill(4, [steady, steady, saver, node(answer(3))])
    if result.exit_code == 0 {
      :init(init) = json.decode<protocol.Input>(Exec.stdin_of(3).lines()[0]) else panic("no init")
      expect json.normalize(json.encode(init.saved)) == json.normalize("\{{members.join(",")}}")
    } else {
      expect result.exit_code == 3 and saves.any(((key, _)) => key.has(:half))
    }
  })
}

test "the plan of a run that fails is saved with its kill, and plays the same failure" {
  // The last two only fail in tick 1 if the plan has that tick's kill.
  (steps, exit_code, ticks) = each(
    (answer(0, leader), 1, 1),
    (answer(0), 3, 2),
    (answer(0) + answer_late(1, leader), 1, 2),
    (answer(0) + answer_late(1, "hello\n"), 3, 2),
  )

  with_tool(() => {
    for _ in 0..2 { queue_nodes(cluster(leader, node(steps))) }
    seed = killing_seed()
    seeded = run_command("run --seed {seed} --nodes 3 --ticks 3 --save a.plan node")
    planned = run_command("play a.plan node")
    expect Int(seeded.exit_code) == exit_code and planned.exit_code == seeded.exit_code
    expect read_file("a.plan") is some(text) and text.lines()[1] == "ticks {ticks}"
    expect planned.stdout.lines()[0] == seeded.stdout.lines()[0].replace("seed {seed}", "plan")
  })
}
