// The `shrink` command. shrink.tests has the search that it makes.
import exec { Script, ScriptStep }
import server/scenarios { CommandResult, run_command, write_file }
import /src/main { with_tool }
import ./scripted { answer, answer_late, leader, node, queue_nodes, two_ticks }

with scenarios

test "shrink gives each try its limits, and a violation may need no steps" {
  (options, exit_code, stdout) = each(
    ("--timeout 30s", 0, "seeds 1 2\nticks 1\n"),
    ("--timeout 30s --max-output 1", 3, ""),
    ("", 3, ""),
  )

  with_tool(() => {
    write_file("a.plan", "seeds 1 2\nticks 9\n0 submit n0 a\n5 kill n0 0\n")
    slow: List<ScriptStep> = [:sleep(20s), :stdout(" ".repeat(1_000_000))]
    Exec.register("node", node(slow + answer(0, leader)))
    result = run_command("shrink {options} a.plan node")
    expect Int(result.exit_code) == exit_code and result.stdout == stdout
  })
}

test "shrink says so if the nodes are broken" {
  with_tool(() => {
    write_file("two.plan", two_ticks)
    Exec.register("node", Script { code: 7 })
    expect run_command("shrink two.plan node") == CommandResult {
      exit_code: 3,
      stderr: "leadercheck: can't shrink a plan that fails at tick 0: n0 exited with code 7\n",
    }
  })
}

// What a node does in one tick.
type Conduct = answers | leads | crashes | hangs | floods | babbles | skips_entry | babbles_late

fn conducted(first: Conduct, second: Conduct) -> Script {
  var steps = List<ScriptStep>()
  for tick, conduct in [first, second] {
    steps.append(match conduct {
      :answers => answer(tick)
      :leads => answer(tick, leader)
      :crashes => return Script { steps, code: 7 }
      :hangs => [:sleep(1h)]
      :floods => answer(tick, " ".repeat(1_000_000))
      :babbles => answer(tick, "\u{1b}".repeat(300) + "\n")
      :skips_entry => answer(tick, `{"type":"commit","index":2,"entries":[0]}` + "\n")
      :babbles_late => answer_late(tick, "\"bye\" \\ \u{202e}\n")
    })
  }

  node(steps)
}

test "shrink takes the given plan just as play does" (
  n0: (Conduct, Conduct),
  n1: (Conduct, Conduct),
) {
  with_tool(() => {
    write_file("a.plan", two_ticks)
    for _ in 0..2 { queue_nodes([conducted(n0.0, n0.1), conducted(n1.0, n1.1)]) }

    played = run_command("play --max-output 1 --timeout 1s a.plan node")
    shrunk = run_command("shrink --max-output 1 --timeout 1s a.plan node")
    failure = played.stdout.lines()[0].trim_prefix("plan: FAILED ")
    match played.exit_code {
      0 => expect shrunk
        == CommandResult { exit_code: 2, stderr: "leadercheck: the plan shows no violation\n" }
      1 => expect shrunk.exit_code == 0 and shrunk.stdout.starts_with("seeds 1 2\n")
      else => expect shrunk == CommandResult {
        exit_code: 3,
        stderr: "leadercheck: can't shrink a plan that fails {failure}\n",
      }
    }
  })
}
