// The time and the output that a node is allowed in a tick.
import exec { Script, ScriptStep }
import server/scenarios { CommandResult, start_command, wait }
import /src/lines { commit_line }
import /src/main { with_tool }
import ./scripted { answer, answer_late, leader, node, play_plan, run_two_ticks, two_ticks }

with scenarios

// Plays two ticks with two nodes, and lets each write 1 MB in a tick.
fn play_limited(scripts: [Script]) -> CommandResult {
  play_plan(two_ticks, scripts, "--max-output 1")
}

fn bulky_commit(index: Int, entry: Str) -> Text { " ".repeat(600_000) + commit_line(index, entry) }

// A node that takes this long over tick 0, and writes nothing but its dones.
fn idle_node(time: Duration) -> Script { node([ScriptStep.sleep(time)] + answer(0) + answer(1)) }

test "play blames a node that goes over a limit" {
  (option, step, trouble) = each(
    ("--timeout 2s", ScriptStep.sleep(3s), "didn't finish the tick within 2s"),
    (
      "--max-output 1",
      ScriptStep.stdout(" ".repeat(1_000_000)),
      "wrote more in one tick than --max-output allows",
    ),
  )

  with_tool(() => {
    script = node([step] + answer(0))
    expect play_plan("seeds 5\nticks 1\n", [script]).exit_code == 0
    expect play_plan("seeds 5\nticks 1\n", [script], option) == CommandResult {
      exit_code: 3,
      stdout: "plan: FAILED at tick 0: n0 {trouble}\n\nFault schedule:\n\nEvents in that tick (0 of 0):\n",
    }
  })
}

test "nodes work on a tick at the same time" {
  with_tool(() => {
    slow = node([ScriptStep.sleep(6s)] + answer(0) + answer(1))
    started = Clock.monotonic()
    expect run_two_ticks([slow, slow, slow]).exit_code == 0
    expect Clock.monotonic() - started < 7s
  })
}

test "wherever the checker is suspended, the run ends as it would have" {
  run_as_written()  // The other tests here try damaged arguments, and far more cheaply.
  (steps, outcome) = each(
    (answer(0) + answer(1), "seed 1: ok"),
    (answer(0), "seed 1: FAILED at tick 1: n0 didn't finish the tick within 10s"),
    (
      // The padding fills the pipe, so this report has to wait for the checker.
      answer(0) + answer(1) + [:read_to_end, :stdout(" ".repeat(300_000)), :stdout(leader)],
      "seed 1: FAILED at tick 1: n0 and n1 were both leader of term 4",
    ),
  )
  suspend_after = each(0..60) * 1ms

  with_tool(() => {
    Exec.register("node", node(steps))
    checker = start_command("run --seed 1 --nodes 2 --ticks 2 --without kill node")
    wait(suspend_after)
    checker.signal(:stop)
    wait(1m)
    checker.signal(:cont)
    expect checker.wait_for_exit(11s) is not none and checker.stdout().starts_with(outcome)
  })
}

test "a report counts if its line ending is the last byte that fits, and not if it's the next" {
  (padding, exit_code, report) = each(
    (
      999_973,
      1,
      """
        plan: FAILED at tick 0: n0 and n1 were both leader of term 4

        Fault schedule:

        Shortest stretch that shows it (2 events):
          tick 0: n0 is LEADER of term 4
          tick 0: n1 is LEADER of term 4

        """,
    ),
    (
      999_974,
      3,
      """
        plan: FAILED at tick 0: n1 wrote more in one tick than --max-output allows

        Fault schedule:

        Events in that tick (1 of 1):
          tick 0: n0 is LEADER of term 4

        """,
    ),
  )

  with_tool(() => {
    bulky = " ".repeat(padding) + leader + " ".repeat(5000) + commit_line(1, "a")
    result = play_limited([node(answer(0, leader)), node(answer(0, bulky))])
    expect Int(result.exit_code) == exit_code and result.stdout == report
  })
}

test "bytes after a done aren't counted with the tick before, however slow another node is" {
  other = idle_node(each(0s, 500ms))
  with_tool(() => {
    steps = answer(0, bulky_commit(1, "a")) + [:stdout(bulky_commit(2, "b"))] + answer(1)
    expect play_limited([node(steps), other]) == CommandResult {
      stdout: "plan: ok (0 elections won, 2 entries committed, 0 partitions, 0 kills, 0 of 0 messages dropped, 0 of 0 steps unused)\n",
    }
  })
}

test "bytes after a done are counted with the next tick, however slow another node is" {
  other = idle_node(each(0s, 500ms))
  with_tool(() => {
    steps = answer_late(0, bulky_commit(1, "a")) + answer(1, bulky_commit(2, "b"))
    result = play_limited([node(steps), other])
    expect result.exit_code == 3 and result.stdout == """
      plan: FAILED at tick 1: n0 wrote more in one tick than --max-output allows

      Fault schedule:

      Events in that tick (1 of 1):
        tick 1: n0 COMMITTED from index 1: ["a"]

      """
  })
}
