// Nodes that crash, hang or break the protocol, and what doesn't count as that.
import exec { Script }
import server/scenarios { CommandResult }
import /src/lines { done_line, leader_line }
import /src/main { with_tool }
import ./scripted { answer, answer_late, leader, node, play_plan, run_two_ticks }

with scenarios

test "a node that crashes, hangs or talks nonsense exits with 3" {
  (script, trouble) = each(
    (Script { steps: answer(0), code: 9 }, "exited with code 9"),
    (node(answer(0)), "didn't finish the tick within 10s"),
    (node(answer(0, "hello\n")), "wrote a line that isn't in the protocol"),
    (node(answer(0) + answer_late(1, "hello\n")), "wrote a line that isn't in the protocol"),
    (node([:stdout(done_line(5))]), "answered tick 0 with done for tick 5"),
  )

  with_tool(() => {
    result = run_two_ticks([node(answer(0) + answer(1)), script])
    expect result.exit_code == 3 and result.stdout.contains(trouble)
  })
}

test "a node that crashes before the end of a line doesn't hide a split brain" {
  with_tool(() => {
    crashes = Script { steps: [:stdout(leader.trim())], code: 9 }
    result = run_two_ticks([node(answer(0, leader)), crashes])
    expect result.exit_code == 1 and result.stdout.contains("n0 and n1 were both leader of term 4")
  })
}

test "a key with half of a surrogate pair is refused" {
  with_tool(() => {
    save = `{"type":"save","key":"\ud800","value":1}` + "\n"
    result = run_two_ticks([node(answer(0, save) + answer(1))])
    expect result.exit_code == 3
      and result.stdout.contains("(its key has half of a surrogate pair)")
  })
}

test "a line may arrive in pieces" {
  with_tool(() => {
    pieces = node([:stdout(`{"type":"do`), :sleep(1s), :stdout("ne\",\"tick\":0}\r\n")] + answer(1))
    expect run_two_ticks([pieces]).exit_code == 0
  })
}

test "a message to nobody ends its node's output, and the other nodes are still heard" {
  lines = """
    \{"type":"save","key":"k","value":[1]}
    \{"type":"send","to":2,"body":0}
    \{"type":"leader","term":1}

    """

  with_tool(() => {
    scripts = [node(answer(0) + answer(1, lines)), node(answer(0) + answer(1, leader_line(1)))]
    expect play_plan("seeds 1 2\nticks 3\n", scripts) == CommandResult {
      exit_code: 3,
      stdout: """
        plan: FAILED at tick 1: n0 sent a message to n2, which doesn't exist

        Fault schedule:

        Events in that tick (2 of 2):
          tick 1: n0 saved k: [1]
          tick 1: n1 is LEADER of term 1

        """,
    }
  })
}
