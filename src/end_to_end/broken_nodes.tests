// Nodes that crash, hang or break the protocol.
import exec { Script }
import server/scenarios
import /src/lines { done_line }
import /src/main { with_tool }
import ./scripted { answer, answer_late, leader, node, run_two_ticks }

with scenarios

test "a node that crashes, hangs or talks nonsense exits with 3" {
  (script, trouble) = each(
    (Script { steps: answer(0), code: 9 }, "exited with code 9"),
    (node(answer(0)), "didn't finish the tick within 10s"),
    (node(answer(0, "hello\n")), "wrote a line that isn't in the protocol"),
    (node(answer(0) + answer_late(1, "hello\n")), "wrote a line that isn't in the protocol"),
    (node([:stdout(done_line(5))]), "answered tick 0 with done for tick 5"),
  )

  with_tool(() => {
    result = run_two_ticks([node(answer(0) + answer(1)), script])
    expect result.exit_code == 3 and result.stdout.contains(trouble)
  })
}

test "a node that crashes before the end of a line doesn't hide a split brain" {
  with_tool(() => {
    crashes = Script { steps: [:stdout(leader.trim())], code: 9 }
    result = run_two_ticks([node(answer(0, leader)), crashes])
    expect result.exit_code == 1 and result.stdout.contains("n0 and n1 were both leader of term 4")
  })
}

test "a key with half of a surrogate pair is refused" {
  with_tool(() => {
    save = `{"type":"save","key":"\ud800","value":1}` + "\n"
    result = run_two_ticks([node(answer(0, save) + answer(1))])
    expect result.exit_code == 3
      and result.stdout.contains("(its key has half of a surrogate pair)")
  })
}
