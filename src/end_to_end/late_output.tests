// What a node writes after its `done`, and how it ends when the run is over. kills.tests has kills.
import exec { Script }
import server/scenarios
import /src/lines { commit_line }
import /src/main { with_tool }
import ./scripted { answer, answer_late, leader, node, run_two_ticks }

with scenarios

test "a report that follows a done is judged, at whichever tick and however it's timed" {
  steps = each(
    answer_late(0, leader) + answer(1),
    answer(0) + answer_late(1, leader),
    answer(0) + answer(1) + [:sleep(500ms), :stdout(leader)],
    answer(0) + answer(1) + [:read_to_end, :stdout(leader.trim())],
    answer(0) + answer_late(1, leader) + [:sleep(1h)],
  )

  with_tool(() => {
    result = run_two_ticks([node(steps), node(steps)])
    expect result.exit_code == 1 and result.stdout.contains("--seed 1 --nodes 2 --ticks 2 ")
    expect result.stdout.starts_with(
      "seed 1: FAILED at tick 1: n0 and n1 were both leader of term 4\n"
    )
  })
}

test "a commit that follows the last done is compared" {
  (entry, exit_code, outcome) = each(
    ("a", 0, "seed 1: ok (0 elections won, 1 entry committed,"),
    ("b", 1, "seed 1: FAILED at tick 1: committed logs first differ at index 1:"),
  )

  with_tool(() => {
    result = run_two_ticks([
      node(answer(0, commit_line(1, "a")) + answer(1)),
      node(answer(0) + answer_late(1, commit_line(1, entry))),
    ])
    expect Int(result.exit_code) == exit_code and result.stdout.starts_with(outcome)
  })
}

test "a node may ignore the end of its input, or fail at it" {
  ticks = answer(0) + answer(1)
  (script, limit) = each(
    (node(ticks + [:sleep(1h)]), 2s),
    (Script { steps: ticks + [:read_to_end], code: 1 }, 500ms),
  )

  with_tool(() => {
    started = Clock.monotonic()
    expect run_two_ticks([script, script, script]).exit_code == 0
    expect Clock.monotonic() - started < limit
  })
}
