// What a run is said to show, and the exit code that goes with it.
import server/scenarios { CommandResult, run_command }
import /src/lines { leader_line }
import /src/main { with_sample_node, with_tool }
import ./scripted { answer, leader, node, play_plan, queue_nodes, run_two_ticks }

with scenarios

test "two leaders exit with 1" {
  with_tool(() => {
    result =
      run_two_ticks([node(answer(0, leader) + answer(1)), node(answer(0) + answer(1, leader))])
    expect result.exit_code == 1
    expect result.stdout.starts_with(
      "seed 1: FAILED at tick 1: n0 and n1 were both leader of term 4\n"
    )
  })
}

test "sample nodes are killed and restarted as processes, and each seed gets a line" {
  with_sample_node(() => {
    result = run_command("run --seed 1 --runs 2 --nodes 3 --ticks 250 leadercheck sample-node")
    expect result.exit_code == 0 and result.stderr == ""
    expect result.stdout.lines().map(line => line.first_bytes(12))
      == ["seed 1: ok (", "seed 2: ok ("]
    expect Exec.signals.has(:kill) and Exec.calls.size > 6
  })
}

test "entries that are only spelled differently agree" {
  first = `{"type":"commit","index":1,"entries":[{"a":1,"b":"A"},2]}` + "\n"
  second = `{"entries":[ {"b":"\u0041", "a":1.0} ],"index":1,"type":"commit"}` + "\n"
  with_tool(() => {
    expect play_plan("seeds 1 2\nticks 3\n", [
      node(answer(0, first) + answer(1) + answer(2)),
      node(answer(0) + answer(1, second) + answer(2)),
    ])
      == CommandResult {
        stdout: "plan: ok (0 elections won, 2 entries committed, 0 partitions, 0 kills, 0 of 0 messages dropped, 0 of 0 steps unused)\n",
      }
  })
}

test "a split brain's stretch has all that came between, even for a term below 0" {
  across = `{"type":"send","to":1,"body":"across"}` + "\n"
  late = `{"type":"send","to":2,"body":"late"}` + "\n"
  saves = """
    \{"type":"save","key":"a","value":1}
    \{"type":"save","key":"b","value":2}

    """

  with_tool(() => {
    result = play_plan("seeds 1 2 3\nticks 9\n1 partition n0 | n1 n2\n1 kill n2 1\n2 heal\n", [
      node(answer(0, leader_line(-1)) + answer(1, across) + answer(2) + answer(3)),
      node(answer(0) + answer(1, late) + answer(2) + answer(3, leader_line(-1))),
      node(answer(0) + answer(1, saves)),
    ])
    expect result.exit_code == 1 and result.stdout == """
      plan: FAILED at tick 3: n0 and n1 were both leader of term -1

      Fault schedule:
        tick 1: partition n0 | n1 n2
        tick 1: n2 killed
        tick 2: partition healed

      Shortest stretch that shows it (11 events):
        tick 0: n0 is LEADER of term -1
        tick 1: partition n0 | n1 n2
        tick 1: #0 n0->n1 sent: "across"
        tick 1: #1 n1->n2 sent: "late"
        tick 1: n2 saved a: 1
        tick 1: n2 didn't live to save b
        tick 1: n2 killed
        tick 2: partition healed
        tick 2: #0 n0->n1 delivered: "across"
        tick 2: #1 n1->n2 dropped (receiver is down)
        tick 3: n1 is LEADER of term -1

      """
  })
}

test "seeds count on from the largest to 0, and a leader that repeats itself has won once" {
  commit = `{"type":"commit","index":1,"entries":[null]}` + "\n"
  with_tool(() => {
    for _ in 0..3 {
      queue_nodes([
        node(answer(0) + answer(1, leader_line(1)) + answer(2, leader_line(1)) + answer(3)),
        node(answer(0) + answer(1) + answer(2, commit) + answer(3)),
      ])
    }

    options = "--runs 3 --nodes 2 --ticks 4 --without kill --without partition"
    counts = "1 election won, 1 entry committed, 0 partitions, 0 kills, 0 of 0 messages dropped"
    expect run_command("run --seed 18446744073709551614 {options} node") == CommandResult {
      stdout: """
        seed 18446744073709551614: ok ({counts})
        seed 18446744073709551615: ok ({counts})
        seed 0: ok ({counts})

        """,
    }
  })
}
