// Reading and saving a plan's file.
import server/scenarios { read_file, run_command, write_file }
import /src/main { with_tool }
import ./scripted { answer, leader, node }

with scenarios

test "a plan that's wrong or missing exits with 2, and starts no node" {
  (arguments, message) = each(
    ("bad.plan node", "line 4: an entry has only letters and digits"),
    ("missing.plan node", "can't read the plan"),
    ("bad.plan", "PROGRAM is needed"),
  )
  subcommand = each("play", "shrink")

  with_tool(() => {
    write_file("bad.plan", concat(["seeds 1\nticks 9\n# ", [0xff], "\n8 submit n0 ", [0xff]]))
    result = run_command("{subcommand} {arguments}")
    expect result.exit_code == 2 and result.stdout == "" and result.stderr.contains(message)
    expect Exec.calls.is_empty()
  })
}

test "runs that pass leave the plan's file alone" {
  with_tool(() => {
    write_file("a.plan", "mine")
    Exec.register("node", node(answer(0)))
    expect run_command("run --seed 1 --runs 2 --ticks 1 --save a.plan node").exit_code == 0
    expect read_file("a.plan") == "mine"
  })
}

test "a plan that can't be saved exits with 2, and the report is still printed" {
  with_tool(() => {
    Exec.register("node", node(answer(0, leader)))
    result = run_command("run --seed 1 --save missing/a.plan node")
    expect result.exit_code == 2 and result.stderr.contains("can't save the plan")
    expect result.stdout == run_command("run --seed 1 node").stdout
  })
}
