import ./erratic
import ./made_up { committed, led }
import ./plan { Step }
import ./run { Reply }
import ./schedule { Setup }
import ./seeded_plan

type FewNodes = Size where 2 <= it <= 4
type Rarity = Size where 3 <= it <= 30

fn is_subsequence(part: [Step], whole: [Step]) -> Bool {
  var matched = 0
  for step in whole {
    if part.get(matched) == step { matched += 1 }
  }

  matched == part.size
}

fn has_same_kind(one: Run, other: Run) -> Bool {
  (one.failure(), other.failure()) is (some(:violation(a)), some(:violation(b)))
    and (a is :two_leaders(_)) == (b is :two_leaders(_))
}

test "a shrunk plan shows the violation in its last tick, and needs each of its steps" (
  seed: u64,
  node_count: FewNodes,
  rarity: Rarity,
) {
  setup = Setup { seed, node_count }
  seeded = erratic.play(Run.new(setup), 30, rarity)
  given = plan.read(seeded_plan.of_run(setup, seeded.history.events, 30).text())
  found = shrink(given, tried => erratic.play(Run.of_plan(tried), tried.ticks, rarity))
  expect (found is :violation(_)) == (seeded.failure() is some(:violation(_)))

  :violation(smallest) = found else return
  shrunk = plan.read(smallest.text())
  replayed = erratic.play(Run.of_plan(shrunk), shrunk.ticks, rarity)
  expect has_same_kind(replayed, seeded) and replayed.now == shrunk.ticks - 1
  expect shrunk.seeds == given.seeds and is_subsequence(shrunk.steps, given.steps)
  for at in 0..shrunk.steps.size {
    var shorter = copy shrunk
    shorter.steps.remove(at)
    expect not has_same_kind(erratic.play(Run.of_plan(shorter), shorter.ticks, rarity), seeded)
  }
}

// Plays a plan with nodes that lead term 1 when they're given "lead". "split" commits the node's
// own number, and "crash" crashes it, unless that node has been given "safe".
fn obey(tried: Plan) -> Run {
  var safe = Set<Size>()
  made_up.play(Run.of_plan(tried), tried.ticks, (round, node) => {
    var reply = Reply {}
    for input in round.inputs[node] {
      :submit(submit) = input else continue
      match submit.entry {
        "lead" => reply.outputs.push(led(1))
        "safe" => safe.add(node)
        "split" if not safe.has(node) => reply.outputs.push(committed(1, ["{node}"]))
        "crash" if not safe.has(node) => reply.trouble = "crashed"
        else => {}
      }
    }

    reply
  })
}

// The shrunk plan from its `ticks` line on, with commas between the lines, or why there's none.
fn shrunk_steps(steps: Str) -> Text {
  match shrink(plan.read("seeds 1 2\nticks 9\n{steps.replace(", ", "\n")}"), obey) {
    :violation(shrunk) => shrunk.text().lines()[1..].join(", ")
    :passed => "passed"
    :broken_node(tick, node, trouble) => "n{node} {trouble} in tick {tick}"
  }
}

test shrunk_steps {
  "1 submit n0 lead"                                      => "passed"
  "1 submit n0 crash, 2 submit n0 lead, 2 submit n1 lead" => "n0 crashed in tick 1"
  "1 submit n0 lead, 1 submit n0 crash, 1 submit n1 lead" => "ticks 2, 1 submit n0 lead, 1 submit n1 lead"

  // Without "safe", a try ends in a crash or the other kind of violation. It can go once they have.
  "0 submit n0 lead, 0 submit n0 safe, 1 submit n0 crash, 5 submit n1 lead" =>
    "ticks 6, 0 submit n0 lead, 5 submit n1 lead"
  "0 submit n0 safe, 1 submit n0 split, 1 submit n1 split, 4 submit n0 lead, 5 submit n1 lead" =>
    "ticks 6, 4 submit n0 lead, 5 submit n1 lead"
  "1 submit n0 split, 2 submit n0 lead, 3 submit n1 split, 4 submit n1 lead" =>
    "ticks 4, 1 submit n0 split, 3 submit n1 split"
}
