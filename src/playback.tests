import ./erratic
import ./history { Action }
import ./made_up { sent }
import ./protocol { Output }
import ./run { Reply, Run }

// Plays three ticks with two nodes, which send each entry that they're given to n1. Returns the
// numbers of the unused steps, counting from 1, and all that the nodes were given.
fn outcome(steps: Str) -> (List<Int>, Text) {
  var given = List<Text>()
  state = made_up.play(Run.of_plan(plan.read("seeds 7 8\nticks 3\n{steps}")), 3, (round, node) => {
    var outputs = List<Output>()
    for input in round.inputs[node] {
      match input {
        :init(init) => if round.tick > 0 { given.push("{round.tick}:n{node}={init.seed}") }
        :message(incoming) => given.push("{round.tick}:{incoming.body.decode<Text>()}")
        :submit(submit) => outputs.push(sent(1, submit.entry))
        :tick(_) => {}
      }
    }

    Reply { outputs }
  })

  expect state.failure() is none
  :planned(playback) = state.source else panic("it's a plan's run")
  numbers = List.filled_by(playback.plan.steps.size, at => at + 1)
  (numbers.filter(number => not playback.used.has(number - 1)), given.join(" "))
}

test outcome {
  ""                                     => ([], "")
  "0 submit n0 b\n0 submit n0 a"         => ([], "1:b 1:a")

  // A fault picks its message by tick, link and number.
  "0 drop n0 n1 2\n0 submit n0 a\n0 submit n0 b\n0 submit n1 c\n1 submit n0 d\n1 submit n0 e" =>
    ([], "1:a 1:c 2:d 2:e")
  "0 submit n0 a\n1 submit n0 b\n1 drop n0 n1 1" => ([], "1:a")
  "0 submit n0 a\n0 submit n0 b\n0 delay n0 n1 1 1" => ([], "2:a 2:b")
  "0 submit n0 a\n0 submit n0 b\n0 reorder n0 n1 1 1" => ([], "1:b 2:a")
  "0 submit n0 a\n0 duplicate n0 n1 1 1" => ([], "1:a 2:a")
  "0 submit n0 a\n0 delay n0 n1 1 72057594037927936" => ([], "")
  "0 drop n0 n1 1\n1 submit n0 a\n1 drop n0 n1 2\n1 drop n1 n0 1" => ([1, 3, 4], "2:a")

  // A tick has its own order, whatever the plan's.
  "0 kill n0 1\n0 submit n0 a\n0 submit n0 b\n0 drop n0 n1 2" => ([4], "1:a")
  "0 kill n0 0\n1 kill n0 9\n1 submit n0 a\n1 restart n0 5" => ([], "1:n0=5 2:a")
  "0 kill n0 0\n0 kill n1 0\n2 restart n1 4\n2 restart n0 5" => ([], "2:n0=5 2:n1=4")
  "0 kill n0 0\n0 restart n0 5\n1 submit n0 a\n1 kill n0 0" => ([2, 3, 4], "")
  "1 restart n0 5"                       => ([1], "")
  "0 submit n0 a\n1 submit n0 b\n1 partition n0 | n1\n2 heal" => ([], "2:b")
  "0 partition n0 | n1\n1 heal\n2 heal"  => ([3], "")
  "0 heal\n1 partition n0 | n1\n2 partition n0 | n1" => ([1], "")
}

test "nodes start with the plan's seeds, and restart in the plan's order" {
  var playback = Playback.new(
    plan.read("seeds 7 8\nticks 2\n0 kill n0 0\n0 kill n1 0\n1 restart n1 4\n1 restart n0 5")
  )
  expect playback.agenda(0).starts == [Start { node: 0, seed: 7 }, Start { node: 1, seed: 8 }]
  expect playback.agenda(1).starts == [Start { node: 1, seed: 4 }, Start { node: 0, seed: 5 }]
}

type Few = Size where it <= 2

type Drawn =
  | next_tick
  | heal
  | isolate(Few)
  | restart(Few, seed: u32)
  | submit(Few)
  | kill(Few, Few)
  | drop(Few, Few, Few)
  | delay(Few, Few, Few)
  | reorder(Few, Few, Few)
  | duplicate(Few, Few, Few)

fn words(drawn: Drawn) -> Text? {
  match drawn {
    :next_tick => none
    :heal => "heal"
    :isolate(node) => "partition n{node} | n{(node + 1) % 3} n{(node + 2) % 3}"
    :restart(node, seed) => "restart n{node} {seed}"
    :submit(node) => "submit n{node} a"
    :kill(node, count) => "kill n{node} {count}"
    :drop(from, to, skip) => "drop n{from} n{to} {skip + 1}"
    :delay(from, to, skip) => "delay n{from} n{to} {skip + 1} 2"
    :reorder(from, to, skip) => "reorder n{from} n{to} {skip + 1} 2"
    :duplicate(from, to, skip) => "duplicate n{from} n{to} {skip + 1} 2"
  }
}

// A step that clashes with an earlier one moves on to the next tick.
fn plan_of(steps: [Drawn]) -> Plan {
  var text = "seeds 1 2 3\nticks {steps.size + 4}\n", tick = 0
  for drawn in steps {
    line = words(drawn) else {
      tick += 1
      continue
    }

    _ = plan.read("{text}{tick} {line}\n") catch _ { tick += 1 }
    text.add("{tick} {line}\n")
  }

  plan.read(text)
}

fn is_from_step(action: Action) -> Bool {
  match action {
    :partitioned(_) | :healed | :restarted(_) | :killed(_) | :submitted(_, _) => true
    :sent(_, fate) => fate is not :on_time | :dropped(:sender_killed)
    else => false
  }
}

test "in any plan, each used step leaves one event, and the others change nothing" (
  steps: List<Drawn>,
) {
  whole = plan_of(steps)
  state = erratic.play(Run.of_plan(whole), whole.ticks, rarity: 1 << 40)
  :planned(playback) = state.source else panic("it's a plan's run")
  expect state.failure() is none
  expect state.history.events.count(event => is_from_step(event.action)) == playback.used.size

  used = Plan { ..whole, steps: playback.used.keys().sorted().map(at => whole.steps[at]) }
  expect erratic.play(Run.of_plan(used), used.ticks, rarity: 1 << 40).history.events
    == state.history.events
}
