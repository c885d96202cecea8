import ./history { Action, Event }
import ./made_up { committed, installed, led, saved, sent, without_faults }

fn calm_run() -> Run { Run.new(without_faults(3)) }

// Plays a tick in which each node writes these outputs.
fn Run.play(edit self, outputs: [List<Output>]) {
  self = made_up.play(self, @now + 1, (_, node) => Reply { outputs: outputs[node] })
}

test "a second leader of a term fails the run" {
  var run = calm_run()
  run.play([[led(1)], [], []])
  run.play([[led(1)], [led(2)], []])
  expect run.failure() is none
  run.play([[], [], [led(1)]])
  expect run.failure() == :violation(:two_leaders(1)) and run.now == 2
}

test "diverging commits fail the run" {
  var run = calm_run()
  run.play([[committed(1, ["a", "b"])], [committed(1, ["a"])], []])
  run.play([[], [committed(2, ["x"])], []])
  expect run.failure() == :violation(:diverged(2))
}

test "a node that breaks the protocol fails the run" {
  (output, trouble) = each(
    (committed(2, ["b"]), "committed index 2 before index 1"),
    (sent(3, "hi"), "sent a message to n3, which doesn't exist"),
  )

  var run = calm_run()
  run.play([[], [output], []])
  expect run.failure() == :broken_node(1, trouble)
}

test "a crash doesn't hide a violation in the same tick" {
  var run = calm_run()
  run.play_tick(_ => Map.of_pairs([
    (1, Reply { outputs: [led(1)] }),
    (0, Reply { outputs: [led(1)], trouble: "exited with code 1" }),
  ]))

  expect run.failure() == :violation(:two_leaders(1))
}

test "a kill can come anywhere after the last report" {
  outputs = [sent(0, "a"), led(1), sent(0, "b"), sent(0, "c")]
  expect List.filled_by(4, point => count_before_kill(outputs, 4, :drawn(u32(point))))
    == [2, 3, 4, 2]
}

test "what follows a done moves a kill only if it has a report" (number: u32) {
  point = KillPoint.drawn(number)
  outputs = [sent(0, "a"), sent(0, "b"), sent(0, "c"), led(1), sent(0, "d")]
  expect count_before_kill(outputs[..3], 2, point) == count_before_kill(outputs[..2], 2, point)
  expect count_before_kill(outputs, 2, point) == 4
}

test "a kill after a number of lines lets those out, or more to keep a report" {
  outputs = [sent(0, "a"), led(1), sent(0, "b"), sent(0, "c")]
  on_time = each(0..=4)
  expect List.filled_by(6, count => count_before_kill(outputs, on_time, :after(count)))
    == [2, 2, 2, 3, 4, 4]
  expect count_before_kill(outputs[2..], 2, :after(0)) == 0
}

test "a kill keeps a snapshot, and what came before it" (point: KillPoint) {
  outputs = [sent(0, "a"), installed(3), sent(0, "b")]
  expect count_before_kill(outputs, each(0..=3), point) >= 2
}

// Each node writes to every node in every tick, and then saves the tick. A body names its sender,
// its receiver and its tick.
fn chatter(round: Round, node: Node, node_count: Size) -> Reply {
  messages = List.filled_by(node_count, to => sent(to, "{node}>{to}@{round.tick}"))
  Reply { outputs: messages + [saved("tick", round.tick)] }
}

test "what the nodes are given agrees with the partitions, drops and saves on record" (seed: u64) {
  var run = Run.new(Setup { seed, node_count: 3 })
  var sides: List<Int> = [0, 0, 0], dropped = Set<Text>(), last_saves = Map<Node, Text>()
  for tick in 0..100 {
    seen = run.history.events.size
    var inputs = Map<Node, List<Input>>()
    run = made_up.play(run, tick + 1, (round, node) => {
      inputs[node] = round.inputs[node]
      chatter(round, node, 3)
    })

    saved_before = last_saves
    for event in run.history.events[seen..] {
      match event.action {
        :partitioned(partition) => sides = partition.sides
        :healed => sides = [0, 0, 0]
        :dropped(message, _) | :sent(message, :dropped(_)) => expect dropped.add(message.body)
        :saved(node, _, value) => last_saves[node] = value
        else => {}
      }
    }

    for node, received in inputs {
      for input in received {
        if input is :init(init) {
          expect init.saved.get("tick").map(value => value.json()) == saved_before.get(node)
        } else if input is :message(incoming) {
          expect incoming.body.text().starts_with("\"{incoming.from}>{node}@")
          expect sides[incoming.from] == sides[node] and not dropped.has(incoming.body.text())
        }
      }
    }
  }

  expect run.failure() is none and dropped.size == run.relay.dropped.size
}

test "the order that replies come in makes no difference" (seed: u64) {
  setup = Setup { seed, node_count: 3 }
  one = made_up.play(Run.new(setup), 50, (round, node) => chatter(round, node, 3))
  var other = Run.new(setup)
  for _ in 0..50 {
    other.play_tick(
      round => Map.of(round.inputs.keys().reversed(), node => (node, chatter(round, node, 3)))
    )
  }

  expect one.failure() is none and one.history.events == other.history.events
}

// The partitions, heals, kills and restarts that a schedule plans for a run's first 60 ticks.
fn planned(setup: Setup) -> List<Event> {
  var schedule = Schedule.new(setup), events = List<Event>()
  for tick in 0..60 {
    agenda = schedule.agenda(tick)
    var actions = List<Action>()
    if agenda.network is some(change) {
      actions.push(if change is :partition(partition) { :partitioned(partition) } else { :healed })
    }

    if tick > 0 {
      actions.append(agenda.starts.map(start => Action.restarted(start.node)))
    }

    for node, _ in agenda.kills { actions.push(:killed(node)) }
    events.append(actions.map(action => Event { tick, action }))
  }

  events
}

test "a run has the faults that its seed planned, whatever the nodes write" (
  seed: u64,
  is_silent: Bool,
) {
  setup = Setup { seed, node_count: 3 }
  run = made_up.play(Run.new(setup), 60, (round, node) => {
    if is_silent { Reply {} } else { chatter(round, node, 3) }
  })

  var links = Schedule.new(setup), faults = List<Event>()
  for event in run.history.events {
    match event.action {
      :partitioned(_) | :healed | :restarted(_) | :killed(_) => faults.push(event)
      :sent(message, fate) if fate != :dropped(:sender_killed) =>
        expect fate == links.fate(message.from, message.to)
      else => {}
    }
  }

  expect run.failure() is none and faults == planned(setup)
}

test "each message arrives at the ticks that its fate on record gives" (seed: u64) {
  setup = Setup { seed, node_count: 2, without: [:partition, :kill] }
  run = made_up.play(Run.new(setup), 60, (round, node) => chatter(round, node, 2))
  expect run.failure() is none

  var expected = List<(Tick, MessageId)>(), seen = List<(Tick, MessageId)>()
  var stalls = Map<(Node, Node), Tick>()
  for event in run.history.events {
    if event.action is :delivered(message) { seen.push((event.tick, message.id)) }
    :sent(message, fate) = event.action else continue
    link = (message.from, message.to)
    soonest = max(event.tick + 1, stalls.get(link) else 0)
    ticks: List<Tick> = match fate {
      :on_time => [soonest]
      :dropped(_) => []
      :delayed(lag) => [max(soonest, event.tick + 1 + lag)]
      :reordered(lag) => [soonest + lag]
      :duplicated(lag) => [soonest, soonest + lag]
    }

    if fate is :delayed(_) { stalls[link] = ticks[0] }
    for tick in ticks {
      if tick < 60 { expected.push((tick, message.id)) }
    }
  }

  expect seen == expected.sorted()
}

type Few = Size where it <= 2
type FewEntries = List<Few> where it.size <= 4
type Low = Int where 1 <= it <= 12

// A `skip` leaves a gap of one, and a commit starts `back` below that. An entry of 0 is "x", and
// any other is named for its index, so that most of them agree.
type Move = snapshot(Low) | top_snapshot | commit(back: Low, FewEntries) | skip

// A plain model of the rules, which keeps each commit's (index, entry) pairs in one list.
test "commits and snapshots are judged as a plain model judges them, across restarts" (
  moves: List<(Few, Move)>,
) {
  // Every node is killed in every tick, as early as it can be.
  var text = "seeds 1 2 3\nticks {moves.size + 1}\n"
  for tick in 0..moves.size {
    for node in 0..3 {
      text.add("{tick} restart n{node} 1\n{tick} kill n{node} 0\n")
    }
  }

  var run = Run.of_plan(plan.read(text))
  var reached: [List<Int>; 3] = [[0], [0], [0]], said = List<(Int, Text)>()
  for (node, move) in moves {
    allowed = (reached[node].max() else panic("it has a 0")) + 1
    var outputs: [List<Output>; 3] = [[], [], []], expected: Failure? = none
    match move {
      :snapshot(index) => {
        outputs[node].push(installed(index))
        reached[node].push(index)
      }
      :top_snapshot => {
        outputs[node].push(installed(1 << 56))
        reached[node].push(1 << 56)
      }
      :skip => {
        outputs[node].push(committed(allowed + 1, ["x"]))
        expected = :broken_node(node, "committed index {allowed + 1} before index {allowed}")
      }
      :commit(back, kinds) => {
        start = max(allowed + 1 - back, 1)
        pairs = List.filled_by(kinds.size, at => {
          (start + at, if kinds[at] == 0 { "x" } else { "e{start + at}" })
        })

        outputs[node].push(committed(start, pairs.map(pair => pair.1[..])))
        clash =
          pairs.first_where(pair => said.any(other => other.0 == pair.0 and other.1 != pair.1))
        if clash is some(pair) { expected = :violation(:diverged(pair.0)) }
        reached[node].append(pairs.map(pair => pair.0))
        said.append(pairs)
      }
    }

    run.play(outputs)
    expect run.failure() == expected
    if expected is not none { return }
    expect run.history.logs.by_index.count() == Set.of(said.map(pair => pair.0)).size
  }
}
