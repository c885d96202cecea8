import ./erratic
import ./relay { Partition }
import ./run { Run }

// The numbers that stand for a partition's sides mean nothing, so each becomes its first node's.
fn comparable(events: [Event]) -> List<Event> {
  events.map(event => {
    :partitioned(partition) = event.action else return event
    sides = partition.sides.map(side => Int(partition.sides.find(side) else panic("it's there")))
    Event { tick: event.tick, action: :partitioned(Partition { sides }) }
  })
}

// Plays a seed, and then its saved plan. Returns the seed's run.
fn expect_same_events(setup: Setup, ticks: Int, rarity: Size) -> Run {
  seeded = erratic.play(Run.new(setup), ticks, rarity)
  saved = plan.read(of_run(setup, seeded.history.events, min(seeded.now + 1, ticks)).text())
  planned = erratic.play(Run.of_plan(saved), saved.ticks, rarity)
  expect comparable(planned.history.events) == comparable(seeded.history.events)
  expect planned.failure() == seeded.failure() and planned.now == seeded.now
  expect planned.source is :planned(playback) and playback.used.size == saved.steps.size
  seeded
}

type FewNodes = Size where 1 <= it <= 5
type FewTicks = Size where 1 <= it <= 80
type Rarity = Size where 1 <= it <= 200

test "a saved plan plays exactly its run's events, and has no unused step" (
  seed: u64,
  node_count: FewNodes,
  ticks: FewTicks,
  rarity: Rarity,
) {
  _ = expect_same_events(Setup { seed, node_count }, ticks, rarity)
}

test "so does that of a run which fails in the middle of a kill, or after its last tick" {
  var unfinished_kills = 0, last_tick_failures = 0
  for seed in 0..400 {
    setup = Setup { seed: u64(seed), node_count: 3 }
    seeded = expect_same_events(setup, 3, 6)
    if seeded.failure() is none { continue }

    var schedule = Schedule.new(setup)
    kills =
      List.filled_by(seeded.now + 1, tick => schedule.agenda(tick)).sum(each => each.kills.size)
    if kills > seeded.history.events.count(event => event.action is :killed(_)) {
      unfinished_kills += 1
    }

    if erratic.play(Run.new(setup), 4, 6).now > seeded.now { last_tick_failures += 1 }
  }

  expect unfinished_kills >= 5 and last_tick_failures >= 5
}
