type FewNodes = Size where 1 <= it <= 7

fn agendas(setup: Setup, ticks: Size) -> List<Agenda> {
  var schedule = Schedule.new(setup)
  List.filled_by(ticks, now => schedule.agenda(now))
}

fn fates(setup: Setup, count: Size) -> List<Fate> {
  var schedule = Schedule.new(setup)
  List.filled_by(count, _ => schedule.fate(0, 1))
}

fn kinds_in(setup: Setup) -> Set<FaultKind> {
  var kinds = Set<FaultKind>()
  for agenda in agendas(setup, 3000) {
    if agenda.network is not none { kinds.add(:partition) }
    if not agenda.kills.is_empty() { kinds.add(:kill) }
  }

  for fate in fates(setup, 3000) {
    match fate {
      :on_time => {}
      :dropped(_) => kinds.add(:drop)
      :delayed(_) => kinds.add(:delay)
      :reordered(_) => kinds.add(:reorder)
      :duplicated(_) => kinds.add(:duplicate)
    }
  }

  kinds
}

test "traffic moves neither the plans nor another link's fates" (seed: u64) {
  setup = Setup { seed, node_count: 3 }
  var busy = Schedule.new(setup)
  quiet_fates = fates(setup, 200)
  for now, agenda in agendas(setup, 200) {
    _ = busy.fate(1, 0)
    expect busy.fate(0, 1) == quiet_fates[now] and busy.agenda(now) == agenda
  }
}

test "another seed gives another schedule" {
  (one, two) = (Setup { seed: 1, node_count: 5 }, Setup { seed: 2, node_count: 5 })
  expect agendas(one, 500) != agendas(two, 500) and fates(one, 500) != fates(two, 500)
}

test "every kind of fault happens, unless it's left out" {
  (seed, kind) = (each(0..5), each(FaultKind.all))
  kinds = kinds_in(Setup { seed: u64(seed), node_count: 5, without: [kind] })
  expect kinds == Set.of(FaultKind.all.filter(other => other != kind))
}

test "only a running node is killed or asked, and only a stopped one is started" (
  seed: u64,
  node_count: FewNodes,
) {
  var running = Set<Node>()
  for now, agenda in agendas(Setup { seed, node_count }, 300) {
    for start in agenda.starts { expect running.add(start.node) }
    expect now > 0 or running.size == node_count
    expect agenda.submits.all(request => running.has(request.node))
    for node, _ in agenda.kills { expect running.swap_remove(node) }
  }
}

test "a partition separates some nodes, and only a partition is healed" (
  seed: u64,
  node_count: FewNodes,
) {
  var is_partitioned = false
  for agenda in agendas(Setup { seed, node_count }, 300) {
    match agenda.network else continue {
      :partition(partition) => {
        expect partition.sides.size == node_count and Set.of(partition.sides).size >= 2
        is_partitioned = true
      }
      :heal => expect replace(edit is_partitioned, false)
    }
  }
}
