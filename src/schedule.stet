// Decides a run's faults and client requests from its seed alone. It sees no clock and nothing that
// the nodes write, apart from being asked about each message in turn.
import random
import ./monitor { Node }
import ./relay { Fate, Partition, Tick }

pub type FaultKind = drop | delay | reorder | duplicate | partition | kill

// Each node is a process, and Linux has no more process ids than this.
pub type NodeCount = Int where 1 <= it <= 4_194_304

// All that the schedule depends on.
pub data Setup { seed: u64, node_count: NodeCount, without: List<FaultKind> = [] }

// How rough a run is. Each seed has its own mix, since some bugs need a storm and others need one
// fault in a calm.
pub data Rates {
  drop_percent: Size,
  delay_percent: Size,
  reorder_percent: Size,
  duplicate_percent: Size,
  max_lag: Size,        // the most ticks that a message is held back for
  partition_gap: Size,  // the usual number of ticks between changes to the partition
  kill_gap: Size,       // the usual number of ticks between kills
}

pub type NetworkChange = partition(Partition) | heal

// Where a kill strikes in a node's output for the tick.
pub type KillPoint =
  | drawn(u32)   // This random number chooses.
  | after(Size)  // This many lines get out.

// What happens in one tick, in the order of these fields.
pub data Agenda {
  network: NetworkChange? = none,
  starts: List<Start> = [],
  submits: List<Request> = [],
  kills: Map<Node, KillPoint> = Map(),
}

// `seed` is for the node's own random choices, and is new at each start.
pub data Start { node: Node, seed: u32 }

pub data Request { node: Node, entry: Text }

// Each running node is offered an entry in one tick out of this many.
const submit_gap = 8

// Each kind of choice has its own generator, so leaving one kind out doesn't move the others.
type Stream = rates | partitions | kills | node_seeds | clients | first_link

fn generator(seed: u64, stream: Stream, offset: Size = 0) -> random.Rng {
  random.stream(seed, Int(stream) + offset)
}

pub type Schedule {
  pub readonly setup: Setup,
  pub readonly rates: Rates,
  partitions: random.Rng,
  kills: random.Rng,
  node_seeds: random.Rng,
  clients: random.Rng,
  links: Map<(Node, Node), random.Rng> = Map(),
  is_partitioned: Bool = false,
  request_count: Size = 0,
  // When each node last started, or will start if it's down.
  start_ticks: List<Tick>,
}

pub fn Schedule.new(setup: Setup) -> Schedule uses nothing {
  Schedule {
    setup,
    rates: draw_rates(setup.seed),
    partitions: generator(setup.seed, :partitions),
    kills: generator(setup.seed, :kills),
    node_seeds: generator(setup.seed, :node_seeds),
    clients: generator(setup.seed, :clients),
    start_ticks: List.filled(setup.node_count, 0),
  }
}

fn draw_rates(seed: u64) -> Rates {
  var rng = generator(seed, :rates)
  Rates {
    drop_percent: pick(edit rng, [1, 5, 20]),
    delay_percent: pick(edit rng, [1, 3, 10]),
    reorder_percent: pick(edit rng, [1, 5, 20]),
    duplicate_percent: pick(edit rng, [1, 5, 20]),
    max_lag: pick(edit rng, [3, 10, 30]),
    partition_gap: pick(edit rng, [20, 60, 150]),
    kill_gap: pick(edit rng, [5, 30, 150]),
  }
}

fn pick(edit rng: random.Rng, choices: [Size]) -> Size { choices[rng.below(choices.size)] }

pub fn Setup.allows(self, kind: FaultKind) -> Bool { not @without.has(kind) }

// Call this once for each tick, counting from 0.
pub fn Schedule.agenda(edit self, now: Tick) -> Agenda uses nothing {
  var agenda = Agenda { network: @network_change() }
  for node, start_tick in @start_ticks {
    if start_tick == now {
      agenda.starts.push(Start { node, seed: u32.wrap(@node_seeds.next()) })
    }

    if @clients.below(submit_gap) == 0 and start_tick <= now {
      @request_count += 1
      agenda.submits.push(Request { node, entry: "e{@request_count}" })
    }
  }

  if @kill(now) is some((node, point)) { agenda.kills[node] = point }
  agenda
}

fn Schedule.network_change(edit self) -> NetworkChange? {
  if not @setup.allows(:partition) or @setup.node_count == 1 { return none }
  if @partitions.below(@rates.partition_gap) != 0 { return none }

  // One partition may follow another, with no healing between them.
  @is_partitioned = not @is_partitioned or @partitions.below(3) == 0
  if @is_partitioned {
    :partition(draw_partition(edit @partitions, @setup.node_count))
  } else {
    :heal
  }
}

// Cuts the nodes into two sides, or sometimes three. No side is empty.
fn draw_partition(edit rng: random.Rng, node_count: NodeCount) -> Partition {
  side_count = if node_count >= 3 and rng.below(5) == 0 { 3 } else { 2 }
  var sides =
    List.filled_by(node_count, at => if at < side_count { at } else { rng.below(side_count) })
  rng.shuffle(edit sides)
  Partition { sides }
}

fn Schedule.kill(edit self, now: Tick) -> (Node, KillPoint)? {
  if not @setup.allows(:kill) or @kills.below(@rates.kill_gap) != 0 { return none }
  node = @kills.below(@setup.node_count)
  if @start_ticks[node] > now { return none }

  // A quick restart finds what a node forgot while the same election is still going on.
  longest = if @kills.below(2) == 0 { 2 } else { 2 * @rates.kill_gap }
  @start_ticks[node] = now + @kills.between(1, longest)
  (node, :drawn(u32.wrap(@kills.next())))
}

// The fate of the next message on a link. It doesn't depend on the traffic on other links.
pub fn Schedule.fate(edit self, from: Node, to: Node) -> Fate uses nothing {
  link = from * @setup.node_count + to
  edit rng = @links.get_or_insert((from, to), generator(@setup.seed, :first_link, link))
  var roll = rng.below(100)
  lag = rng.between(1, @rates.max_lag)

  chances: [(FaultKind, Size, Fate); 4] = [
    (:drop, @rates.drop_percent, :dropped(:lost)),
    (:delay, @rates.delay_percent, :delayed(lag)),
    (:reorder, @rates.reorder_percent, :reordered(lag)),
    (:duplicate, @rates.duplicate_percent, :duplicated(lag)),
  ]

  for (kind, percent, fate) in chances {
    if roll < percent {
      return if @setup.allows(kind) { fate } else { :on_time }
    }

    roll -= percent
  }

  :on_time
}
