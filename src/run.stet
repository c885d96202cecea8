// One run of a cluster, a tick at a time. It uses no ports, so what it does depends only on the
// setup and on the nodes' replies, and not on how fast they come or which comes first.
import json { RawJson }
import ./history { Action, Event }
import ./monitor { Leaders, Logs, Node, Violation }
import ./protocol { Commit, Incoming, Init, Input, Outgoing, Output, Submit, Time }
import ./relay { Fate, Partition, Relay, Tick }
import ./schedule { Kill, Schedule, Setup }

// What to do with the nodes in one tick, in the order of the last three fields.
pub data Round { tick: Tick, starts: List<Node>, inputs: Map<Node, List<Input>>, kill: Node? }

// What a node wrote in one tick.
pub data Reply {
  outputs: List<Output> = [],  // up to its `done`
  late: List<Output> = [],     // after its `done`, if its process has ended and has no next tick
  trouble: Text? = none,       // what it did wrong, as in "exited with code 1"
}

pub type Failure = violation(Violation) | broken_node(Node, trouble: Text)

pub type Run {
  pub readonly schedule: Schedule,
  pub readonly relay: Relay,
  pub readonly leaders: Leaders,
  pub readonly logs: Logs,
  pub readonly events: List<Event> = [],
  // The next tick to play, or the one that failed.
  pub readonly now: Tick = 0,
  pub readonly failure: Failure? = none,
  pub readonly submitted_count: Size = 0,
  partition: Partition,
  down: Set<Node> = Set(),
  // What each node has saved, which it gets back when it restarts.
  disks: List<Map<Text, RawJson>>,
}

pub fn Run.new(setup: Setup) -> Run uses nothing {
  Run {
    schedule: Schedule.new(setup),
    relay: Relay.new(),
    leaders: Leaders.new(),
    logs: Logs.new(setup.node_count),
    partition: Partition.healed(setup.node_count),
    disks: List.filled(setup.node_count, Map<Text, RawJson>()),
  }
}

pub fn Run.node_count(self) -> Size { @schedule.setup.node_count }

// Plays one tick. `exchange` carries out the round, and returns the reply of each node in it.
pub fn Run.play_tick<E>(edit self, exchange: fn(Round) -> Map<Node, Reply> fails E) uses nothing {
  require @failure is none

  plan = @schedule.plan(@now)
  if plan.network is some(change) { @change_network(change) }

  var inputs = List.filled(@node_count(), List<Input>())
  for start in plan.starts { inputs[start.node].push(@start(start)) }
  @deliver(edit inputs)
  for node in plan.submits { inputs[node].push(@submit(node)) }

  var round = Round {
    tick: @now,
    starts: plan.starts.map(start => start.node),
    inputs: Map(),
    kill: plan.kill?.node,
  }

  for node, received in take inputs {
    if not @down.has(node) { round.inputs[node] = received + [:tick(Time { tick: @now })] }
  }

  @failure = @take_replies(exchange(round), plan.kill)
  if @failure is none { @now += 1 }
}

// Takes what the nodes wrote after their last `done`. It counts as the end of the last tick, so
// that a run of the same length replays a failure.
pub fn Run.finish(edit self, replies: Map<Node, Reply>) uses nothing {
  require @failure is none, @now > 0

  @now -= 1
  @failure = @take_replies(replies, none)
  if @failure is none { @now += 1 }
}

fn Run.record(edit self, take action: Action) { @events.push(Event { tick: @now, action }) }

fn Run.change_network(edit self, change: schedule.NetworkChange) {
  match change {
    :partition(partition) => {
      @partition = partition
      @record(:partitioned(partition))
    }
    :heal => {
      @partition = Partition.healed(@node_count())
      @record(:healed)
    }
  }
}

fn Run.start(edit self, start: schedule.Start) -> Input {
  node = start.node
  if @down.swap_remove(node) { @record(:restarted(node)) }
  :init(Init { node, node_count: @node_count(), seed: start.seed, saved: @disks[node] })
}

fn Run.deliver(edit self, edit inputs: [List<Input>]) {
  while @relay.next_arrival(@now, @partition, @down) is some(arrival) {
    match arrival {
      :delivered(message) => {
        body = RawJson.read_json(message.body) else panic("a body was JSON when it was sent")
        inputs[message.to].push(:message(Incoming { from: message.from, body }))
        @record(:delivered(message))
      }
      :dropped(message, reason) => @record(:dropped(message, reason))
    }
  }
}

fn Run.submit(edit self, node: Node) -> Input {
  @submitted_count += 1
  entry = "e{@submitted_count}"
  @record(:submitted(node, entry))
  :submit(Submit { entry })
}

// A violation ends the run at once. A broken node doesn't hide one that another node reports in the
// same tick.
fn Run.take_replies(edit self, replies: Map<Node, Reply>, kill: Kill?) -> Failure? {
  var broken: Failure? = none
  for node in replies.keys().sorted() {
    reply = replies[node]
    kill_point = if kill is some(k) and k.node == node { k.point } else { none }
    failure = @take_reply(node, reply, kill_point)
    if failure is some(:violation(_)) { return failure }
    broken = broken else failure
  }

  broken
}

fn Run.take_reply(edit self, node: Node, reply: Reply, kill_point: u32?) -> Failure? {
  outputs = reply.outputs + reply.late
  lived = if kill_point is some(point) {
    count_before_kill(outputs, reply.outputs.size, point)
  } else {
    outputs.size
  }

  for at, output in outputs {
    if @take_output(node, output, was_killed: at >= lived) is some(failure) { return failure }
  }

  if reply.trouble is some(trouble) { return :broken_node(node, trouble) }
  if kill_point is not none {
    @down.add(node)
    @record(:killed(node))
  }

  none
}

// How many of its outputs a node got out before it was killed. Losing the rest catches a node that
// answers before it saves. A kill never comes before a report, so that every report is judged.
// Only the first `on_time` outputs are drawn from, since how many follow depends on real time.
fn count_before_kill(outputs: [Output], on_time: Size, point: u32) -> Size {
  require on_time <= outputs.size
  claim result <= outputs.size
  claim every output in outputs[result..] { output is not :leader(_) | :commit(_) }

  last_report = outputs.find_last_where(output => output is :leader(_) | :commit(_))
  earliest = if last_report is some(at) { at + 1 } else { 0 }
  if earliest > on_time { return earliest }
  earliest + Int(point) % (on_time - earliest + 1)
}

fn Run.take_output(edit self, node: Node, output: Output, was_killed: Bool = false) -> Failure? {
  match output {
    :send(outgoing) => return @send(node, outgoing, was_killed)
    :save(save) if was_killed => @record(:save_lost(node, save.key))
    :save(save) => {
      @disks[node][save.key] = save.value
      @record(:saved(node, save.key, save.value.json()))
    }
    :leader(leader) => {
      @record(:led(node, leader.term))
      if @leaders.report(node, leader.term) is some(violation) { return :violation(violation) }
    }
    :commit(commit) => return @commit(node, commit)
    :done(_) => panic("a reply ends before its done")
  }

  none
}

fn Run.send(edit self, from: Node, outgoing: Outgoing, was_killed: Bool) -> Failure? {
  to = outgoing.to
  if to >= @node_count() {
    return :broken_node(from, "sent a message to n{to}, which doesn't exist")
  }

  fate: Fate = if was_killed { :dropped(:sender_killed) } else { @schedule.fate(from, to) }
  message = @relay.send(@now, from, to, outgoing.body.json(), fate)
  @record(:sent(message, fate))
  none
}

fn Run.commit(edit self, node: Node, commit: Commit) -> Failure? {
  next = @logs.next_index(node)
  if commit.index > next {
    return :broken_node(node, "committed index {commit.index} before index {next}")
  }

  entries = commit.normalized_entries()
  @record(:committed(node, commit.index, entries))
  :violation(try @logs.report(node, commit.index, entries))
}
