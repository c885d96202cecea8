// One run of a cluster, a tick at a time. It uses no ports, so what it does depends only on the
// source and on the nodes' replies, and not on how fast they come or which comes first.
import json { RawJson }
import ./history { History }
import ./monitor { Node, Violation }
import ./plan { Plan }
import ./playback { Playback }
import ./protocol { Incoming, Init, Input, Outgoing, Output, Submit, Time }
import ./recording
import ./relay { Fate, Flight, Message, MessageId, Partition, Relay, Tick }
import ./schedule { Agenda, KillPoint, Request, Schedule, Setup }
import ./source { Source }
import ./traffic

// What to do with the nodes in one tick, in the order of the last three fields.
pub data Round { tick: Tick, starts: List<Node>, inputs: Map<Node, List<Input>>, kills: List<Node> }

// What a node wrote in one tick.
pub data Reply {
  outputs: List<Output> = [],  // up to its `done`
  late: List<Output> = [],     // after its `done`, if its process has ended and has no next tick
  trouble: Text? = none,       // what it did wrong, as in "exited with code 1"
}

pub type Failure = violation(Violation) | broken_node(Node, trouble: Text)

pub type Run {
  pub readonly source: Source,
  pub readonly relay: Relay,
  pub readonly history: History,
  // The next tick to play, or the one that failed.
  pub readonly now: Tick = 0,
  // The first node that crashed, hung or broke the protocol, and what it did.
  broken: (Node, Text)? = none,
  partition: Partition,
  down: Set<Node> = Set(),
  // What each node has saved, which it gets back when it restarts.
  disks: List<Map<Text, RawJson>>,
}
  // The relay works with the partition and the kills that are on record.
  claim if traffic.current_partition(@history.events) is some(partition) {
    @partition == partition
  } else {
    every side in @partition.sides { side == 0 }
  }
  claim every node: Node { @down.has(node) == traffic.is_down(@history.events, node) }
  // The history has each message that's on its way, and each drop.
  claim every _, flight in @relay.in_flight { traffic.was_sent(@history.events, flight.message) }
  claim every event in @history.events {
    if event.action is :sent(message, _) {
      message.id < @relay.sent_count
        and if @relay.in_flight.get(message.id) is some(flight) { flight.message == message }
    }
  }
  // No message vanishes.
  claim every event in @history.events {
    if event.action is :sent(message, _) {
      @relay.in_flight.has(message.id)
        or @relay.dropped.has(message.id)
        or traffic.was_delivered(@history.events, message)
    }
  }
  claim every id: MessageId {
    @relay.dropped.has(id) == traffic.was_dropped(@history.events, id)
  }
  // Nothing that's on record is ever forgotten.
  claim every method { (old @history.events).is_prefix_of(@history.events) }

pub fn Run.new(setup: Setup) -> Run uses nothing { Run.of(:seeded(Schedule.new(setup))) }

pub fn Run.of_plan(take plan: Plan) -> Run uses nothing { Run.of(:planned(Playback.new(plan))) }

fn Run.of(take source: Source) -> Run {
  node_count = source.node_count()
  Run {
    source,
    relay: Relay.new(),
    history: History.new(node_count),
    partition: Partition.healed(node_count),
    disks: List.filled(node_count, Map<Text, RawJson>()),
  }
}

pub fn Run.node_count(self) -> Size { @source.node_count() }

// True if the run hasn't failed. It's here, and not with the other terms that claims use, since it
// reads a private field.
spec fn Run.is_sound(self) -> Bool { @history.violation is none and @broken is none }

// A broken node doesn't hide a violation in the same tick.
pub fn Run.failure(self) -> Failure? {
  claim (result is none) == @is_sound()

  // A run that hasn't failed has no two reports that conflict, about any term or index.
  claim if result is not some(:violation(_)) {
    every violation: Violation { not history.has_conflict(@history.events, violation) }
  }

  claim if result is some(:violation(violation)) {
    history.has_conflict(@history.events, violation)
  }

  if @history.violation is some(violation) { return :violation(violation) }
  (node, trouble) = try @broken
  :broken_node(node, trouble)
}

// Plays one tick. `exchange` carries out the round, and returns the reply of each node in it.
// The steps of a tick follow this function, in the order that they're taken.
pub fn Run.play_tick<E>(edit self, exchange: fn(Round) -> Map<Node, Reply> fails E) uses nothing {
  require @failure() is none
  claim before Run.ask(asking, round, _) { traffic.is_right_round(round, old self, asking) }
  claim Run.ask.calls.size <= 1
  claim if succeeds and @is_sound() {
    last Run.ask(_, _, _) returned replies
      and recording.has_all_replies(@history.events, old @history.events.size, replies)
  }

  agenda = @source.agenda(@now)
  round = @start_round(agenda)
  @take_replies(@ask(round, exchange), agenda.kills)
  if @failure() is none { @now += 1 }
}

// Injects the tick's faults, and works out all that each node is given.
fn Run.start_round(edit self, agenda: Agenda) -> Round {
  claim traffic.is_right_round(result, old self, self)
  claim every _, flight in @relay.in_flight { flight.due > @now }

  spec flights = @relay.in_flight
  spec since = @history.events.size
  if agenda.network is some(change) { @change_network(change) }

  var inputs = List.filled(@node_count(), List<Input>())
  for start in agenda.starts {
    invariant since <= @history.events.size
      and traffic.inputs_match_history(inputs, @history.events, since)

    inputs[start.node].push(@start(start))
  }

  while @settle_next(edit inputs, proof_only(since)) {
    // The inputs still match the history, and no message that could arrive has gone missing.
    invariant since <= @history.events.size
      and traffic.inputs_match_history(inputs, @history.events, since)
    invariant traffic.none_withheld(flights, self, inputs.size, since)
  }

  for request in agenda.submits {
    invariant since <= @history.events.size
      and traffic.inputs_match_history(inputs, @history.events, since)
    invariant traffic.none_withheld(flights, self, inputs.size, since)

    @submit(request, edit inputs)
  }

  Round {
    tick: @now,
    starts: agenda.starts.map(start => start.node),
    inputs: @with_ticks(inputs),
    kills: agenda.kills.keys(),
  }
}

fn Run.change_network(edit self, change: schedule.NetworkChange) {
  match change {
    :partition(partition) => {
      @partition = partition
      @history.record(@now, :partitioned(partition))
    }
    :heal => {
      @partition = Partition.healed(@node_count())
      @history.record(@now, :healed)
    }
  }
}

fn Run.start(edit self, start: schedule.Start) -> Input {
  node = start.node
  if @down.swap_remove(node) { @history.record(@now, :restarted(node)) }
  :init(Init { node, node_count: @node_count(), seed: start.seed, saved: @disks[node] })
}

// Delivers or drops the next message that's due. Returns false if there's none.
fn Run.settle_next(edit self, edit inputs: [List<Input>], since: ProofOnly<Size>) -> Bool {
  proved require since <= @history.events.size
    and traffic.inputs_match_history(inputs, @history.events, since)
  claim traffic.inputs_match_history(inputs, @history.events, since)
  claim result or every _, flight in @relay.in_flight { flight.due > @now }
  claim every flights: Map<MessageId, Flight> {
    if traffic.none_withheld(flights, old self, inputs.size, since) {
      traffic.none_withheld(flights, self, inputs.size, since)
    }
  }

  spec earlier = @history.events
  arrival = @relay.next_arrival(@now, @partition, @down) else return false

  // The proof that every flight is on record takes a long search without this.
  prove every _, flight in @relay.in_flight { traffic.was_sent(earlier, flight.message) }
  match arrival {
    :delivered(message) => {
      body = RawJson.read_json(message.body) else panic("a body was JSON when it was sent")
      inputs[message.to].push(:message(Incoming { from: message.from, body }))
      @history.record(@now, :delivered(message))
    }
    :dropped(message, reason) => {
      @history.record(@now, :dropped(message, reason))
      prove not traffic.has_clear_path(earlier, message)
    }
  }

  true
}

fn Run.submit(edit self, request: Request, edit inputs: [List<Input>]) {
  Request { node, entry } = request
  @history.record(@now, :submitted(node, entry))
  inputs[node].push(:submit(Submit { entry }))
}

// The inputs of each node that's running, with the tick that ends them.
fn Run.with_ticks(self, take inputs: List<List<Input>>) -> Map<Node, List<Input>> {
  claim every node: Node {
    result.has(node) == (node < (old inputs).size and not @down.has(node))
  }

  claim every node, received in result {
    identical(received, (old inputs)[node] + [Input.tick(Time { tick: @now })])
  }

  var running = Map<Node, List<Input>>()
  for node, received in take inputs {
    if not @down.has(node) { running[node] = received + [:tick(Time { tick: @now })] }
  }

  running
}

// Every round goes to the nodes through here, so that claims can speak of it.
fn Run.ask<E>(
  self,
  round: Round,
  exchange: fn(Round) -> Map<Node, Reply> fails E,
) -> Map<Node, Reply> {
  exchange(round)
}

// A violation ends the run at once, but the other nodes are still heard after one has broken.
fn Run.take_replies(edit self, replies: Map<Node, Reply>, kills: Map<Node, KillPoint>) {
  claim if @is_sound() {
    recording.has_all_replies(@history.events, old @history.events.size, replies)
  }

  nodes = replies.keys().sorted()
  for at, node in nodes {
    invariant if @is_sound() {
      every heard in nodes[..at] {
        recording.was_heard_out(@history.events, old @history.events.size, heard, replies[heard])
      }
    }

    @take_reply(node, replies[node], kills.get(node))
    if @history.violation is not none { return }
  }
}

fn Run.take_reply(edit self, node: Node, reply: Reply, kill_point: KillPoint?) {
  claim (old @history.events).is_prefix_of(@history.events)
  claim if @is_sound() {
    (old self).is_sound()
      and reply.trouble is none
      and recording.appear_at(
        @history.events,
        old @history.events.size,
        node,
        reply.outputs + reply.late,
      )
  }

  // A node is never blamed for skipping the entries in a snapshot, even one in this very reply.
  claim if (old self).is_sound() and @broken is not none and reply.trouble is none {
    recording.is_fair_blame(self, node, reply.outputs + reply.late, old @history.events.size)
  }

  outputs = reply.outputs + reply.late
  lived = if kill_point is some(point) {
    count_before_kill(outputs, reply.outputs.size, point)
  } else {
    outputs.size
  }

  for at, output in outputs {
    // Each output so far has added one event, which is its own.
    invariant @history.events.size == old @history.events.size + at
    invariant recording.appear_at(@history.events, old @history.events.size, node, outputs[..at])

    if @protocol_breach(node, output) is some(trouble) { return @blame(node, trouble) }
    @take_output(node, output, was_killed: at >= lived)
    if @history.violation is not none { return }
  }

  if reply.trouble is some(trouble) { return @blame(node, trouble) }
  if kill_point is not none {
    @down.add(node)
    @history.record(@now, :killed(node))
  }
}

// How many of its outputs a node got out before it was killed. Losing the rest catches a node that
// answers before it saves. A kill never comes before a report, so that every report is judged.
// Only the first `on_time` outputs are drawn from, since how many follow depends on real time.
fn count_before_kill(outputs: [Output], on_time: Size, point: KillPoint) -> Size {
  require on_time <= outputs.size
  claim result <= outputs.size
  claim every output in outputs[result..] { output is not :leader(_) | :commit(_) | :snapshot(_) }

  // A kill after a number of lines lets out just those, unless it takes more to keep a report.
  claim if point is :after(count) {
    result == min(count, outputs.size)
      or (result > count and outputs[result - 1] is :leader(_) | :commit(_) | :snapshot(_))
  }

  last_report = outputs.find_last_where(output => output is :leader(_) | :commit(_) | :snapshot(_))
  earliest = if last_report is some(at) { at + 1 } else { 0 }
  match point {
    :after(count) => max(earliest, min(count, outputs.size))
    :drawn(_) if earliest > on_time => earliest
    :drawn(number) => earliest + Int(number) % (on_time - earliest + 1)
  }
}

fn Run.protocol_breach(self, node: Node, output: Output) -> Text? {
  claim if @history.violation is none and output is :commit(commit) {
    (result is none) == (commit.index <= history.highest_reported(@history.events, node) + 1)
  }

  next = @history.logs.next_index(node)
  match output {
    :send(outgoing) if outgoing.to >= @node_count() =>
      "sent a message to n{outgoing.to}, which doesn't exist"
    :commit(commit) if commit.index > next => "committed index {commit.index} before index {next}"
    else => none
  }
}

fn Run.blame(edit self, node: Node, take trouble: Text) {
  if @broken is none { @broken = (node, trouble) }
}

fn Run.take_output(edit self, node: Node, output: Output, was_killed: Bool) {
  claim (old @history.events).is_prefix_of(@history.events)
  claim @history.events.size == old @history.events.size + 1
  claim recording.is_event_for(@history.events[old @history.events.size].action, node, output)
  claim if @is_sound() { (old self).is_sound() }

  match output {
    :send(outgoing) => @send(node, outgoing, was_killed)
    :save(save) if was_killed => @history.record(@now, :save_lost(node, save.key))
    :save(save) => {
      @disks[node][save.key] = save.value
      @history.record(@now, :saved(node, save.key, save.value.json()))
    }
    :leader(leader) => @history.record(@now, :led(node, leader.term))
    :commit(commit) =>
      @history.record(@now, :committed(node, commit.index, commit.normalized_entries()))
    :snapshot(snapshot) => @history.record(@now, :installed(node, snapshot.index))
    :done(_) => panic("a reply ends before its done")
  }
}

fn Run.send(edit self, from: Node, outgoing: Outgoing, was_killed: Bool) {
  to = outgoing.to
  fate: Fate = if was_killed { :dropped(:sender_killed) } else { @source.fate(from, to) }
  message = @relay.send(@now, from, to, outgoing.body.json(), fate)
  @history.record(@now, :sent(message, fate))
}

// Takes what the nodes wrote after their last `done`. It counts as the end of the last tick, so
// that a run of the same length replays a failure.
pub fn Run.finish(edit self, replies: Map<Node, Reply>) uses nothing {
  require @failure() is none, @now > 0
  claim if @is_sound() {
    recording.has_all_replies(@history.events, old @history.events.size, replies)
  }

  @now -= 1
  @take_replies(replies, Map())
  if @failure() is none { @now += 1 }
}
