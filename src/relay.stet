// The network between the nodes. It holds each message until it's due, and then delivers or drops
// it.
import ./monitor { Node }

// The run's time. It passes only when the checker says so.
pub type Tick = Int

// Messages are numbered in the order that they're sent.
pub type MessageId = Size

pub data Message { id: MessageId, from: Node, to: Node, body: Text }

// The side that each node is on. In a whole network they're all on one side.
pub data Partition { sides: List<Int> }

pub fn Partition.healed(node_count: Size) -> Partition {
  Partition { sides: List.filled(node_count, 0) }
}

// The nodes on each side. The sides are in the order of their first nodes.
pub fn Partition.groups(self) -> List<List<Node>> {
  var groups = Map<Int, List<Node>>()
  for node, side in @sides { groups.get_or_insert(side, []).push(node) }
  groups.values()
}

pub table DropReason | description: Literal {
  lost               | "lost"
  partition          | "cut off by the partition"
  receiver_down      | "receiver is down"
  sender_killed      | "sender was killed first"
}

// What's done to a message as it's sent. The numbers are ticks.
pub type Fate =
  | on_time
  | dropped(DropReason)
  | delayed(Size)     // It's late, and the messages behind it on its link wait for it.
  | reordered(Size)   // It's late, and the messages behind it go past.
  | duplicated(Size)  // It's on time, and then arrives again.

pub type Arrival = delivered(Frozen<Message>) | dropped(Frozen<Message>, DropReason)

pub spec fn Arrival.message(self) -> Frozen<Message> {
  match self {
    :delivered(message) | :dropped(message, _) => message
  }
}

// A duplicate is the same flight coming around again, so one drop ends every copy of a message.
pub data Flight { message: Frozen<Message>, due: Tick, repeat_after: Size? }

pub type Relay {
  pub readonly sent_count: Size = 0,
  pub readonly dropped: Map<MessageId, DropReason> = Map(),
  pub readonly in_flight: Map<MessageId, Flight> = Map(),
  // When each flight is due. Ties go to the message that was sent first.
  timetable: Heap<(Tick, MessageId)> = Heap(),
  // When the last delayed message on each link, (from, to), is due.
  stalled_until: Map<(Node, Node), Tick> = Map(),
}
  claim every id, flight in @in_flight { flight.message.id == id and id < @sent_count }
  claim every id, _ in @dropped { id < @sent_count and not @in_flight.has(id) }
  // The timetable lists each flight once, at the tick that it's due, and lists nothing else.
  claim is_heap(@timetable.items(), (a, b) => a < b)
  claim every id, flight in @in_flight { @timetable.items().has((flight.due, id)) }
  claim every entry in @timetable.items() {
    @in_flight.get(entry.1)?.due == entry.0 and @timetable.items().count_of(entry) == 1
  }
  // A record of a drop is kept for good.
  claim every method {
    every id, _ in old @dropped { @dropped.has(id) }
  }

pub fn Relay.new() -> Relay {
  claim result.sent_count == 0 and result.stalled_until.is_empty()

  Relay {}
}

// True if every other message is as it was, whether it's on its way or dropped.
pub spec fn differs_only_in(id: MessageId, was: Relay, now: Relay) -> Bool {
  every other: MessageId {
    if other != id {
      now.in_flight.get(other) == was.in_flight.get(other)
        and now.dropped.get(other) == was.dropped.get(other)
    }
  }
}

// When a message that's sent at `now` is due, if its link is stalled until `stall`.
spec fn due_tick(now: Tick, stall: Tick?, fate: Fate) -> Int {
  match fate {
    :delayed(ticks) => max(now + 1 + ticks, stall else 0)
    :reordered(ticks) => max(now + 1, stall else 0) + ticks
    :on_time | :duplicated(_) | :dropped(_) => max(now + 1, stall else 0)
  }
}

// Takes a message at `now`. Unless its fate says otherwise, it arrives at the next tick.
pub fn Relay.send(
  edit self,
  now: Tick,
  from: Node,
  to: Node,
  take body: Text,
  fate: Fate,
) -> Frozen<Message> {
  claim result == Message { id: old @sent_count, from, to, body: old body }
  claim @sent_count == old @sent_count + 1
  claim @dropped.has(result.id) == (fate is :dropped(_))

  // Unless it's dropped, the relay holds the very message that it returns, until its fate says.
  spec arrival = due_tick(now, (old @stalled_until).get((from, to)), fate)
  claim if fate is :dropped(reason) {
    @dropped.get(result.id) == reason
  } else {
    @in_flight.get(result.id) is some(flight)
      and flight.message == result
      and flight.due == arrival
      and flight.repeat_after == if fate is :duplicated(ticks) { some(ticks) } else { none }
  }

  // Only a delay stalls a link, and no other message is touched.
  claim every link: (Node, Node) {
    if link == (from, to) and fate is :delayed(_) {
      @stalled_until.get(link) is some(stall) and stall == arrival
    } else {
      @stalled_until.get(link) == (old @stalled_until).get(link)
    }
  }

  claim differs_only_in(result.id, old self, self)

  id = @sent_count
  message = Frozen.of(Message { id, from, to, body })
  @sent_count += 1

  var due = max(now + 1, @stalled_until.get((from, to)) else 0), repeat_after: Size? = none
  match fate {
    :on_time => {}
    :dropped(reason) => {
      @dropped[id] = reason
      return message
    }
    :delayed(ticks) => {
      due = max(due, now + 1 + ticks)
      @stalled_until[(from, to)] = due
    }
    :reordered(ticks) => due += ticks
    :duplicated(ticks) => repeat_after = ticks
  }

  @in_flight[id] = Flight { message, due, repeat_after }
  @timetable.push((due, id), (a, b) => a < b)
  message
}

// Settles the next message that's due by `now`, given the partition and the nodes that are down at
// that moment. Returns none if no more are due.
pub fn Relay.next_arrival(edit self, now: Tick, partition: Partition, down: Set<Node>) -> Arrival? {
  claim if result is some(:delivered(message)) {
    partition.sides[message.from] == partition.sides[message.to]
      and not down.has(message.to)
      and not @dropped.has(message.id)
      and (old @in_flight).get(message.id)?.message == message
  }

  // A drop is recorded, and has a cause.
  claim if result is some(:dropped(message, reason)) {
    @dropped.get(message.id) == reason
      and (partition.sides[message.from] != partition.sides[message.to] or down.has(message.to))
  }

  // It only returns none if nothing is due, and otherwise settles a message that is.
  claim (result is none) == every _, flight in old @in_flight { flight.due > now }
  claim if result is some(arrival) {
    (old @in_flight).get(arrival.message().id) is some(flight)
      and flight.message == arrival.message()
      and flight.due <= now
      and differs_only_in(flight.message.id, old self, self)
  } else {
    identical(self, old self)
  }

  // A message that's delivered is gone, unless it has yet to be duplicated.
  claim if result is some(:delivered(message)) {
    if (old @in_flight)[message.id].repeat_after is some(ticks) {
      @in_flight.get(message.id) is some(again)
        and again.message == message
        and again.due == now + ticks
        and again.repeat_after is none
    } else {
      not @in_flight.has(message.id)
    }
  }

  claim @sent_count == old @sent_count and identical(@stalled_until, old @stalled_until)

  proof heap_root_is_minimum(@timetable.items(), (a, b) => a < b)
  (due, id) = try @timetable.peek()
  if due > now { return none }
  spec listed = @timetable.items()
  @timetable.pop((a, b) => a < b)
  prove not @timetable.items().has((due, id))
  prove every entry in @timetable.items() { listed.has(entry) and entry.1 != id }
  Flight { message, repeat_after, .. } =
    @in_flight.swap_remove(id) else panic("the timetable lists each flight once")

  if obstacle(message, partition, down) is some(reason) {
    @dropped[id] = reason
    return :dropped(message, reason)
  }

  prove every entry in @timetable.items() { @in_flight.get(entry.1)?.due == entry.0 }
  if repeat_after is some(ticks) {
    spec rest = @timetable.items()
    prove every other, flight in @in_flight { rest.has((flight.due, other)) }
    @in_flight[id] = Flight { message, due: now + ticks, repeat_after: none }
    @timetable.push((now + ticks, id), (a, b) => a < b)
    prove every entry in @timetable.items() {
      rest.has(entry) or (entry.0 == now + ticks and entry.1 == id)
    }

    prove every entry in rest { @timetable.items().has(entry) }
  }

  :delivered(message)
}

fn obstacle(message: Message, partition: Partition, down: Set<Node>) -> DropReason? {
  if partition.sides[message.from] != partition.sides[message.to] { return :partition }
  if down.has(message.to) { return :receiver_down }
  none
}
