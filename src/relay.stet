// The network between the nodes. It holds each message until it's due, and then delivers or drops
// it.
import ./monitor { Node }

// The run's time. It passes only when the checker says so.
pub type Tick = Int

// Messages are numbered in the order that they're sent.
pub type MessageId = Size

pub data Message { id: MessageId, from: Node, to: Node, body: Text }

// The side that each node is on. In a whole network they're all on one side.
pub data Partition { sides: List<Int> }

pub fn Partition.healed(node_count: Size) -> Partition {
  Partition { sides: List.filled(node_count, 0) }
}

pub table DropReason | description: Literal {
  lost               | "lost"
  partition          | "cut off by the partition"
  receiver_down      | "receiver is down"
  sender_killed      | "sender was killed first"
}

// What's done to a message as it's sent. The numbers are ticks.
pub type Fate =
  | on_time
  | dropped(DropReason)
  | delayed(Size)     // It's late, and the messages behind it on its link wait for it.
  | reordered(Size)   // It's late, and the messages behind it go past.
  | duplicated(Size)  // It's on time, and then arrives again.

pub type Arrival = delivered(Frozen<Message>) | dropped(Frozen<Message>, DropReason)

// A duplicate is the same flight coming around again, so one drop ends every copy of a message.
data Flight { message: Frozen<Message>, repeat_after: Size? }

pub type Relay {
  pub readonly sent_count: Size = 0,
  pub readonly dropped: Map<MessageId, DropReason> = Map(),
  delivered: ProofOnly<List<MessageId>> = proof_only([]),
  in_flight: Map<MessageId, Flight> = Map(),
  // When each flight is due. Ties go to the message that was sent first.
  timetable: Heap<(Tick, MessageId)> = Heap(),
  // When the last delayed message on each link, (from, to), is due.
  stalled_until: Map<(Node, Node), Tick> = Map(),
}
  claim every id, flight in @in_flight { flight.message.id == id and id < @sent_count }
  claim every id, _ in @dropped { id < @sent_count and not @in_flight.has(id) }
  // No message vanishes without a record.
  claim every id in 0..@sent_count { @in_flight.has(id) or @delivered.has(id) or @dropped.has(id) }
  // A record of a drop is kept for good.
  claim every method {
    every id, _ in old @dropped { @dropped.has(id) }
  }

pub fn Relay.new() -> Relay { Relay {} }

// Takes a message at `now`. Unless its fate says otherwise, it arrives at the next tick.
pub fn Relay.send(
  edit self,
  now: Tick,
  from: Node,
  to: Node,
  take body: Text,
  fate: Fate,
) -> Frozen<Message> {
  claim result == Message { id: old @sent_count, from, to, body: old body }
  claim @sent_count == old @sent_count + 1
  claim @dropped.has(result.id) == (fate is :dropped(_))

  id = @sent_count
  message = Frozen.of(Message { id, from, to, body })
  @sent_count += 1

  var due = max(now + 1, @stalled_until.get((from, to)) else 0), repeat_after: Size? = none
  match fate {
    :on_time => {}
    :dropped(reason) => {
      @dropped[id] = reason
      return message
    }
    :delayed(ticks) => {
      due = max(due, now + 1 + ticks)
      @stalled_until[(from, to)] = due
    }
    :reordered(ticks) => due += ticks
    :duplicated(ticks) => repeat_after = ticks
  }

  @in_flight[id] = Flight { message, repeat_after }
  @timetable.push((due, id), (a, b) => a < b)
  message
}

// Settles the next message that's due by `now`, given the partition and the nodes that are down at
// that moment. Returns none if no more are due.
pub fn Relay.next_arrival(edit self, now: Tick, partition: Partition, down: Set<Node>) -> Arrival? {
  claim if result is some(:delivered(message)) {
    partition.sides[message.from] == partition.sides[message.to]
      and not down.has(message.to)
      and not @dropped.has(message.id)
      and (old @in_flight).get(message.id)?.message == message
  }

  claim @delivered
    == if result is some(:delivered(message)) {
      old @delivered + [message.id]
    } else {
      old @delivered
    }

  // A drop is recorded, and has a cause.
  claim if result is some(:dropped(message, reason)) {
    @dropped.get(message.id) == reason
      and (partition.sides[message.from] != partition.sides[message.to] or down.has(message.to))
  }

  (due, id) = try @timetable.peek()
  if due > now { return none }
  @timetable.pop((a, b) => a < b)
  Flight { message, repeat_after } =
    @in_flight.swap_remove(id) else panic("the timetable lists each flight once")

  if obstacle(message, partition, down) is some(reason) {
    @dropped[id] = reason
    return :dropped(message, reason)
  }

  if repeat_after is some(ticks) {
    @in_flight[id] = Flight { message, repeat_after: none }
    @timetable.push((now + ticks, id), (a, b) => a < b)
  }

  @delivered = proof_only(@delivered + [id])
  :delivered(message)
}

fn obstacle(message: Message, partition: Partition, down: Set<Node>) -> DropReason? {
  if partition.sides[message.from] != partition.sides[message.to] { return :partition }
  if down.has(message.to) { return :receiver_down }
  none
}
