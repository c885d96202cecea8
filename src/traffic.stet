// What a run's history says about its network. Run's claims use these, so they're about the
// partitions, kills and drops that the user is shown.
import json { RawJson }
import ./history { Action, Event }
import ./monitor { Node }
import ./protocol { Input }
import ./relay { Flight, Message, MessageId, Partition }
import ./run { Round, Run }

// The latest partition, unless it has been healed.
pub spec fn current_partition(events: [Event]) -> Partition? {
  last = try events.last()
  match last.action {
    :partitioned(partition) => partition
    :healed => none
    else => current_partition(events[..events.size - 1])
  }
}

pub spec fn is_down(events: [Event], node: Node) -> Bool {
  last = events.last() else return false
  match last.action {
    :killed(killed) if killed == node => true
    :restarted(restarted) if restarted == node => false
    else => is_down(events[..events.size - 1], node)
  }
}

// True if the sender and the receiver are on one side, and the receiver is running.
pub spec fn has_clear_path(events: [Event], message: Message) -> Bool {
  not is_down(events, message.to)
    and if current_partition(events) is some(partition) {
      partition.sides.get(message.from) == partition.sides.get(message.to)
    }
}

pub spec fn was_sent(events: [Event], message: Message) -> Bool {
  any event in events { event.action is :sent(sent, _) and sent == message }
}

pub spec fn was_delivered(events: [Event], message: Message) -> Bool {
  any event in events {
    event.action is :delivered(delivered) and delivered == message
  }
}

pub spec fn was_dropped(events: [Event], id: MessageId) -> Bool {
  any event in events { drops(event.action, id) }
}

spec fn drops(action: Action, id: MessageId) -> Bool {
  match action {
    :sent(message, :dropped(_)) | :dropped(message, _) => message.id == id
    else => false
  }
}

// True if this input hands over this message, with its sender and its body.
spec fn carries(input: Input, message: Message) -> Bool {
  input is :message(incoming)
    and incoming.from == message.from
    and if RawJson.read_json(message.body) returns body { body == incoming.body }
}

// The messages that are delivered to a node by the events from `since` on, in order.
spec fn deliveries(events: [Event], since: Size, node: Node) -> [Message] {
  if events.size <= since { return [] }
  earlier = deliveries(events[..events.size - 1], since, node)
  if events[events.size - 1].action is :delivered(message) and message.to == node {
    earlier + [message]
  } else {
    earlier
  }
}

// True if the messages among the inputs are these and no others. They're matched one for one, since
// a message that was dropped may look just like one that wasn't.
spec fn hands_over(inputs: [Input], messages: [Message]) -> Bool {
  given = inputs.filter(input => input is :message(_))
  given.size == messages.size and every at, message in messages { carries(given[at], message) }
}

// True if each message that's delivered from `since` on was sent from its receiver's side of the
// current partition, and has never been dropped.
spec fn may_all_arrive(events: [Event], since: Size) -> Bool {
  every at in since..events.size {
    if events[at].action is :delivered(message) {
      was_sent(events, message)
        and not was_dropped(events, message.id)
        and has_clear_path(events, message)
    }
  }
}

// What holds at each step while a round is put together: every delivery from `since` on may arrive,
// and the inputs so far, which are listed by node, hand over just those deliveries.
pub spec fn inputs_match_history(inputs: [List<Input>], events: [Event], since: Size) -> Bool {
  may_all_arrive(events, since)
    and every node, received in inputs { hands_over(received, deliveries(events, since, node)) }
}

// True if each of these flights whose path is clear is still on its way, or has been delivered.
pub spec fn none_withheld(
  flights: Map<MessageId, Flight>,
  run: Run,
  node_count: Size,
  since: Size,
) -> Bool {
  every id, flight in flights {
    if has_clear_path(run.history.events, flight.message) {
      run.relay.in_flight.get(id) == flight
        or (flight.message.to < node_count
          and deliveries(run.history.events, since, flight.message.to).has(flight.message))
    }
  }
}

// True if the nodes that are running are given just the messages that were delivered since `was`,
// all of those may arrive, and none that's due and has a clear path is missing.
pub spec fn is_right_round(round: Round, was: Run, now: Run) -> Bool {
  (events, since) = (now.history.events, was.history.events.size)
  may_all_arrive(events, since)
    and every node, inputs in round.inputs {
      not is_down(events, node) and hands_over(inputs, deliveries(events, since, node))
    }
    and every _, flight in was.relay.in_flight {
      if flight.due <= was.now and has_clear_path(events, flight.message) {
        round.inputs.has(flight.message.to)
          and deliveries(events, since, flight.message.to).has(flight.message)
      }
    }
}
