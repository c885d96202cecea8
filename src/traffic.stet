// What a run's history says about its network. Run's claims use these, so they're about the
// partitions, kills and drops that the user is shown.
import json { RawJson }
import ./history { Action, Event }
import ./monitor { Node }
import ./protocol { Input }
import ./relay { Message, MessageId, Partition }

// The latest partition, unless it has been healed.
pub spec fn current_partition(events: [Event]) -> Partition? {
  last = try events.last()
  match last.action {
    :partitioned(partition) => partition
    :healed => none
    else => current_partition(events[..events.size - 1])
  }
}

pub spec fn is_down(events: [Event], node: Node) -> Bool {
  last = events.last() else return false
  match last.action {
    :killed(killed) if killed == node => true
    :restarted(restarted) if restarted == node => false
    else => is_down(events[..events.size - 1], node)
  }
}

// True if the sender and the receiver are on one side, and the receiver is running.
pub spec fn has_clear_path(events: [Event], message: Message) -> Bool {
  not is_down(events, message.to)
    and if current_partition(events) is some(partition) {
      partition.sides.get(message.from) == partition.sides.get(message.to)
    }
}

pub spec fn was_sent(events: [Event], message: Message) -> Bool {
  any event in events { event.action is :sent(sent, _) and sent == message }
}

pub spec fn was_delivered(events: [Event], message: Message) -> Bool {
  any event in events {
    event.action is :delivered(delivered) and delivered == message
  }
}

pub spec fn was_dropped(events: [Event], id: MessageId) -> Bool {
  any event in events { drops(event.action, id) }
}

spec fn drops(action: Action, id: MessageId) -> Bool {
  match action {
    :sent(message, :dropped(_)) | :dropped(message, _) => message.id == id
    else => false
  }
}

// True if this input hands over this message, with its sender and its body.
pub spec fn carries(input: Input, message: Message) -> Bool {
  input is :message(incoming)
    and incoming.from == message.from
    and if RawJson.read_json(message.body) returns body { body == incoming.body }
}

pub spec fn is_given(message: Message, inputs: [Input]) -> Bool {
  any input in inputs { carries(input, message) }
}

// True if the message was sent to this node from its own side of the current partition, and has
// never been dropped.
pub spec fn may_arrive(events: [Event], node: Node, message: Message) -> Bool {
  message.to == node
    and was_sent(events, message)
    and not was_dropped(events, message.id)
    and has_clear_path(events, message)
}

// True if each message among a node's inputs is on record as delivered, and may arrive.
pub spec fn may_be_given(events: [Event], node: Node, inputs: [Input]) -> Bool {
  every input in inputs {
    if input is :message(_) {
      any event in events {
        event.action is :delivered(message)
          and carries(input, message)
          and may_arrive(events, node, message)
      }
    }
  }
}

// Settling a message takes nothing back from the nodes, since a drop is only ever of a message
// whose path is blocked.
pub proof fn still_may_be_given(events: [Event], next: Event, node: Node, inputs: [Input]) {
  require may_be_given(events, node, inputs)
  require next.action is :delivered(_) | :dropped(_, _)
  require if next.action is :dropped(dropped, _) {
    not has_clear_path(events, dropped) and every event in events {
      if event.action is :sent(sent, _) and sent.id == dropped.id { sent == dropped }
    }
  }

  claim may_be_given(events + [next], node, inputs)
}
