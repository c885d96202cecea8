// What a run's history says about the lines that its nodes wrote. Run's claims use these, as they
// use traffic.stet for its network.
import ./history { Action, Event }
import ./monitor { Node }
import ./protocol { Output }
import ./run { Reply, Run }

// True if this is the event that stands for this output of this node.
pub spec fn is_event_for(action: Action, node: Node, output: Output) -> Bool {
  match (action, output) {
    (:led(by, term), :leader(leader)) => by == node and term == leader.term
    (:committed(by, index, entries), :commit(commit)) => by == node
      and index == commit.index
      and if commit.normalized_entries() returns normalized { entries == normalized }
    (:installed(by, index), :snapshot(snapshot)) => by == node and index == snapshot.index
    (:sent(message, _), :send(outgoing)) => message.from == node
      and message.to == outgoing.to
      and if outgoing.body.json() returns body { message.body == body }
    (:saved(by, key, _) | :save_lost(by, key), :save(save)) => by == node and key == save.key
    else => false
  }
}

// True if the events at `start` are for these outputs. Each has an event of its own, in order, even
// if it repeats an earlier one.
pub spec fn appear_at(events: [Event], start: Int, node: Node, outputs: [Output]) -> Bool {
  0 <= start <= events.size - outputs.size
    and every at, output in outputs { is_event_for(events[start + at].action, node, output) }
}

// True if the node wasn't in trouble, and all that it wrote is among the events from `since` on.
pub spec fn was_heard_out(events: [Event], since: Int, node: Node, reply: Reply) -> Bool {
  reply.trouble is none and any start in since..=events.size {
    appear_at(events, start, node, reply.outputs + reply.late)
  }
}

pub spec fn has_all_replies(events: [Event], since: Int, replies: Map<Node, Reply>) -> Bool {
  every node, reply in replies { was_heard_out(events, since, node, reply) }
}

// True if the events from `since` on are the node's first outputs, and its next is a message to
// nobody, or a commit that skips an entry which none of its snapshots holds.
pub spec fn is_fair_blame(run: Run, node: Node, outputs: [Output], since: Int) -> Bool {
  events = run.history.events
  taken = events.size - since
  refused = outputs.get(taken) else return false
  appear_at(events, since, node, outputs[..taken]) and match refused {
    :send(outgoing) => outgoing.to >= run.node_count()
    :commit(commit) => every event in events {
      if event.action is :installed(by, index) and by == node { commit.index > index + 1 }
    }
    else => false
  }
}
