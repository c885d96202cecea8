// The events of a run, and the search for the shortest stretch of them that shows a violation.
import ./monitor { Index, Node, Violation }
import ./relay { DropReason, Fate, Message, Partition, Tick }

pub data Event { tick: Tick, action: Action }

pub type Action =
  | partitioned(Partition)
  | healed
  | restarted(Node)
  | killed(Node)
  | submitted(Node, entry: Text)
  | sent(Frozen<Message>, Fate)
  | delivered(Frozen<Message>)
  | dropped(Frozen<Message>, DropReason)
  | saved(Node, key: Text, value: Text)
  | save_lost(Node, key: Text)
  | led(Node, term: Int)
  | committed(Node, Index, entries: List<Text>)

// The events from position `first` to position `last`, including both.
pub data Stretch { first: Size, last: Size }

// What a report says about the term or the index that's in dispute.
type Statement = leader(Node) | entry(Text)

fn statement(action: Action, violation: Violation) -> Statement? {
  match (action, violation) {
    (:led(node, term), :two_leaders(disputed)) if term == disputed => :leader(node)
    (:committed(_, start, entries), :diverged(index)) => :entry(try entries.get(index - start))
    else => none
  }
}

spec fn contradict(a: Action, b: Action, violation: Violation) -> Bool {
  match violation {
    :two_leaders(term) => a is :led(a_node, a_term)
      and b is :led(b_node, b_term)
      and a_term == term
      and b_term == term
      and a_node != b_node
    :diverged(index) => a is :committed(_, a_start, a_entries)
      and b is :committed(_, b_start, b_entries)
      and a_start <= index < a_start + a_entries.size
      and b_start <= index < b_start + b_entries.size
      and a_entries[index - a_start] != b_entries[index - b_start]
  }
}

// True if no two of the first `count` events contradict each other and are closer than `found`.
spec fn is_unbeaten(found: Stretch?, events: [Event], count: Int, violation: Violation) -> Bool {
  every last in 0..min(count, events.size) {
    every first in 0..last {
      if contradict(events[first].action, events[last].action, violation) {
        found is some(stretch) and stretch.last - stretch.first <= last - first
      }
    }
  }
}

spec fn shows(stretch: Stretch, events: [Event], violation: Violation) -> Bool {
  stretch.first < stretch.last < events.size
    and contradict(events[stretch.first].action, events[stretch.last].action, violation)
}

// Returns the shortest stretch that begins and ends with reports that contradict each other.
pub fn shortest_stretch(events: [Event], violation: Violation) -> Stretch? {
  claim if result is some(stretch) { shows(stretch, events, violation) }
  claim is_unbeaten(result, events, events.size, violation)

  // The closest pair has no other statement between them, so each is compared with the one before.
  var shortest: Stretch? = none, previous: Size? = none
  for at, event in events {
    // `shortest` is the answer for the events so far, and `previous` is their last statement.
    invariant is_unbeaten(shortest, events, at, violation)
    invariant if previous is some(p) {
      p < at and statement(events[p].action, violation) is not none
    }

    invariant every i in 0..at {
      if statement(events[i].action, violation) is not none { previous is some(p) and i <= p }
    }

    said = statement(event.action, violation) else continue
    if previous is some(first) and statement(events[first].action, violation) != said {
      if not (shortest is some(best) and best.last - best.first <= at - first) {
        shortest = Stretch { first, last: at }
      }
    }

    previous = at
  }

  shortest
}
