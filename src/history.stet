// The events of a run, the verdict on them, and the search for the shortest stretch of them that
// shows a violation.
import ./monitor { Index, Leaders, Logs, Node, SnapshotIndex, Violation }
import ./relay { DropReason, Fate, Message, Partition, Tick }

pub data Event { tick: Tick, action: Action }

pub type Action =
  | partitioned(Partition)
  | healed
  | restarted(Node)
  | killed(Node)
  | submitted(Node, entry: Text)
  | sent(Frozen<Message>, Fate)
  | delivered(Frozen<Message>)
  | dropped(Frozen<Message>, DropReason)
  | saved(Node, key: Text, value: Text)
  | save_lost(Node, key: Text)
  | led(Node, term: Int)
  | committed(Node, Index, entries: List<Text>)
  | installed(Node, SnapshotIndex)

// A report is judged as it's recorded, so none can be in the history without being checked.
pub type History {
  pub readonly events: List<Event> = [],
  pub readonly violation: Violation? = none,
  pub readonly leaders: Leaders,
  pub readonly logs: Logs,
}
  // Until there's a violation, the monitor knows all that was reported, and nothing else.
  claim if @violation is none {
    every event in @events { is_known(event.action, @leaders, @logs) }
  }
  claim every term, node in @leaders.by_term {
    any event in @events {
      event.action is :led(leader, led) and leader == node and led == term
    }
  }
  claim every index: Int {
    if @logs.by_index.at(index) is some(entry) { was_committed(@events, index, entry) }
  }
  // Only a node's own reports decide where its commits may start.
  claim if @violation is none {
    every node, index in @logs.highest { index == highest_reported(@events, node) }
  }
  // Nobody is accused without two reports that show it.
  claim if @violation is some(violation) { has_conflict(@events, violation) }
  // A divergence is named at the first index where there is one.
  claim if @violation is some(:diverged(index)) {
    every earlier in 1..index { not has_conflict(@events, :diverged(earlier)) }
  }

pub fn History.new(node_count: Size) -> History {
  claim result.events.is_empty() and result.violation is none

  History { leaders: Leaders.new(), logs: Logs.new(node_count) }
}

// A commit mustn't leave a gap in its node's log.
pub fn History.record(edit self, tick: Tick, take action: Action) {
  require @violation is none
  claim @events == old @events + [Event { tick, action: old action }]
  claim if old action is not :led(_, _) | :committed(_, _, _) { @violation is none }

  @violation = match action {
    :led(node, term) => @leaders.report(node, term)
    :committed(node, index, entries) => @logs.report(node, index, entries)
    :installed(node, index) => {
      @logs.install(node, index)
      none
    }
    else => none
  }

  @events.push(Event { tick, action })
}

spec fn is_known(action: Action, leaders: Leaders, logs: Logs) -> Bool {
  match action {
    :led(node, term) => leaders.by_term.get(term) == node
    :committed(node, start, entries) => node < logs.highest.size
      and start - 1 + entries.size <= logs.highest[node]
      and every at, entry in entries { logs.by_index.at(start + at) == entry }
    else => true
  }
}

// The highest index that a node has committed or installed in these events, or 0.
pub spec fn highest_reported(events: [Event], node: Int) -> Int {
  claim every event in events {
    if event.action is :installed(by, index) and by == node { index <= result }
  }

  last = events.last() else return 0
  earlier = highest_reported(events[..events.size - 1], node)
  match last.action {
    :installed(by, index) if by == node => max(earlier, index)
    :committed(by, start, entries) if by == node and entries.size > 0 =>
      max(earlier, start + entries.size - 1)
    else => earlier
  }
}

spec fn commits(action: Action, index: Int, entry: Text) -> Bool {
  action is :committed(_, start, entries)
    and start <= index < start + entries.size
    and entries[index - start] == entry
}

spec fn was_committed(events: [Event], index: Int, entry: Text) -> Bool {
  any event in events { commits(event.action, index, entry) }
}

// True if two of these events contradict each other about this term or index.
pub spec fn has_conflict(events: [Event], violation: Violation) -> Bool {
  any last in 0..events.size {
    any first in 0..last {
      contradict(events[first].action, events[last].action, violation)
    }
  }
}

// The events from position `first` to position `last`, including both.
pub data Stretch { first: Size, last: Size }

// What a report says about the term or the index that's in dispute.
type Statement = leader(Node) | entry(Text)

fn statement(action: Action, violation: Violation) -> Statement? {
  match (action, violation) {
    (:led(node, term), :two_leaders(disputed)) if term == disputed => :leader(node)
    (:committed(_, start, entries), :diverged(index)) => :entry(try entries.get(index - start))
    else => none
  }
}

spec fn contradict(a: Action, b: Action, violation: Violation) -> Bool {
  match violation {
    :two_leaders(term) => a is :led(a_node, a_term)
      and b is :led(b_node, b_term)
      and a_term == term
      and b_term == term
      and a_node != b_node
    :diverged(index) => a is :committed(_, a_start, a_entries)
      and b is :committed(_, b_start, b_entries)
      and a_start <= index < a_start + a_entries.size
      and b_start <= index < b_start + b_entries.size
      and a_entries[index - a_start] != b_entries[index - b_start]
  }
}

// True if no two of the first `count` events contradict each other and are closer than `found`.
spec fn is_unbeaten(found: Stretch?, events: [Event], count: Int, violation: Violation) -> Bool {
  every last in 0..min(count, events.size) {
    every first in 0..last {
      if contradict(events[first].action, events[last].action, violation) {
        found is some(stretch) and stretch.last - stretch.first <= last - first
      }
    }
  }
}

spec fn shows(stretch: Stretch, events: [Event], violation: Violation) -> Bool {
  stretch.first < stretch.last < events.size
    and contradict(events[stretch.first].action, events[stretch.last].action, violation)
}

// Returns the shortest stretch that begins and ends with reports that contradict each other.
pub fn shortest_stretch(events: [Event], violation: Violation) -> Stretch? {
  claim if result is some(stretch) { shows(stretch, events, violation) }
  claim is_unbeaten(result, events, events.size, violation)

  // The closest pair has no other statement between them, so each is compared with the one before.
  var shortest: Stretch? = none, previous: Size? = none
  for at, event in events {
    // `shortest` is the answer for the events so far, and `previous` is their last statement.
    invariant is_unbeaten(shortest, events, at, violation)
    invariant if previous is some(p) {
      p < at and statement(events[p].action, violation) is not none
    }

    invariant every i in 0..at {
      if statement(events[i].action, violation) is not none { previous is some(p) and i <= p }
    }

    said = statement(event.action, violation) else continue
    if previous is some(first) and statement(events[first].action, violation) != said {
      if not (shortest is some(best) and best.last - best.first <= at - first) {
        shortest = Stretch { first, last: at }
      }
    }

    previous = at
  }

  shortest
}

// The evidence for the violation.
pub fn History.stretch(self) -> Stretch {
  proved require @violation is not none
  claim never panics
  claim @violation is some(violation)
    and shows(result, @events, violation)
    and is_unbeaten(result, @events, @events.size, violation)

  violation = @violation else panic("there's a violation")
  shortest_stretch(@events, violation) else panic("two reports show it")
}
