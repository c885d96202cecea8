// Puts the outcome of a run into words.
import system
import ./history { Action, Event, History }
import ./limits { Limits, default_limits }
import ./monitor { Node, Violation }
import ./relay { Fate, Message, Partition, Tick }
import ./run { Run }
import ./schedule { FaultKind, Schedule, Setup }
import ./source { Source }

// One line for a run that passed. For one that failed, all that's needed to understand and replay
// it.
pub fn outcome(state: Run, limits: Limits) -> Text {
  failure = state.failure() else return "{summary(state)}\n"
  (headline, evidence) = match failure {
    :violation(violation) => explain_violation(state.history, violation)
    :broken_node(node, trouble) => (describe_trouble(node, trouble), last_tick(state))
  }

  var lines = ["{name(state.source)}: FAILED at tick {state.now}: {headline}", ""]
    + fault_schedule(state)
    + [""]
    + evidence

  if state.source is :seeded(schedule) {
    options = replay_options(schedule.setup, state.now, limits)
    lines += ["", "To replay it, run the same nodes with: {options}"]
  }

  // Nodes wrote parts of these lines.
  lines.map(line => printable(line) + "\n").join("")
}

// Why `shrink` prints no plan if the given one ends in a broken node.
pub fn cannot_shrink(tick: Tick, node: Node, trouble: Str) -> LogLine {
  reason = printable(describe_trouble(node, trouble))
  "can't shrink a plan that fails at tick {tick}: {system.unquoted_line(reason)}"
}

fn describe_trouble(node: Node, trouble: Str) -> Text { "n{node} {trouble}" }

// Spells out each character that's unsafe to send to a terminal, as JSON would.
fn printable(text: Str) -> Text {
  var shown = ""
  for c in text.chars {
    if c.is_unsafe_to_print() { shown.add(escape(Int(c))) } else { shown.push_char(c) }
  }

  shown
}

// A character that four digits can't hold is written as a surrogate pair.
fn escape(code: Int) -> Text {
  if code <= 0xffff { return "\\u{code.hex(4)}" }
  offset = code - 0x10000
  "\\u{(0xd800 + offset / 0x400).hex(4)}\\u{(0xdc00 + offset % 0x400).hex(4)}"
}

fn name(source: Source) -> Text {
  match source {
    :seeded(schedule) => "seed {schedule.setup.seed}"
    :planned(_) => "plan"
  }
}

fn summary(state: Run) -> Text {
  committed = state.history.logs.by_index.count()
  var counts: List<Text> = [
    state.history.leaders.by_term.size.with_noun("election won", "elections won"),
    committed.with_noun("entry committed", "entries committed"),
    state.history.events
      .count(event => event.action is :partitioned(_))
      .with_noun("partition", "partitions"),
    state.history.events.count(event => event.action is :killed(_)).with_noun("kill", "kills"),
    "{state.relay.dropped.size} of {state.relay.sent_count} messages dropped",
  ]

  if state.source is :planned(playback) {
    step_count = playback.plan.steps.size
    counts.push("{step_count - playback.used.size} of {step_count} steps unused")
  }

  // Nodes that do nothing break no rule, and that mustn't pass for a good result.
  verdict = if committed == 0 { "ok, but nothing was committed" } else { "ok" }
  "{name(state.source)}: {verdict} ({counts.join(", ")})"
}

fn explain_violation(past: History, violation: Violation) -> (Text, List<Text>) {
  proved require past.violation == violation
  claim never panics

  events = past.events
  stretch = past.stretch()
  shown = events[stretch.first..stretch.last + 1]
  headline = match (violation, events[stretch.first].action, events[stretch.last].action) {
    (:two_leaders(term), :led(a, _), :led(b, _)) => "n{a} and n{b} were both leader of term {term}"
    (:diverged(index), :committed(a, a_start, a_entries), :committed(b, b_start, b_entries)) => {
      entries = "n{a} had {a_entries[index - a_start]}, and n{b} has {b_entries[index - b_start]}"
      "committed logs first differ at index {index}: {entries}"
    }
    else => panic("a stretch begins and ends with the reports that contradict each other")
  }

  (headline, ["Shortest stretch that shows it ({shown.size} events):"] + shown.map(event_line))
}

// A node that's stuck in a loop may have written millions of lines. What it was given comes first.
fn last_tick(state: Run) -> List<Text> {
  events =
    state.history.events[state.history.events.partition_point(event => event.tick < state.now)..]
  shown = events.first_items(100)
  ["Events in that tick ({shown.size} of {events.size}):"] + shown.map(event_line)
}

fn fault_schedule(state: Run) -> List<Text> {
  faults = state.history.events.filter(
    event => event.action is :partitioned(_) | :healed | :killed(_) | :restarted(_)
  )
  var lines: List<Text> = ["Fault schedule:"]
  if state.source is :seeded(schedule) { lines.push("  {message_faults(schedule)}") }
  lines + faults.map(event_line)
}

fn message_faults(schedule: Schedule) -> Text {
  rates: [(FaultKind, Size, Str); 4] = [
    (:drop, schedule.rates.drop_percent, "dropped"),
    (:delay, schedule.rates.delay_percent, "delayed"),
    (:reorder, schedule.rates.reorder_percent, "reordered"),
    (:duplicate, schedule.rates.duplicate_percent, "duplicated"),
  ]

  parts = rates.map(
    ((kind, percent, verb)) => "{if schedule.setup.allows(kind) { percent } else { 0 }}% {verb}"
  )
  "messages: {parts.join(", ")}, with lags of up to {schedule.rates.max_lag} ticks"
}

// A shorter run is a prefix of a longer one, so the replay stops at the tick that failed.
fn replay_options(setup: Setup, failing_tick: Tick, limits: Limits) -> Text {
  var options = "--seed {setup.seed} --nodes {setup.node_count} --ticks {failing_tick + 1}"
  for kind in setup.without { options.add(" --without {kind.name}") }
  if limits.timeout != default_limits.timeout { options.add(" --timeout {limits.timeout}") }
  if limits.output_mb != default_limits.output_mb {
    options.add(" --max-output {limits.output_mb}")
  }

  options
}

fn event_line(event: Event) -> Text { "  tick {event.tick}: {describe(event.action)}" }

fn describe(action: Action) -> Text {
  match action {
    :partitioned(partition) => "partition {describe_partition(partition)}"
    :healed => "partition healed"
    :restarted(node) => "n{node} restarted"
    :killed(node) => "n{node} killed"
    :submitted(node, entry) => "client submitted \"{entry}\" to n{node}"
    :sent(message, fate) => "{route(message)} sent{describe_fate(fate)}: {message.body}"
    :delivered(message) => "{route(message)} delivered: {message.body}"
    :dropped(message, reason) => "{route(message)} dropped ({reason.description})"
    :saved(node, key, value) => "n{node} saved {key}: {value}"
    :save_lost(node, key) => "n{node} didn't live to save {key}"
    :led(node, term) => "n{node} is LEADER of term {term}"
    :committed(node, index, entries) =>
      "n{node} COMMITTED from index {index}: [{entries.join(",")}]"
    :installed(node, index) => "n{node} installed a SNAPSHOT up to index {index}"
  }
}

fn route(message: Message) -> Text { "#{message.id} n{message.from}->n{message.to}" }

fn describe_fate(fate: Fate) -> Text {
  match fate {
    :on_time => ""
    :dropped(reason) => ", and dropped ({reason.description})"
    :delayed(ticks) => ", and delayed by {ticks}"
    :reordered(ticks) => ", and reordered by {ticks}"
    :duplicated(ticks) => ", and duplicated after {ticks}"
  }
}

// As in "n0 n2 | n1".
pub fn describe_partition(partition: Partition) -> Text {
  partition.groups().map(nodes => nodes.map(node => "n{node}").join(" ")).join(" | ")
}
