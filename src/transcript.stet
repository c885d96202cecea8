// Writes out the plan of a seeded run.
import ./history { Action, Event }
import ./monitor { Node }
import ./relay { Fate }
import ./report
import ./schedule { Agenda, Schedule, Setup }

// The plan that plays `events` again. They're those of a run's first `ticks` ticks.
pub fn plan_text(setup: Setup, events: [Event], ticks: Int) -> Text uses nothing {
  // The agendas are drawn again, since the history has no seeds. Nor has it a kill that the run's
  // failure came in the middle of, which may be the very cause of that failure.
  var schedule = Schedule.new(setup), text = "", rest = events
  for tick in 0..ticks {
    var agenda = schedule.agenda(tick)
    if tick == 0 {
      seeds = replace(edit agenda.starts, []).map(start => "{start.seed}")
      text.add("seeds {seeds.join(" ")}\nticks {ticks}\n")
    }

    count = rest.partition_point(event => event.tick <= tick)
    for step in steps(agenda, rest[..count]) { text.add("{tick} {step}\n") }
    rest = rest[count..]
  }

  text
}

// One tick's steps, without their tick.
fn steps(agenda: Agenda, events: [Event]) -> List<Text> {
  var steps = List<Text>()
  if agenda.network is some(change) {
    steps.push(match change {
      :partition(partition) => "partition {report.describe_partition(partition)}"
      :heal => "heal"
    })
  }

  for start in agenda.starts { steps.push("restart n{start.node} {start.seed}") }
  for request in agenda.submits { steps.push("submit n{request.node} {request.entry}") }

  var sent_counts = Map<(Node, Node), Int>()
  for event in events {
    :sent(message, fate) = event.action else continue
    link = (message.from, message.to)
    sent_counts.increment(link)
    if fault("n{message.from} n{message.to} {sent_counts[link]}", fate) is some(step) {
      steps.push(step)
    }
  }

  for node, _ in agenda.kills {
    steps.push("kill n{node} {events.count(event => writer(event.action) == node)}")
  }

  steps
}

fn fault(pick: Str, fate: Fate) -> Text? {
  match fate {
    :on_time | :dropped(:sender_killed) => none
    :dropped(_) => "drop {pick}"
    :delayed(lag) => "delay {pick} {lag}"
    :reordered(lag) => "reorder {pick} {lag}"
    :duplicated(lag) => "duplicate {pick} {lag}"
  }
}

// The node that wrote this, if it's a line that got out before any kill.
fn writer(action: Action) -> Node? {
  match action {
    :sent(_, :dropped(:sender_killed)) | :save_lost(_, _) => none
    :sent(message, _) => message.from
    :saved(node, _, _) | :led(node, _) | :committed(node, _, _) | :installed(node, _) => node
    :partitioned(_) | :healed | :restarted(_) | :killed(_) | :submitted(_, _) => none
    :delivered(_) | :dropped(_, _) => none
  }
}
