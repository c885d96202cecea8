// Works out the plan that plays a seeded run again.
import ./history { Action, Event }
import ./monitor { Node }
import ./plan { Directive, Pick, Plan, Step }
import ./relay { Fate }
import ./schedule { Agenda, Schedule, Setup }

// `events` are those of the run's first `ticks` ticks.
pub fn of_run(setup: Setup, events: [Event], ticks: Int) -> Plan uses nothing {
  // The agendas are drawn again, since the history has no seeds. Nor has it a kill that the run's
  // failure came in the middle of, which may be the very cause of that failure.
  var schedule = Schedule.new(setup), seeds = List<u32>(), steps = List<Step>(), rest = events
  for tick in 0..ticks {
    var agenda = schedule.agenda(tick)
    if tick == 0 {
      seeds = replace(edit agenda.starts, []).map(start => start.seed)
    }

    count = rest.partition_point(event => event.tick <= tick)
    for directive in take tick_directives(agenda, rest[..count]) {
      steps.push(Step.new(tick, directive))
    }

    rest = rest[count..]
  }

  Plan { seeds, ticks, steps }
}

// What a plan has to say for a tick with this agenda to have these events.
fn tick_directives(agenda: Agenda, events: [Event]) -> List<Directive> {
  var directives = List<Directive>()
  if agenda.network is some(change) { directives.push(:network(change)) }
  for start in agenda.starts { directives.push(:restart(start)) }
  for request in agenda.submits { directives.push(:submit(request)) }

  var sent_counts = Map<(Node, Node), Int>()
  for event in events {
    :sent(message, fate) = event.action else continue
    (from, to) = (message.from, message.to)
    sent_counts.increment((from, to))
    if needs_step(fate) {
      directives.push(:fault(Pick { from, to, number: sent_counts[(from, to)] }, fate))
    }
  }

  for node, _ in agenda.kills {
    directives.push(:kill(node, events.count(event => is_line_let_out(event.action, node))))
  }

  directives
}

// A message that's lost to its sender's kill is covered by the kill's step.
fn needs_step(fate: Fate) -> Bool { fate is not :on_time | :dropped(:sender_killed) }

// True if this is a line that the node wrote, and that got out before any kill.
fn is_line_let_out(action: Action, node: Node) -> Bool {
  match action {
    :sent(_, :dropped(:sender_killed)) | :save_lost(_, _) => false
    :sent(message, _) => message.from == node
    :saved(by, _, _) | :led(by, _) | :committed(by, _, _) | :installed(by, _) => by == node
    :partitioned(_) | :healed | :restarted(_) | :killed(_) | :submitted(_, _) => false
    :delivered(_) | :dropped(_, _) => false
  }
}
