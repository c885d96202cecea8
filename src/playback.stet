// Hands a plan's steps to a run, as a Schedule does with a seed's, and notes which of them are
// used.
import ./monitor { Node }
import ./plan { Pick, Plan }
import ./relay { Fate, Tick }
import ./schedule { Agenda, Start }

pub type Playback {
  pub readonly plan: Plan,
  // The positions of the steps that have been used.
  pub readonly used: Set<Size> = Set(),
  next_step: Size = 0,
  is_partitioned: Bool = false,
  down: Set<Node> = Set(),
  // This tick's faults, each with its step's position, and its messages so far on each link.
  faults: Map<Pick, (Size, Fate)> = Map(),
  sent_counts: Map<(Node, Node), Int> = Map(),
}

pub fn Playback.new(take plan: Plan) -> Playback uses nothing { Playback { plan } }

// Call this once for each tick, counting from 0.
pub fn Playback.agenda(edit self, now: Tick) -> Agenda uses nothing {
  var agenda = Agenda {}
  if now == 0 {
    for node, seed in @plan.seeds { agenda.starts.push(Start { node, seed }) }
  }

  first = @next_step
  while @plan.steps.get(@next_step)?.tick == now { @next_step += 1 }
  @faults.clear()
  @sent_counts.clear()

  // Restarts come before submits and kills, wherever they're written among the tick's steps.
  for at in first..@next_step {
    if @plan.steps[at].directive is :restart(start) and @down.swap_remove(start.node) {
      agenda.starts.push(start)
      @used.add(at)
    }
  }

  for at in first..@next_step {
    match @plan.steps[at].directive {
      :network(change) if change is :partition(_) or @is_partitioned => {
        @is_partitioned = change is :partition(_)
        agenda.network = change
        @used.add(at)
      }
      :submit(request) if not @down.has(request.node) => {
        agenda.submits.push(request)
        @used.add(at)
      }
      :kill(node, line_count) if not @down.has(node) => {
        agenda.kills[node] = :after(line_count)
        @used.add(at)
      }
      :fault(pick, fate) => @faults[pick] = (at, fate)
      :network(_) | :restart(_) | :submit(_) | :kill(_, _) => {}
    }
  }

  @down.extend(agenda.kills.keys())
  agenda
}

// The fate of the next message on a link, in the tick of the last agenda.
pub fn Playback.fate(edit self, from: Node, to: Node) -> Fate uses nothing {
  @sent_counts.increment((from, to))
  (at, fate) = @faults.get(Pick { from, to, number: @sent_counts[(from, to)] }) else return :on_time
  @used.add(at)
  fate
}
