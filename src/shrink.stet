// Cuts a plan down to the steps that its violation needs.
import ./monitor { Node, Violation }
import ./plan { Plan }
import ./relay { Tick }
import ./run { Run }

// Another term or index still counts as the same kind of violation.
type Kind = two_leaders | diverged

// A violation that a plan showed, its tick, and the positions of the steps that had been used.
data Finding { kind: Kind, tick: Int, used: Set<Size> }

// How a plan's run ended, with a T if it showed a violation.
pub type Outcome<T> = violation(T) | passed | broken_node(Tick, Node, trouble: Text)

// Gives the shrunk plan if the given one shows a violation. `play` runs a plan on fresh nodes.
pub fn shrink<E>(given: Plan, play: fn(Plan) -> Run fails E) -> Outcome<Plan> uses nothing {
  claim if succeeds and result is :violation(shrunk) { is_part_of(shrunk, given) }

  // It's cut from a try that showed the given plan's kind, and no try without one of its steps did.
  claim if succeeds and result is :violation(shrunk) {
    any kind: Kind {
      showed(given, kind) and is_cut_from_try(shrunk, kind) and are_needed(shrunk, 0, kind)
    }
  }

  first = match examine(given, play) {
    :violation(finding) => finding
    :passed => return :passed
    :broken_node(tick, node, trouble) => return :broken_node(tick, node, trouble)
  }

  var best = trimmed(given, first), width = best.steps.size

  // Deleting one step can free another, so the single steps are tried until none of them can go.
  loop {
    invariant is_part_of(best, given)
    invariant showed(given, first.kind) and is_cut_from_try(best, first.kind)

    width = max(min(width, best.steps.size) / 2, 1)
    size_before = best.steps.size

    // This works backward, since deleting a step leaves the run before it as it was.
    var end = best.steps.size
    while end > 0 {
      invariant is_part_of(best, given) and end <= best.steps.size <= size_before
      invariant showed(given, first.kind) and is_cut_from_try(best, first.kind)
      invariant if width == 1 and best.steps.size == size_before {
        are_needed(best, end, first.kind)
      }

      start = max(end - width, 0)
      shorter = without(best, start, end)
      if examine(shorter, play) is :violation(finding) and finding.kind == first.kind {
        best = trimmed(shorter, finding)
      }

      end = min(start, best.steps.size)
    }

    if width == 1 and best.steps.size == size_before { return :violation(best) }
  }
}

spec fn is_part_of(part: Plan, whole: Plan) -> Bool {
  part.seeds == whole.seeds and every step in part.steps { whole.steps.has(step) }
}

spec fn shows(outcome: Outcome<Finding>, kind: Kind) -> Bool {
  outcome is :violation(finding) and finding.kind == kind
}

spec fn showed(candidate: Plan, kind: Kind) -> Bool {
  any examine(tried, _) returned found { tried == candidate and shows(found, kind) }
}

spec fn is_cut_from_try(best: Plan, kind: Kind) -> Bool {
  any examine(tried, _) returned found {
    found is :violation(finding)
      and finding.kind == kind
      and best.ticks == finding.tick + 1
      and is_part_of(best, tried)
      and keeps_used(best, tried, finding)
  }
}

spec fn keeps_used(best: Plan, tried: Plan, finding: Finding) -> Bool {
  every at, step in tried.steps {
    if finding.used.has(at) { best.steps.has(step) }
  }
}

// True if, for each step from `first` on, the plan was tried without it and lost the violation.
spec fn are_needed(best: Plan, first: Int, kind: Kind) -> Bool {
  every at in max(first, 0)..best.steps.size {
    any examine(tried, _) returned found {
      tried.seeds == best.seeds
        and tried.ticks == best.ticks
        and tried.steps == best.steps.without(at)
        and not shows(found, kind)
    }
  }
}

fn without(whole: Plan, start: Size, end: Size) -> Plan {
  Plan { ..whole, steps: whole.steps[..start] + whole.steps[end..] }
}

fn examine<E>(candidate: Plan, play: fn(Plan) -> Run fails E) -> Outcome<Finding> {
  state = play(candidate)
  :planned(playback) = state.source else panic("it's a plan's run")
  match state.failure() else return :passed {
    :violation(violation) =>
      :violation(Finding { kind: kind_of(violation), tick: state.now, used: playback.used })
    :broken_node(node, trouble) => :broken_node(state.now, node, trouble)
  }
}

fn kind_of(violation: Violation) -> Kind {
  match violation {
    :two_leaders(_) => :two_leaders
    :diverged(_) => :diverged
  }
}

// The same run, without the ticks after its failure or the steps that did nothing.
fn trimmed(shown: Plan, finding: Finding) -> Plan {
  claim is_part_of(result, shown) and result.steps.size <= shown.steps.size
  claim keeps_used(result, shown, finding)

  var steps = List<plan.Step>()
  for at, step in shown.steps {
    if finding.used.has(at) { steps.push(step) }
  }

  Plan { seeds: shown.seeds, ticks: finding.tick + 1, steps }
}
