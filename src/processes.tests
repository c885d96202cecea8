import exec { FakeExec, FakeStreams, Script, ScriptStep, Scripts }
import ./end_to_end/scripted { await_tick, node }
import ./lines { done_line, leader_line }
import ./protocol { Input, Time }

with Exec, Scripts = FakeExec.new(), Net = FakeStreams.new()

const limit = 1_000_000
const too_much = "wrote more in one tick than --max-output allows"

// A few of these often add up to the limit, or miss it by a byte.
table Length | bytes: Size {
  short      | 50
  under_half | 499_999
  half       | 500_000
  over_half  | 500_001
  most       | 999_950
}

// How a line is written. Its length includes its line ending.
data Line { length: Length, has_cr: Bool, pauses_before_end: Bool }

type FewLines = List<Line> where it.size <= 4

fn Line.steps(self, line: Str) -> List<ScriptStep> {
  start = line.trim().pad_start(@length.bytes - if @has_cr { 2 } else { 1 })
    + if @has_cr { "\r" } else { "" }
  if @pauses_before_end {
    [:stdout(start), :sleep(100ms), :stdout("\n")]
  } else {
    [:stdout(start + "\n")]
  }
}

fn terms(reply: Reply) -> List<Int> {
  (reply.outputs + reply.late).map(output => {
    :leader(leader) = output else panic("these nodes only lead")
    leader.term
  })
}

test "a line counts exactly when it ends within the limit" (reports: FewLines, done: Line) {
  var steps = List<ScriptStep>(), total = 0, fitting = List<Int>()
  for term, line in reports {
    steps.append(line.steps(leader_line(term)))
    total += line.length.bytes
    if total <= limit { fitting.push(term) }
  }

  Exec.register("node", node(steps + done.steps(done_line(0))))
  var nodes = Processes.new("node", Limits { output_mb: 1 })
  replies =
    nodes.exchange(Round { tick: 0, starts: [0], inputs: Map.of_pairs([(0, [])]), kills: [] })
  expect terms(replies[0]) == fitting
  expect replies[0].trouble == if total + done.length.bytes > limit { too_much } else { none }
}

type UpToTwoLines = List<Line> where it.size <= 2

// What n0 writes for one tick, and how that's timed. n1 only answers.
data Turn {
  before: Line?,
  done: Line,
  after: UpToTwoLines,
  waits_for_tick: Bool,
  is_other_slow: Bool,
}

type FewTurns = List<Turn> where 1 <= it.size <= 3

test "a node's bytes alone decide which lines count in each tick, and whether it's blamed" (
  turns: FewTurns,
  is_killed: Bool,
) {
  last = turns.size - 1
  var steps = List<ScriptStep>(), other_steps = List<ScriptStep>()

  // Each tick's lines, as their length and their term. A done has no term.
  var owned = List.filled(turns.size, List<(Size, Int?)>())
  for tick, turn in turns {
    asked = await_tick(tick)
    if turn.waits_for_tick { steps.push(asked) }
    if turn.before is some(line) {
      steps.append(line.steps(leader_line(10 * tick)))
      owned[tick].push((line.length.bytes, 10 * tick))
    }

    steps.append(turn.done.steps(done_line(tick)))
    owned[tick].push((turn.done.length.bytes, none))
    for at, line in turn.after {
      steps.append(line.steps(leader_line(10 * tick + at + 1)))
      owned[min(tick + 1, last)].push((line.length.bytes, 10 * tick + at + 1))
    }

    // A kill is held back until n0 has had its say, so that nothing races with it.
    other_steps.push(asked)
    if turn.is_other_slow or (is_killed and tick == last) { other_steps.push(:sleep(3s)) }
    other_steps.push(:stdout(done_line(tick)))
  }

  Exec.register_once("node", node(steps))
  Exec.register_once("node", node(other_steps))
  var nodes = Processes.new("node", Limits { output_mb: 1 })
  for tick, lines in owned {
    var total = 0, fitting = List<Int>()
    for (length, term) in lines {
      total += length
      if total <= limit and term is some(number) { fitting.push(number) }
    }

    var reply = nodes.exchange(Round {
      tick,
      starts: if tick == 0 { [0, 1] } else { [] },
      inputs: Map.of([0, 1], id => (id, [Input.tick(Time { tick })])),
      kills: if is_killed and tick == last { [0] } else { [] },
    })[0]

    if tick == last and not is_killed and reply.trouble is none {
      reply = Reply { ..nodes.finish()[0], outputs: reply.outputs }
    }

    expect terms(reply) == fitting
    expect reply.trouble == if total > limit { too_much } else { none }
    if total > limit { return }
  }
}
