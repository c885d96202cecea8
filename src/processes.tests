import exec { FakeExec, FakeStreams, Script, ScriptStep, Scripts }

with Exec, Scripts = FakeExec.new(), Net = FakeStreams.new()

const limit = 1_000_000
const too_much = "wrote more in one tick than --max-output allows"

// A few of these often add up to the limit, or miss it by a byte.
table Length | bytes: Size {
  short      | 50
  under_half | 499_999
  half       | 500_000
  over_half  | 500_001
  most       | 999_950
}

// How a line is written. Its length includes its line ending.
data Line { length: Length, has_cr: Bool, pauses_before_end: Bool }

type FewLines = List<Line> where it.size <= 4

fn Line.steps(self, value: Str) -> List<ScriptStep> {
  start = value.pad_start(@length.bytes - if @has_cr { 2 } else { 1 })
    + if @has_cr { "\r" } else { "" }
  if @pauses_before_end {
    [:stdout(start), :sleep(100ms), :stdout("\n")]
  } else {
    [:stdout(start + "\n")]
  }
}

fn leader_line(term: Int) -> Text { "\{\"type\":\"leader\",\"term\":{term}}" }

fn done_line(tick: Int) -> Text { "\{\"type\":\"done\",\"tick\":{tick}}" }

fn terms(reply: Reply) -> List<Int> {
  (reply.outputs + reply.late).map(output => {
    :leader(leader) = output else panic("these nodes only lead")
    leader.term
  })
}

test "a line counts exactly when it ends within the limit" (reports: FewLines, done: Line) {
  var steps = List<ScriptStep>(), total = 0, fitting = List<Int>()
  for term, line in reports {
    steps.append(line.steps(leader_line(term)))
    total += line.length.bytes
    if total <= limit { fitting.push(term) }
  }

  Exec.register("node", Script { steps: steps + done.steps(done_line(0)) + [:read_to_end] })
  var nodes = Processes.new("node", Limits { ..default_limits, output_mb: 1 })
  replies =
    nodes.exchange(Round { tick: 0, starts: [0], inputs: Map.of_pairs([(0, [])]), kills: [] })
  expect terms(replies[0]) == fitting
  expect replies[0].trouble == if total + done.length.bytes > limit { too_much } else { none }
}
