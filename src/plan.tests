const every_step = """
  seeds 11 22 4294967295
  ticks 40
  3 submit n0 e1
  4 drop n0 n2 1
  5 delay n0 n1 2 6
  5 reorder n1 n1 1 7
  5 duplicate n2 n0 3 8
  7 partition n1 | n2 n0
  9 kill n1 2
  12 restart n1 99
  39 heal

  """

test "each kind of step is read, and is printed as it was written" {
  plan = read(every_step)
  expect plan.seeds == [11, 22, 4294967295] and plan.ticks == 40 and plan.text() == every_step
  expect plan.steps.map(step => (step.tick, step.directive)) == [
    (3, :submit(Request { node: 0, entry: "e1" })),
    (4, :fault(Pick { from: 0, to: 2, number: 1 }, :dropped(:lost))),
    (5, :fault(Pick { from: 0, to: 1, number: 2 }, :delayed(6))),
    (5, :fault(Pick { from: 1, to: 1, number: 1 }, :reordered(7))),
    (5, :fault(Pick { from: 2, to: 0, number: 3 }, :duplicated(8))),
    (7, :network(:partition(Partition { sides: [1, 0, 1] }))),
    (9, :kill(1, 2)),
    (12, :restart(Start { node: 1, seed: 99 })),
    (39, :network(:heal)),
  ]
}

test "each kind of step is spelled as it's read, with a partition's nodes in order" {
  plan = read(every_step)
  respelled = Plan { ..plan, steps: plan.steps.map(step => Step.new(step.tick, step.directive)) }
  expect respelled.text() == every_step.replace("n1 | n2 n0", "n0 n2 | n1")
}

test "comments, blank lines and spacing are left out" {
  expect read("# a\r\n\r\nseeds  1\t2\r\n  # b\nticks 9\n \n 007   kill n1 0 ").text()
    == "seeds 1 2\nticks 9\n007 kill n1 0\n"
}

test "a plan has to begin with its seeds and its ticks" {
  (text, line, problem) = each(
    ("", 1, Problem.bad_seeds),
    ("# nothing\n", 2, Problem.bad_seeds),
    ("ticks 5\nseeds 1\n", 1, Problem.bad_seeds),
    ("seeds\nticks 5\n", 1, Problem.bad_seeds),
    ("seeds 1 4294967296\nticks 5\n", 1, Problem.bad_seeds),
    ("seeds -1\nticks 5\n", 1, Problem.bad_seeds),
    ("seeds 1\n", 2, Problem.bad_ticks),
    ("seeds 1\n\n0 heal\n", 3, Problem.bad_ticks),
    ("seeds 1\nticks 0\n", 2, Problem.bad_ticks),
    ("seeds 1\nticks 5 6\n", 2, Problem.bad_ticks),
  )

  expect read(text) fails Refusal { line: at, problem: found } and at == line and found == problem
}

// Returns what's wrong with the last of these steps, in a run of three nodes and ten ticks.
fn problem_with(steps: Str) -> Problem? {
  _ = read("seeds 1 2 3\nticks 10\n\n# The steps:\n{steps}") catch refusal {
    expect refusal.line == 4 + steps.lines().size
    return refusal.problem
  }

  none
}

test problem_with {
  "ticks 10"                            => :unknown_step
  "1"                                   => :unknown_step
  "-1 heal"                             => :unknown_step
  "1 rain"                              => :unknown_step
  "1 heal # now"                        => :unknown_step
  "1 submit n0"                         => :unknown_step
  "1 drop n0 n1 1 2"                    => :unknown_step
  "1 delay n0 n1 1"                     => :unknown_step
  "1 submit n0 a-b"                     => :bad_entry
  "1 kill n0 -1"                        => :bad_number
  "1 restart n0 4294967296"             => :number_too_large
  "1 delay n0 n1 1 9223372036854775807" => :number_too_large
  "1 kill n0 99999999999999999999"      => :number_too_large
  "1 drop n0 n1 0"                      => :zero
  "1 delay n0 n1 1 0"                   => :zero
  "1 reorder n0 n1 1 0"                 => :zero
  "1 duplicate n0 n1 1 0"               => :zero
  "1 kill n3 0"                         => :unknown_node
  "1 kill 0 0"                          => :unknown_node
  "1 kill n01 0"                        => :unknown_node
  "1 drop n0 n3 1"                      => :unknown_node
  "1 partition n0 n1 | n2 n3"           => :unknown_node
  "10 heal"                             => :tick_outside_run
  "5 heal\n4 submit n0 a"               => :tick_out_of_order
  "1 partition"                         => :bad_partition
  "1 partition n0 n1 n2"                => :bad_partition
  "1 partition n0 | n1"                 => :bad_partition
  "1 partition n0 n1 | n1"              => :bad_partition
  "1 partition n0 n1 | n1 n2"           => :bad_partition
  "1 partition n0 n1 n2 |"              => :bad_partition
  "1 partition | n0 n1 | n2"            => :bad_partition
  "1 partition n0 | | n1 n2"            => :bad_partition
  "1 heal\n1 submit n0 a\n1 partition n0 | n1 n2" => :second_change
  "1 drop n0 n2 1\n1 delay n0 n2 1 3"   => :second_fault
  "1 kill n0 1\n1 kill n0 2"            => :second_kill
  "1 restart n0 1\n1 restart n0 2"      => :second_restart
  "0 heal\n9 partition n0 | n1 | n2"    => none
  "1 submit n0 A1\n1 submit n0 A1"      => none
  "1 kill n0 1\n1 kill n1 1\n1 restart n0 1\n1 restart n1 1\n2 kill n0 1" => none
  "1 drop n0 n2 1\n1 drop n0 n2 2\n1 drop n2 n0 1\n1 drop n0 n1 1\n2 drop n0 n2 1" => none
}
