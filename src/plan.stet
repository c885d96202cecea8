// A run's faults and client requests, written out in a file. README.md describes the format, and
// this module alone reads and writes it.
import ./monitor { Node }
import ./relay { Fate, Partition, Tick }
import ./schedule { NetworkChange, Request, Start }

// There's a seed for each node's first start.
pub data Plan { seeds: List<u32>, ticks: Int, steps: List<Step> }

// `text` is the step's own words, so that one which was read from a file is printed unchanged.
pub data Step { tick: Tick, directive: Directive, text: Text }

pub type Directive =
  | network(NetworkChange)
  | restart(Start)
  | submit(Request)
  | kill(Node, line_count: Size)
  | fault(Pick, Fate)

// One of a tick's messages. Those on each link are numbered from 1.
pub data Pick { from: Node, to: Node, number: Size }

pub data Refusal { line: Size, problem: Problem }

pub table Problem   | message: LogLine {
  bad_seeds         | "expected `seeds`, and a number from 0 to 4294967295 for each node"
  bad_ticks         | "expected `ticks`, and a number of at least 1"
  unknown_step      | "expected a tick, and then a step with the words that it takes"
  bad_number        | "expected a whole number"
  number_too_large  | "a number is too large"
  zero              | "a message's number and a lag have to be at least 1"
  bad_entry         | "an entry has only letters and digits"
  unknown_node      | "there's no such node"
  tick_outside_run  | "the tick is outside the run"
  tick_out_of_order | "the tick is below the previous step's"
  bad_partition     | "a partition has to name each node once, across two or more sides"
  second_change     | "the network already changes in this tick"
  second_fault      | "this message already has a fault"
  second_kill       | "this node is already killed in this tick"
  second_restart    | "this node is already restarted in this tick"
}

pub fn Plan.text(self) -> Text {
  var text = "seeds {@seeds.map(seed => "{seed}").join(" ")}\nticks {@ticks}\n"
  for step in @steps { text.add("{step.text}\n") }
  text
}

// A step in the usual spelling.
pub fn Step.new(tick: Tick, take directive: Directive) -> Step {
  text = "{tick} {spell_directive(directive)}"
  Step { tick, directive, text }
}

fn spell_directive(directive: Directive) -> Text {
  match directive {
    :network(:partition(partition)) => "partition {spell_partition(partition)}"
    :network(:heal) => "heal"
    :restart(start) => "restart n{start.node} {start.seed}"
    :submit(request) => "submit n{request.node} {request.entry}"
    :kill(node, line_count) => "kill n{node} {line_count}"
    :fault(pick, :dropped(_)) => "drop {spell_pick(pick)}"
    :fault(pick, :delayed(lag)) => "delay {spell_pick(pick)} {lag}"
    :fault(pick, :reordered(lag)) => "reorder {spell_pick(pick)} {lag}"
    :fault(pick, :duplicated(lag)) => "duplicate {spell_pick(pick)} {lag}"
    :fault(_, :on_time) => panic("a message that's on time has no step")
  }
}

// A report happens to word a partition in the same way. It has its own code for that, so that it
// can be reworded without breaking saved plans.
fn spell_partition(partition: Partition) -> Text {
  partition.groups().map(nodes => nodes.map(node => "n{node}").join(" ")).join(" | ")
}

fn spell_pick(pick: Pick) -> Text { "n{pick.from} n{pick.to} {pick.number}" }

// Fails with a Refusal for the first line that's wrong.
pub fn read(text: Str) -> Plan {
  claim if succeeds {
    result.seeds.size >= 1
      and result.ticks >= 1
      and are_playable(result.steps, result.seeds.size, result.ticks)
  }

  var reader = Reader {}
  lines = text.lines()
  for at, line in lines {
    words = line.words().list()
    if words.is_empty() or words[0].starts_with("#") { continue }
    reader.take_line(words) catch problem { fail Refusal { line: at + 1, problem } }
  }

  seeds = reader.seeds else fail Refusal { line: lines.size + 1, problem: :bad_seeds }
  ticks = reader.ticks else fail Refusal { line: lines.size + 1, problem: :bad_ticks }
  Plan { seeds, ticks, steps: reader.steps }
}

// True if the steps are in order and inside the run, and name only its nodes, and none clash.
spec fn are_playable(steps: [Step], node_count: Int, ticks: Int) -> Bool {
  every at, step in steps {
    0 <= step.tick < ticks and fits(step.directive, node_count) and every earlier in steps[..at] {
      earlier.tick < step.tick
        or (earlier.tick == step.tick and not clash(earlier.directive, step.directive))
    }
  }
}

spec fn fits(directive: Directive, node_count: Int) -> Bool {
  match directive {
    :network(:partition(partition)) => partition.sides.size == node_count
    :network(:heal) => true
    :restart(start) => start.node < node_count
    :submit(request) => request.node < node_count
    :kill(node, _) => node < node_count
    :fault(pick, _) => pick.from < node_count and pick.to < node_count
  }
}

spec fn clash(a: Directive, b: Directive) -> Bool {
  match (a, b) {
    (:network(_), :network(_)) => true
    (:restart(one), :restart(other)) => one.node == other.node
    (:kill(one, _), :kill(other, _)) => one == other
    (:fault(one, _), :fault(other, _)) => one == other
    else => false
  }
}

// What a tick can only have one step for.
type Slot = network | restart(Node) | kill(Node) | message(Pick)

type Reader {
  seeds: List<u32>? = none,
  ticks: Int? = none,
  steps: List<Step> = [],
  taken: Set<(Tick, Slot)> = Set(),
}
  claim if @seeds is some(seeds) { seeds.size >= 1 }
  claim if @seeds is some(seeds) and @ticks is some(ticks) {
    ticks >= 1 and are_playable(@steps, seeds.size, ticks)
  } else {
    @ticks is none and @steps.is_empty()
  }
  claim every step in @steps {
    if slot(step.directive) is some((needed, _)) { @taken.has((step.tick, needed)) }
  }

fn Reader.take_line(edit self, words: [Str]) {
  node_count = @seeds?.size else {
    @seeds = read_seeds(words) else fail Problem.bad_seeds
    return
  }

  ticks = @ticks else {
    @ticks = read_ticks(words) else fail Problem.bad_ticks
    return
  }

  tick = words[0].parse_digits(10) else fail Problem.unknown_step
  directive = read_directive(words[1..], node_count)
  if tick >= ticks { fail Problem.tick_outside_run }
  if @steps.last() is some(previous) and tick < previous.tick { fail Problem.tick_out_of_order }
  if slot(directive) is some((needed, problem)) and not @taken.add((tick, needed)) { fail problem }
  @steps.push(Step { tick, directive, text: words.join(" ") })
}

// Also returns what's wrong with a second step for that slot.
fn slot(directive: Directive) -> (Slot, Problem)? {
  match directive {
    :network(_) => (:network, :second_change)
    :restart(start) => (:restart(start.node), :second_restart)
    :kill(node, _) => (:kill(node), :second_kill)
    :fault(pick, _) => (:message(pick), :second_fault)
    :submit(_) => none
  }
}

fn read_seeds(words: [Str]) -> List<u32>? {
  ["seeds", _, ..] = words else return none
  var seeds = List<u32>()
  for word in words[1..] { seeds.push(try u32.of(try word.parse_digits(10))) }
  seeds
}

fn read_ticks(words: [Str]) -> Int? {
  ["ticks", word] = words else return none
  ticks = try word.parse_digits(10)
  if ticks >= 1 { ticks } else { none }
}

fn read_directive(words: [Str], node_count: Size) -> Directive {
  claim if succeeds { fits(result, node_count) }

  match words {
    ["partition", ..] => :network(:partition(read_partition(words[1..], node_count)))
    ["heal"] => :network(:heal)
    ["restart", node, seed] => :restart(Start {
      node: read_node(node, node_count),
      seed: u32.of(read_size(seed)) else fail Problem.number_too_large,
    })
    ["submit", node, entry] =>
      :submit(Request { node: read_node(node, node_count), entry: read_entry(entry) })
    ["kill", node, count] => :kill(read_node(node, node_count), read_size(count))
    ["drop", from, to, number] => :fault(read_pick(from, to, number, node_count), :dropped(:lost))
    ["delay", from, to, number, lag] =>
      :fault(read_pick(from, to, number, node_count), :delayed(read_positive(lag)))
    ["reorder", from, to, number, lag] =>
      :fault(read_pick(from, to, number, node_count), :reordered(read_positive(lag)))
    ["duplicate", from, to, number, lag] =>
      :fault(read_pick(from, to, number, node_count), :duplicated(read_positive(lag)))
    else => fail Problem.unknown_step
  }
}

fn read_partition(words: [Str], node_count: Size) -> Partition {
  var sides = Map<Node, Int>(), side_count = 0
  for names in words.split_where(word => word == "|") {
    if names.is_empty() { fail Problem.bad_partition }
    for name in names {
      node = read_node(name, node_count)
      if sides.has(node) { fail Problem.bad_partition }
      sides[node] = side_count
    }

    side_count += 1
  }

  if side_count < 2 or sides.size < node_count { fail Problem.bad_partition }
  Partition { sides: List.filled_by(node_count, node => sides[node]) }
}

fn read_pick(from: Str, to: Str, number: Str, node_count: Size) -> Pick {
  Pick {
    from: read_node(from, node_count),
    to: read_node(to, node_count),
    number: read_positive(number),
  }
}

fn read_node(word: Str, node_count: Size) -> Node {
  node = word.trim_prefix("n").parse_digits(10) else fail Problem.unknown_node
  if node >= node_count or word != "n{node}" { fail Problem.unknown_node }
  node
}

fn read_entry(word: Str) -> Text {
  if not word.bytes.all(byte => byte.is_letter() or byte.is_digit()) { fail Problem.bad_entry }
  word
}

fn read_size(word: Str) -> Size {
  if not word.bytes.all(byte => byte.is_digit()) { fail Problem.bad_number }
  number = word.parse_digits(10) else fail Problem.number_too_large
  Size.of(number) else fail Problem.number_too_large
}

fn read_positive(word: Str) -> Size {
  number = read_size(word)
  if number == 0 { fail Problem.zero }
  number
}
