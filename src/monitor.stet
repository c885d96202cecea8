// Judges what the nodes report: one leader for each term, and committed logs that never diverge.

// Nodes are numbered from 0.
pub type Node = Size

// A position in a log. The first entry has index 1.
pub type Index = Int where it >= 1

// What two reports disagree about.
pub type Violation = two_leaders(term: Int) | diverged(index: Index)

// Returns the position of the first entry where two logs differ, counting from 0, or none if the
// shorter is a prefix of the longer.
pub fn first_difference(a: [Text], b: [Text]) -> Size? {
  claim (result is none) == agree(a, b)
  claim if result is some(at) { differ_first_at(a, b, at) }

  for at in 0..min(a.size, b.size) {
    if a[at] != b[at] { return at }
  }

  none
}

spec fn agree(a: [Text], b: [Text]) -> Bool {
  every at in 0..min(a.size, b.size) { a[at] == b[at] }
}

spec fn differ_first_at(a: [Text], b: [Text], at: Int) -> Bool {
  0 <= at < min(a.size, b.size)
    and a[at] != b[at]
    and every earlier in 0..at { a[earlier] == b[earlier] }
}

// Who has led each term. `accepted` is every report that raised no alarm, as (term, node).
pub type Leaders {
  pub readonly by_term: Map<Int, Node> = Map(),
  accepted: ProofOnly<List<(Int, Node)>> = proof_only([]),
}
  claim every report in @accepted { @by_term.get(report.0) == report.1 }
  claim every term, node in @by_term { @accepted.has((term, node)) }
  // No split brain goes unnoticed.
  claim every a in @accepted {
    every b in @accepted { a.0 != b.0 or a.1 == b.1 }
  }

pub fn Leaders.new() -> Leaders { Leaders {} }

pub fn Leaders.report(edit self, node: Node, term: Int) -> Violation? {
  claim (result is not none)
    == any earlier in old @accepted { earlier.0 == term and earlier.1 != node }
  claim result is none or result == :two_leaders(term)
  claim @accepted == if result is none { old @accepted + [(term, node)] } else { old @accepted }

  if @by_term.get(term) is some(leader) and leader != node { return :two_leaders(term) }
  @by_term[term] = node
  @accepted = proof_only(@accepted + [(term, node)])
  none
}

// The entries that each node has reported as committed. A restart doesn't clear a node's log, so a
// node is also held to what it said before it was killed.
pub type Logs { pub readonly by_node: List<List<Text>> }
  // No divergence goes unnoticed.
  claim every a in 0..@by_node.size {
    every b in 0..@by_node.size { agree(@by_node[a], @by_node[b]) }
  }

pub fn Logs.new(node_count: Size) -> Logs {
  claim result.by_node.size == node_count and every log in result.by_node { log.is_empty() }

  Logs { by_node: List.filled(node_count, List<Text>()) }
}

// The highest index that a report from this node may start at without leaving a gap.
pub fn Logs.next_index(self, node: Node) -> Index { @by_node[node].size + 1 }

// Takes a node's report that it committed `entries`, the first of them at `index`.
pub fn Logs.report(edit self, node: Node, index: Index, entries: [Text]) -> Violation? {
  require node < @by_node.size, index <= @next_index(node)
  spec logs = old @by_node
  spec reported = logs[node][..index - 1] + entries

  claim (result is none) == every log in logs { agree(log, reported) }
  claim if result is some(violation) {
    violation is :diverged(at) and any log in logs { differ_first_at(log, reported, at - 1) }
  }

  // The logs hold all that has been accepted, and nothing else.
  claim @by_node.size == logs.size
  claim every other in 0..logs.size {
    @by_node[other]
      == if result is none and other == node and reported.size > logs[node].size {
        reported
      } else {
        logs[other]
      }
  }

  // The logs already agree before `index`, so only the rest is compared.
  start = index - 1
  for log in @by_node {
    if start < log.size and first_difference(log[start..], entries) is some(offset) {
      return :diverged(index + offset)
    }
  }

  known = @by_node[node].size - start
  if known < entries.size { @by_node[node].extend(entries[known..]) }
  none
}
