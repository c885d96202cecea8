// Judges what the nodes report: one leader for each term, and committed logs that never diverge.

// Nodes are numbered from 0.
pub type Node = Size

// A position in a log. The first entry has index 1.
pub type Index = Int where it >= 1

// The last index that a snapshot covers.
pub type SnapshotIndex = Int where 1 <= it <= 1 << 56

// What two reports disagree about.
pub type Violation = two_leaders(term: Int) | diverged(index: Index)

// Who has led each term. History's claims say that this misses no split brain, and invents none.
pub type Leaders { pub readonly by_term: Map<Int, Node> = Map() }

pub fn Leaders.new() -> Leaders { Leaders {} }

pub fn Leaders.report(edit self, node: Node, term: Int) -> Violation? {
  claim result is none or result == :two_leaders(term)

  if @by_term.get(term) is some(leader) and leader != node { return :two_leaders(term) }
  @by_term[term] = node
  none
}

// Entries by their index, with gaps of any size where snapshots have left them. `prefix` is a list,
// which is much faster than a map, and holds the entries that came in order from index 1. An entry
// that comes ahead of its turn goes to `rest` and stays there, so the list can never grow past it,
// even once the gap is filled.
pub type Entries { prefix: List<Text> = [], rest: Map<Int, Text> = Map() }
  // No index is counted twice.
  claim every index, _ in @rest { index > @prefix.size }

pub fn Entries.count(self) -> Int { @prefix.size + @rest.size }

// What claims use in place of `get`, since their numbers needn't fit in an Int.
pub spec fn Entries.at(self, index: Int) -> Text? { @prefix.get(index - 1) else @rest.get(index) }

fn Entries.get(self, index: Int) -> read Text? {
  if 1 <= index <= @prefix.size { @prefix[index - 1] } else { @rest.get(index) }
}

// Does nothing if the index already has an entry.
fn Entries.add(edit self, index: Index, entry: Str) {
  if @get(index) is not none { return }
  if index == @prefix.size + 1 { @prefix.push(entry) } else { @rest[index] = entry }
}

// Compares `entries`, the first of them at `start`, with the `known` ones. Returns the first index
// where they differ, or none if they agree wherever both have an entry.
pub fn first_difference(known: Entries, start: Index, entries: [Text]) -> Index? {
  claim (result is none) == agree(known, start, entries)
  claim if result is some(index) { differ_first_at(known, start, entries, index) }

  for at, entry in entries {
    if known.get(start + at) is some(other) and other != entry { return start + at }
  }

  none
}

spec fn agree(known: Entries, start: Int, entries: [Text]) -> Bool {
  every at, entry in entries {
    if known.at(start + at) is some(other) { other == entry }
  }
}

spec fn differ_first_at(known: Entries, start: Int, entries: [Text], index: Int) -> Bool {
  start <= index < start + entries.size
    and known.at(index) is some(other)
    and other != entries[index - start]
    and agree(known, start, entries[..index - start])
}

// What the nodes have reported as committed. Their logs agree, so each entry is kept once. A
// restart clears nothing, so a node is also held to what it said before it was killed.
pub type Logs {
  pub readonly by_index: Entries = Entries {},
  // For each node, the highest index that it has committed or installed, or 0.
  pub readonly highest: List<Int>,
}

pub fn Logs.new(node_count: Size) -> Logs {
  claim result.by_index.count() == 0 and result.highest.size == node_count
  claim every index in result.highest { index == 0 }

  Logs { highest: List.filled(node_count, 0) }
}

// The highest index that a report from this node may start at without leaving a gap.
pub fn Logs.next_index(self, node: Node) -> Index { @highest[node] + 1 }

// Takes a node's report that it installed a snapshot, whose entries it then needn't commit.
pub fn Logs.install(edit self, node: Node, index: SnapshotIndex) {
  @highest[node] = max(@highest[node], index)
}

// Takes a node's report that it committed `entries`, the first of them at `index`.
pub fn Logs.report(edit self, node: Node, index: Index, entries: [Text]) -> Violation? {
  require node < @highest.size, index <= @next_index(node)
  spec known = old @by_index

  claim (result is none) == agree(known, index, entries)
  claim if result is some(violation) {
    violation is :diverged(at) and differ_first_at(known, index, entries, at)
  }

  // The logs hold all that has been accepted, and nothing else.
  claim every at: Int {
    @by_index.at(at)
      == if result is none and index <= at < index + entries.size {
        some(entries[at - index])
      } else {
        known.at(at)
      }
  }

  if first_difference(@by_index, index, entries) is some(at) { return :diverged(at) }
  for at, entry in entries { @by_index.add(index + at, entry) }
  @highest[node] = max(@highest[node], index - 1 + entries.size)
  none
}
