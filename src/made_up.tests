// For tests that play a run with no processes, and make up what its nodes reply.
import json
import ./monitor { Index, Node, SnapshotIndex }
import ./protocol { Commit, Leader, Outgoing, Output, Save, Snapshot }
import ./run { Reply, Round, Run }
import ./schedule { FaultKind, NodeCount, Setup }

// Plays until the run has had this many ticks, or has failed.
pub fn play(take state: Run, ticks: Int, reply: fn(Round, Node) -> Reply) -> Run {
  while state.now < ticks and state.failure() is none {
    state.play_tick(round => Map.of(round.inputs.keys(), node => (node, reply(round, node))))
  }

  state
}

pub fn without_faults(node_count: NodeCount) -> Setup {
  Setup { seed: 1, node_count, without: copy FaultKind.all }
}

pub fn led(term: Int) -> Output { :leader(Leader { term }) }

pub fn committed(index: Index, entries: [Str]) -> Output {
  :commit(Commit { index, entries: entries.map(entry => json.encode_raw(entry)) })
}

pub fn installed(index: SnapshotIndex) -> Output { :snapshot(Snapshot { index }) }

pub fn sent(to: Node, body: Str) -> Output { :send(Outgoing { to, body: json.encode_raw(body) }) }

pub fn saved(key: Str, value: Int) -> Output { :save(Save { key, value: json.encode_raw(value) }) }
