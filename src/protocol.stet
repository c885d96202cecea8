// The lines of JSON that pass between the checker and a node. README.md describes them.
import json { Json, RawJson }
import ./monitor { Index, Node, SnapshotIndex }
import ./relay { Tick }

// From the checker to a node.
pub type Input = init(Init) | message(Incoming) | submit(Submit) | tick(Time)

pub data Init { node: Node, node_count: Size, seed: u32, saved: Map<Text, RawJson> }
pub data Incoming { from: Node, body: RawJson }
pub data Submit { entry: Text }
pub data Time { tick: Tick }

pub Input is Json { tag = :member("type") }

// From a node to the checker.
pub type Output =
  | send(Outgoing)
  | save(Save)
  | leader(Leader)
  | commit(Commit)
  | snapshot(Snapshot)
  | done(Time)

pub data Outgoing { to: Node, body: RawJson }
pub data Save { key: Text, value: RawJson }
pub data Leader { term: Int }
pub data Commit { index: Index, entries: List<RawJson> }
pub data Snapshot { index: SnapshotIndex }

pub Output is Json { tag = :member("type") }

data SpelledKey is Json { key: RawJson }

pub fn read_output(line: [u8]) -> Output {
  output = json.decode<Output>(line)

  // A half is read as U+FFFD, so the node would get another key back, and two keys could merge.
  if output is :save(save)
      and save.key.contains("\u{fffd}")
      and json.has_lone_surrogate(json.decode<SpelledKey>(line).key.text()) {
    fail json.Error { path: "", reason: "its key has half of a surrogate pair" }
  }

  output
}

// The entries in one spelling, so that spacing and the order of an object's members don't count as
// a divergence.
pub fn Commit.normalized_entries(self) -> List<Text> {
  @entries.map(entry => json.normalize(entry.text()) catch e { panic("a RawJson is valid: {e}") })
}
