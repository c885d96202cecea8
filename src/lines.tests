// Lines of the protocol as a node writes them, each with its line ending. They're spelled by hand,
// so that the tests don't rely on the checker's own encoding.

// The term may be one that's out of range.
pub fn leader_line(term: i128) -> Text { "\{\"type\":\"leader\",\"term\":{term}}\n" }

// `entry` is the inside of a JSON string, and may have escapes.
pub fn commit_line(index: Int, entry: Str) -> Text {
  "\{\"type\":\"commit\",\"index\":{index},\"entries\":[\"{entry}\"]}\n"
}

pub fn snapshot_line(index: Str) -> Text { "\{\"type\":\"snapshot\",\"index\":{index}}\n" }

pub fn done_line(tick: Int) -> Text { "\{\"type\":\"done\",\"tick\":{tick}}\n" }
