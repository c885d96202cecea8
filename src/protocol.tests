import ./lines { leader_line, snapshot_line }

fn entries_of(line: Str) -> List<Text> {
  :commit(commit) = read_output(line) else panic("it isn't a commit")
  commit.normalized_entries()
}

test "inputs are written as README.md shows them" {
  saved: Map<Text, RawJson> = Map.of_pairs([("term", json.encode_raw(3))])
  expect json.encode(Input.init(Init { node: 0, node_count: 5, seed: 9, saved }))
    == `{"type":"init","node":0,"node_count":5,"seed":9,"saved":{"term":3}}`
  expect json.encode(Input.message(Incoming { from: 2, body: json.encode_raw("hi") }))
    == `{"type":"message","from":2,"body":"hi"}`
  expect json.encode(Input.submit(Submit { entry: "e1" })) == `{"type":"submit","entry":"e1"}`
  expect json.encode(Input.tick(Time { tick: 7 })) == `{"type":"tick","tick":7}`
}

test "the type may come last, and a body may be any value" {
  body = each("null", "1e999", `{"a":1,"a":2}`, "[".repeat(500) + "]".repeat(500))
  output = read_output("\{\"body\": {body}, \"to\": 1, \"type\": \"send\"}")
  expect output is :send(outgoing) and outgoing.to == 1 and outgoing.body.text() == body
}

test "entries are compared by value" {
  expect entries_of(`{"type":"commit","index":1,"entries":[{"b": 1.0, "a": "\u0041"}, null]}`)
    == [`{"a":"A","b":1}`, "null"]
}

test "entries that are nearly alike still differ" {
  pair = each(
    "9007199254740992, 9007199254740993",
    "0.1, 0.10000000000000000001",
    "1e999, 2e999",
    `1, "1"`,
    `"a", "A"`,
    `"a b", "ab"`,
    `"\ud800", "\ud801"`,
    "[1, 2], [2, 1]",
    `{}, {"a": null}`,
  )

  entries = entries_of("\{\"type\":\"commit\",\"index\":1,\"entries\":[{pair}]}")
  expect entries.size == 2 and entries[0] != entries[1]
}

test "a line that's malformed or out of range is refused" {
  line = each(
    "",
    "hello",
    `{"type":"elected"}`,
    `{"type":"leader"}`,
    `{"type":"leader","term":1.5}`,
    `{"type":"send","to":-1,"body":0}`,
    `{"type":"commit","index":0,"entries":[]}`,
    `{"type":"commit","index":1}`,
    `{"type":"snapshot"}`,
  )

  expect read_output(line) fails json.Error { .. }
}

test "a snapshot's index is a whole number from 1 to 2^56" {
  (spelling, index) = each(("1", 1), ("3.0", 3), ("72057594037927936", 1 << 56))
  expect read_output(snapshot_line(spelling)) is :snapshot(snapshot) and snapshot.index == index
}

test "any other index is refused" {
  spelling =
    each("0", "-1", "1.5", "3e0", "72057594037927937", "18446744073709551619", `"3"`, "null", "[3]")
  expect read_output(snapshot_line(spelling)) fails json.Error { .. }
}

test "a term is a whole number from -2^63 to 2^63-1" {
  (inside, step) = each((Int.min_value(), -1), (Int.max_value(), 1))
  expect read_output(leader_line(inside)) is :leader(leader) and leader.term == inside
  expect read_output(leader_line(i128(inside) + step)) fails json.Error { .. }
}
