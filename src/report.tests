import json
import ./made_up { committed, led, saved, sent, without_faults }
import ./protocol { Output }
import ./run { Reply }

// Plays a run in which the nodes write only these outputs, each given as (tick, node, output).
fn outcome_of(setup: Setup, ticks: Int, script: [(Int, Node, Output)]) -> Text {
  state = made_up.play(Run.new(setup), ticks, (round, node) => {
    lines = script.filter(line => line.0 == round.tick and line.1 == node)
    Reply { outputs: lines.map(line => line.2) }
  })

  outcome(state, default_limits)
}

expect describe_partition(Partition { sides: [1, 0, 1, 2] }) == "n0 n2 | n1 | n3"

test "a run that passes says how much happened" {
  expect outcome_of(without_faults(2), 3, [(0, 0, led(1)), (1, 1, committed(1, ["a", "b"]))])
    == "seed 1: ok (1 election won, 2 entries committed, 0 partitions, 0 kills, 0 of 0 messages dropped)\n"
  expect outcome_of(without_faults(2), 3, []).starts_with("seed 1: ok, but nothing was committed (")
}

test "a divergence names the first index, and both entries" {
  text = outcome_of(without_faults(2), 3, [
    (0, 1, committed(1, ["a", "b", "c"])),
    (1, 0, committed(1, ["a", "x", "y"])),
  ])
  expect text.lines()[0]
    == `seed 1: FAILED at tick 1: committed logs first differ at index 2: n1 had "b", and n0 has "x"`
}

test "a node's text can't control the terminal" {
  save = saved("\u{1b}[2J\n", 0)
  text = outcome_of(without_faults(2), 1, [
    (0, 0, committed(1, ["a"])),
    (0, 0, save),
    (0, 1, committed(1, ["b"])),
  ])
  expect text.contains(`n0 saved \u001b[2J\u000a: 0` + "\n")
}

test "a failure shows the seed, the schedule, the stretch and how to replay it" {
  script: [(Int, Node, Output)] = [
    (0, 0, led(4)),
    (3, 0, led(4)),
    (3, 0, sent(1, "hello")),
    (4, 1, led(4)),
  ]
  expect outcome_of(Setup { seed: 3, node_count: 3, without: [:delay] }, 99, script) == """
    seed 3: FAILED at tick 4: n0 and n1 were both leader of term 4

    Fault schedule:
      messages: 20% dropped, 0% delayed, 1% reordered, 5% duplicated, with lags of up to 10 ticks
      tick 1: n2 killed
      tick 3: n2 restarted

    Shortest stretch that shows it (4 events):
      tick 3: n0 is LEADER of term 4
      tick 3: #0 n0->n1 sent: "hello"
      tick 4: #0 n0->n1 delivered: "hello"
      tick 4: n1 is LEADER of term 4

    To replay it, run the same nodes with: --seed 3 --nodes 3 --ticks 5 --without delay

    """
}

// The two entries that a divergence's headline gives, and then the two in its stretch.
fn printed_entries(a: Str, b: Str) -> List<Text> {
  lines = outcome_of(without_faults(2), 1, [(0, 0, committed(1, [a])), (0, 1, committed(1, [b]))])
    .lines()
    .map(line => copy line)
  (_, some(both)) = lines[0].cut_text("n0 had ") else panic("no divergence")
  (first, some(second)) = both.cut_text(", and n1 has ") else panic("no second entry")
  in_stretch = lines.filter_map(
    line => line.cut_text("from index 1: [").1.map(rest => copy rest.trim_suffix("]"))
  )
  [copy first, copy second] + in_stretch
}

// With these, an entry can look like the way that another is printed.
table Piece   | text: Literal {
  backslash   | `\`
  escape_tail | "u0080"
  control     | "\u{80}"
  newline     | "\n"
  mark        | "\u{200e}"
  replacement | "\u{fffd}"
  private     | "\u{10fe80}"
  its_start   | "\u{10fe}"
  its_end     | "80"
}

// So entries that differ are never printed the same.
test "a printed entry reads back as the one that was committed" (a: List<Piece>, b: List<Piece>) {
  (one, other) = (a.map(piece => "{piece.text}").join(""), b.map(piece => "{piece.text}").join(""))
  if one == other { return }
  expect printed_entries(one, other).map(entry => json.decode<Text>(entry))
    == [one, other, one, other]
}

test "every character reads back from a report, and only an unsafe one is spelled differently" {
  var safe = "", unsafe = ""
  for code in 0..=0x10ffff {
    c = Char.of(u32(code)) else continue
    if c.is_unsafe_to_print() { unsafe.push_char(c) } else { safe.push_char(c) }
  }

  printed = printed_entries(safe, unsafe)
  expect printed[0] == json.normalize(json.encode(safe))
  expect json.decode<Text>(printed[1]) == unsafe
  expect printed[1].bytes.all(byte => byte is ' '..='~')
}
