fn Relay.arrivals(edit self, now: Tick, sides: [Int] = [0, 0, 0], down: [Node] = []) -> Text {
  var seen = List<Text>()
  while @next_arrival(now, Partition { sides }, Set.of(down)) is some(arrival) {
    seen.push(match arrival {
      :delivered(message) => message.body
      :dropped(message, reason) => "{message.body}:{reason.name}"
    })
  }

  seen.join(" ")
}

// Sends a, b, c and so on from node 0 to node 1, at tick 0.
fn relay_with(fates: [Fate]) -> Relay {
  var relay = Relay.new()
  for at, fate in fates { _ = relay.send(0, 0, 1, "abcdef"[at..at + 1], fate) }
  relay
}

test "messages arrive at the next tick, in order" {
  var relay = relay_with([:on_time, :on_time])
  expect relay.arrivals(0) == "" and relay.arrivals(1) == "a b" and relay.arrivals(2) == ""
}

test "a delay holds up its own link, and no other" {
  var relay = relay_with([:delayed(2), :on_time, :delayed(1)])
  _ = relay.send(0, 1, 0, "back", :on_time)
  expect relay.arrivals(1) == "back" and relay.arrivals(2) == "" and relay.arrivals(3) == "a b c"
}

test "a reordered message is overtaken" {
  var relay = relay_with([:reordered(2), :on_time])
  expect relay.arrivals(1) == "b" and relay.arrivals(2) == "" and relay.arrivals(3) == "a"
}

test "a duplicate arrives twice" {
  var relay = relay_with([:duplicated(2)])
  expect relay.arrivals(1) == "a" and relay.arrivals(2) == "" and relay.arrivals(3) == "a"
  expect relay.arrivals(99) == ""
}

test "a lost message is recorded" {
  var relay = relay_with([:dropped(:lost), :on_time])
  expect relay.arrivals(99) == "b" and relay.dropped.get(0) == :lost
}

test "a partition stops a message that was already on its way, and healing doesn't bring it back" {
  var relay = relay_with([:duplicated(5)])
  _ = relay.send(0, 0, 2, "near", :on_time)
  expect relay.arrivals(1, sides: [0, 1, 0]) == "a:partition near"
  expect relay.arrivals(99) == "" and relay.dropped.get(0) == :partition
}

test "a node that's down gets nothing, even after it restarts" {
  var relay = relay_with([:on_time])
  expect relay.arrivals(1, down: [1]) == "a:receiver_down" and relay.arrivals(2) == ""
}

type Lag = Size where it <= 9
type SmallFate = on_time | lost | delayed(Lag) | reordered(Lag) | duplicated(Lag)

test "in a whole network, each message arrives as often as its fate says" (fates: List<SmallFate>) {
  var relay = Relay.new(), expected = List<Text>(), seen = List<Text>()
  for now, small in fates {
    (fate, copies): (Fate, Int) = match small {
      :on_time => (:on_time, 1)
      :lost => (:dropped(:lost), 0)
      :delayed(ticks) => (:delayed(ticks), 1)
      :reordered(ticks) => (:reordered(ticks), 1)
      :duplicated(ticks) => (:duplicated(ticks), 2)
    }

    _ = relay.send(now, 0, now % 2, "{now}", fate)
    expected.grow_by(copies, "{now}")
  }

  for now in 0..fates.size + 30 {
    for word in relay.arrivals(now).words() { seen.push(word) }
  }

  expect seen.sorted() == expected.sorted()
}
