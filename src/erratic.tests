// Nodes for tests. They write all kinds of things, and repeat themselves: what one writes is drawn
// from all that it has been given since it started.
import json
import random
import ./made_up { committed, installed, led, saved, sent }
import ./monitor { Node }
import ./protocol { Output }
import ./run { Reply, Run }

// One line in `rarity` may break a rule, and one reply in ten times that is a crash.
pub fn play(take state: Run, ticks: Int, rarity: Size) -> Run {
  node_count = state.node_count()
  var minds = Map<Node, random.Rng>()
  state = made_up.play(state, ticks, (round, node) => {
    if round.starts.has(node) { minds[node] = random.new(0) }
    edit mind = minds[node]
    for input in round.inputs[node] {
      var digest = mind.next()
      for byte in json.encode(input).bytes { digest = digest *% 31 +% u64(byte) }
      mind = random.new(digest)
    }

    var reply = Reply { outputs: draw_lines(edit mind, node, node_count, rarity) }
    if round.kills.has(node) { reply.late = draw_lines(edit mind, node, node_count, rarity) }
    if mind.below(10 * rarity) == 0 { reply.trouble = "crashed" }
    reply
  })

  if state.failure() is none {
    running = minds.keys().filter(node => is_running(state, node))
    state.finish(Map.of(running, node => {
      (node, Reply { late: draw_lines(edit minds[node], node, node_count, rarity) })
    }))
  }

  state
}

fn is_running(state: Run, node: Node) -> Bool {
  last = state.history.events.last_where(
    event => event.action == :killed(node) or event.action == :restarted(node)
  )
  last?.action is not some(:killed(_))
}

fn draw_lines(edit mind: random.Rng, node: Node, node_count: Size, rarity: Size) -> List<Output> {
  List.filled_by(mind.below(5), _ => draw_line(edit mind, node, node_count, rarity))
}

fn draw_line(edit mind: random.Rng, node: Node, node_count: Size, rarity: Size) -> Output {
  is_wild = mind.below(rarity) == 0
  value = mind.below(100)
  match mind.below(9) {
    0 => led(if is_wild { 0 } else { node })
    1 => committed(1, ["{is_wild}"])
    2 if is_wild => sent(node_count, "{value}")
    2 | 3 => saved("k", value)
    4 => installed(mind.below(5) + 1)
    else => sent(mind.below(node_count), "{value}")
  }
}
