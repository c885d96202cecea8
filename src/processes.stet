// Runs each node as a child process, and talks to all of them at once over their stdin and stdout.
import children { Children }
import exec
import json
import system
import tasks
import unix { Machine }
import ./limits { Limits }
import ./monitor { Node }
import ./relay { Tick }
import ./reply_reader { ReplyReader }
import ./run { Reply, Round }

// The node's program didn't start. That says nothing about its consensus.
pub data CannotStart { reason: LogLine }

// How long the nodes have to exit when a run is over, and how long a program that a node started
// has to pass on its output once the node has exited. It's shorter than a tick's usual timeout,
// since a node that ignores the end of its input adds this much to every run.
const exit_grace = 1s

// The longest single wait for the nodes, and so the most that a pause of the checker can cost them.
const longest_wait = 50ms

type Process { output: ReplyReader, is_paused: Bool = false }

pub type Processes {
  command: Command,
  limits: Limits,
  children: Children<Node>,
  by_node: Map<Node, Process> = Map(),
}

pub fn Processes.new(take command: Command, limits: Limits) -> Processes {
  Processes { command, limits, children: Children<Node>.new(max_queued_bytes: system.no_limit) }
}

pub fn Processes.exchange(edit self, round: Round) -> Map<Node, Reply> {
  for node in round.starts { @start(node) }
  for node, inputs in round.inputs {
    @by_node[node].output.begin_tick()
    var lines = ""
    for input in inputs { lines.add("{json.encode(input)}\n") }

    // If the node has closed its input, it will be seen to exit or to miss its deadline.
    _ = @children.send(node, lines)
  }

  var replies = @await_tick(round.inputs.keys(), round.tick)
  for node in round.kills { @kill(node, edit replies[node]) }
  replies
}

// Ends the nodes, and returns what each wrote after its last `done`. They first see their input
// end, so that a line which is about to be written doesn't race with the kill.
pub fn Processes.finish(edit self) -> Map<Node, Reply> {
  nodes = @by_node.keys()
  for node in nodes { @children.close(node) }

  var time_left = exit_grace
  while not @children.is_empty() and time_left > 0s and not tasks.is_canceled() {
    @receive_within(edit time_left)
  }

  var replies = Map.of(nodes, node => (node, Reply {}))
  for node in nodes { @kill(node, edit replies[node]) }
  replies
}

// Kills the nodes that are left, and waits until they and their programs are gone, so that none can
// overlap with the next run. Dropping them kills them too, but doesn't promise to wait.
pub fn Processes.stop_all(edit self) { @children.stop_all() }

fn Processes.start(edit self, node: Node) {
  options = exec.Start {
    input: :pipe,
    output: :pipe,
    error: :inherit,
    // A node may be a script, and whatever it started has to end with it. A kill ends them at once.
    // If the node exits by itself, that's only reported when they've gone or the grace is over.
    group: :tree(exit_grace),
    input_permit: exec.any_input(),
  }

  started = exec.start(@command, options)
  match started {
    :started(_) => {}
    :not_runnable => fail CannotStart { reason: "it isn't a program" }
    :failed(e) => fail CannotStart { reason: "{e}" }
  }

  if not @children.add(node, started, stop: exec.StopOptions { signal: :kill }) {
    panic("a node is only started after its last process has gone")
  }

  @by_node[node] = Process { output: ReplyReader.new(@limits) }
}

// Ends a node's process, and adds what it had written after its `done` to its reply.
fn Processes.kill(edit self, node: Node, edit reply: Reply) {
  @children.stop(node)
  while not @by_node[node].output.has_ended() and not tasks.is_canceled() { @receive() }
  if reply.trouble is none { @by_node[node].output.read_late(edit reply) }
  _ = @by_node.swap_remove(node)
}

// Waits until each node has finished the tick, or has shown that it won't.
fn Processes.await_tick(edit self, nodes: [Node], tick: Tick) -> Map<Node, Reply> {
  var replies = Map.of(nodes, node => (node, Reply {}))
  overdue = @unfinished_after(@limits.timeout, nodes, edit replies, tick)

  // A node that has exited isn't hanging, though its last output may still be on its way.
  exited = overdue.filter(node => @has_exited(node))
  hung = overdue.filter(node => not exited.has(node))
  for node in hung + @unfinished_after(exit_grace, exited, edit replies, tick) {
    replies[node].trouble = "didn't finish the tick within {@limits.timeout}"
  }

  replies
}

// Fills in the nodes' replies for up to `time`, and returns the nodes whose replies aren't
// complete.
fn Processes.unfinished_after(
  edit self,
  time: Duration,
  nodes: [Node],
  edit replies: Map<Node, Reply>,
  tick: Tick,
) -> List<Node> {
  var time_left = time, waiting = copy nodes
  loop {
    waiting.retain(node => not @by_node[node].output.read_to_done(edit replies[node], tick))
    if waiting.is_empty() or time_left <= 0s or tasks.is_canceled() { return waiting }
    @receive_within(edit time_left)
  }
}

// True if the node's own process has gone, even while a program that it started runs on.
fn Processes.has_exited(self, node: Node) -> Bool {
  child = @children.child(node) else return true

  // Exec gives 0 for a child that it knows is gone, and Machine would refuse that as an id. Exec
  // only knows once the child's programs have gone too, so until then the machine is asked.
  pid = Exec.pid(child)
  pid == 0 or Machine.process(pid) is :failed(:missing)
}

// Waits for the nodes, and takes the wait from their time. A fixed deadline would also count the
// time that the checker is busy or suspended, when they get no input and their output isn't read.
fn Processes.receive_within(edit self, edit time_left: Duration) {
  limit = min(time_left, longest_wait)
  started = Clock.monotonic()
  tasks.limit_waits(limit, () => @receive())
  time_left -= min(Clock.monotonic() - started, limit)
}

fn Processes.receive(edit self) {
  @hold_back_floods()
  @children.wait()
  while @children.next() is some(event) {
    match event {
      :output(node, bytes) => @by_node[node].output.add(bytes)
      :exited(node, result) => @by_node[node].output.end(describe_exit(result.status))
      :error(_, _) | :writable(_) => {}
    }
  }
}

// Stops reading from a node while more than a tick's worth of its output is waiting to be judged.
// Dropping the rest won't do, since it may belong to a later tick, and fit there.
fn Processes.hold_back_floods(edit self) {
  for node, edit process in @by_node {
    is_flooded = process.output.is_flooded()
    if is_flooded != process.is_paused { @children.pause(node, :output, is_flooded) }
    process.is_paused = is_flooded
  }
}

fn describe_exit(status: exec.ExitStatus) -> Text {
  match status {
    :exited(code) => "exited with code {code}"
    :killed(signal) => "died of signal {signal}"
    :needs_terminal => "tried to use the terminal"
    :failed(e) => "couldn't be reached: {e}"
    :not_runnable | :timed_out | :too_large | :canceled => "was stopped"
  }
}
