// Runs each node as a child process, and talks to all of them at once over their stdin and stdout.
import children { Children }
import exec
import json
import streams
import system
import tasks
import unix { Machine }
import ./limits { Limits }
import ./monitor { Node }
import ./protocol { Output }
import ./relay { Tick }
import ./run { Reply, Round }

// The node's program didn't start. That says nothing about its consensus.
pub data CannotStart { reason: LogLine }

// How long the nodes have to exit when a run is over, and how long a program that a node started
// has to pass on its output once the node has exited. It's shorter than a tick's usual timeout,
// since a node that ignores the end of its input adds this much to every run.
const exit_grace = 1s

// The longest single wait for the nodes, and so the most that a pause of the checker can cost them.
const longest_wait = 50ms

type Process {
  lines: streams.LineReader,
  unread: List<u8> = [],
  // How much of its output has come, and where in it the current tick's bytes begin.
  received: Size = 0,
  tick_start: Size = 0,
  is_paused: Bool = false,
  exit: exec.ExitStatus? = none,
}

// Dropping this kills the nodes.
pub type Processes {
  command: Command,
  limits: Limits,
  children: Children<Node>,
  by_node: Map<Node, Process> = Map(),
}

pub fn Processes.new(take command: Command, limits: Limits) -> Processes {
  Processes { command, limits, children: Children<Node>.new(max_queued_bytes: system.no_limit) }
}

pub fn Processes.exchange(edit self, round: Round) -> Map<Node, Reply> {
  for node in round.starts { @start(node) }
  for node, inputs in round.inputs {
    @by_node[node].begin_tick()
    var lines = ""
    for input in inputs { lines.add("{json.encode(input)}\n") }

    // If the node has closed its input, it will be seen to exit or to miss its deadline.
    _ = @children.send(node, lines)
  }

  var replies = @collect_replies(round.inputs.keys(), round.tick)
  for node in round.kills { @kill(node, edit replies[node]) }
  replies
}

// Ends the nodes, and returns what each wrote after its last `done`. They first see their input
// end, so that a line which is about to be written doesn't race with the kill.
pub fn Processes.finish(edit self) -> Map<Node, Reply> {
  nodes = @by_node.keys()
  for node in nodes { @children.close(node) }

  var time_left = exit_grace
  while not @children.is_empty() and time_left > 0s and not tasks.is_canceled() {
    @receive_within(edit time_left)
  }

  var replies = Map.of(nodes, node => (node, Reply {}))
  for node in nodes { @kill(node, edit replies[node]) }
  replies
}

pub fn Processes.stop_all(edit self) { @children.stop_all() }

fn Processes.start(edit self, node: Node) {
  options = exec.Start {
    input: :pipe,
    output: :pipe,
    error: :inherit,
    // A node may be a script, and whatever it started has to end with it. A kill ends them at once.
    // If the node exits by itself, that's only reported when they've gone or the grace is over.
    group: :tree(exit_grace),
    input_permit: exec.any_input(),
  }

  started = exec.start(@command, options)
  match started {
    :started(_) => {}
    :not_runnable => fail CannotStart { reason: "it isn't a program" }
    :failed(e) => fail CannotStart { reason: "{e}" }
  }

  if not @children.add(node, started, stop: exec.StopOptions { signal: :kill }) {
    panic("a node is only started after its last process has gone")
  }

  @by_node[node] = Process { lines: streams.LineReader.new(system.no_limit) }
}

// Ends a node's process, and adds what it had written after its `done` to its reply.
fn Processes.kill(edit self, node: Node, edit reply: Reply) {
  @children.stop(node)
  while @by_node[node].exit is none and not tasks.is_canceled() { @receive() }
  if reply.trouble is none { @by_node[node].read_late(edit reply, @limits) }
  _ = @by_node.swap_remove(node)
}

// Waits until each node has finished the tick, or has shown that it won't.
fn Processes.collect_replies(edit self, nodes: [Node], tick: Tick) -> Map<Node, Reply> {
  var replies = Map.of(nodes, node => (node, Reply {}))
  overdue = @read_replies(nodes, edit replies, tick, @limits.timeout)

  // A node that has exited isn't hanging, though its last output may still be on its way.
  exited = overdue.filter(node => @has_exited(node))
  hung = overdue.filter(node => not exited.has(node))
  for node in hung + @read_replies(exited, edit replies, tick, exit_grace) {
    replies[node].trouble = "didn't finish the tick within {@limits.timeout}"
  }

  replies
}

// Returns the nodes whose replies aren't complete within `time`.
fn Processes.read_replies(
  edit self,
  nodes: [Node],
  edit replies: Map<Node, Reply>,
  tick: Tick,
  time: Duration,
) -> List<Node> {
  var time_left = time, waiting = copy nodes
  loop {
    waiting.retain(node => not @by_node[node].read_reply(edit replies[node], tick, @limits))
    if waiting.is_empty() or time_left <= 0s or tasks.is_canceled() { return waiting }
    @receive_within(edit time_left)
  }
}

// True if the node's own process has gone, even while a program that it started runs on.
fn Processes.has_exited(self, node: Node) -> Bool {
  child = @children.child(node) else return true
  pid = Exec.pid(child)
  pid == 0 or Machine.process(pid) is :failed(:missing)
}

// Waits for the nodes, and takes the wait from their time. A fixed deadline would also count the
// time that the checker is busy or suspended, when they get no input and their output isn't read.
fn Processes.receive_within(edit self, edit time_left: Duration) {
  limit = min(time_left, longest_wait)
  started = Clock.monotonic()
  tasks.limit_waits(limit, () => @receive())
  time_left -= min(Clock.monotonic() - started, limit)
}

fn Processes.receive(edit self) {
  @hold_back_floods()
  @children.wait()
  while @children.next() is some(event) {
    match event {
      :output(node, bytes) => @by_node[node].take_bytes(bytes)
      :exited(node, result) => @by_node[node].exit = result.status
      :error(_, _) | :writable(_) => {}
    }
  }
}

// Stops reading from a node while more than a tick's worth of its output is waiting to be judged.
// Dropping the rest won't do, since it may belong to a later tick, and fit there.
fn Processes.hold_back_floods(edit self) {
  for node, edit process in @by_node {
    is_flooding = not @limits.allows(process.received - process.lines.at)
    if is_flooding != process.is_paused { @children.pause(node, :output, is_flooding) }
    process.is_paused = is_flooding
  }
}

fn Process.take_bytes(edit self, bytes: [u8]) {
  @received += bytes.size
  @unread.extend(bytes)
}

// A tick's bytes begin after the last line that was read, which was a `done`.
fn Process.begin_tick(edit self) { @tick_start = @lines.at }

// Adds the lines that have come so far to `reply`, and returns true if it's complete. Whatever
// follows `done` is left for the next tick, so it doesn't matter how the output was cut into
// chunks.
fn Process.read_reply(edit self, edit reply: Reply, tick: Tick, limits: Limits) -> Bool {
  while @next_output(edit reply, limits) is some(output) {
    if output is :done(time) {
      if time.tick != tick {
        reply.trouble = "answered tick {tick} with done for tick {time.tick}"
      }

      return true
    }

    reply.outputs.push(output)
  }

  reply.trouble = reply.trouble else @exit.map(describe_exit)
  reply.trouble is not none
}

// Adds the lines that a process left unread when it ended. No next tick will take them.
fn Process.read_late(edit self, edit reply: Reply, limits: Limits) {
  while @next_output(edit reply, limits) is some(output) {
    if output is :done(time) {
      reply.trouble = "wrote an extra done, for tick {time.tick}"
      return
    }

    reply.late.push(output)
  }
}

// Returns none if no more has come, or if there's trouble, which it puts in `reply`.
fn Process.next_output(edit self, edit reply: Reply, limits: Limits) -> Output? {
  has_line = @next_line()
  line_end = if has_line { @lines.at } else { @received }
  if not limits.allows(line_end - @tick_start) {
    reply.trouble = "wrote more in one tick than --max-output allows"
    return none
  }

  if has_line {
    return protocol.read_output(@lines.line()) catch e {
      reply.trouble = describe_bad_line(@lines.line(), e)
      return none
    }
  }

  // The end of a process can cut its last line short. That line counts if it's whole.
  if @exit is none or not @next_line(has_ended: true) { return none }
  protocol.read_output(@lines.line()) catch _ { return none }
}

fn Process.next_line(edit self, has_ended: Bool = false) -> Bool {
  @lines.next_from_buffer(edit @unread, has_ended) catch _ { panic("lines have no limit") }
}

fn describe_bad_line(line: [u8], cause: json.Error) -> Text {
  "wrote a line that isn't in the protocol ({cause}): {line.utf8_lossy().first_bytes(200)}"
}

fn describe_exit(status: exec.ExitStatus) -> Text {
  match status {
    :exited(code) => "exited with code {code}"
    :killed(signal) => "died of signal {signal}"
    :needs_terminal => "tried to use the terminal"
    :failed(e) => "couldn't be reached: {e}"
    :not_runnable | :timed_out | :too_large | :canceled => "was stopped"
  }
}
