// Cuts the bytes that one process writes into lines, and its lines into ticks. It uses no ports,
// and its answers don't depend on how the bytes were split into chunks.
import json
import streams
import system
import ./limits { Limits }
import ./protocol { Output }
import ./relay { Tick }
import ./run { Reply }

// Three offsets into the process's output are in this order:
//
//     tick_start  <=  lines.at  <=  received
//
// The lines between the first two have been read in this tick. The bytes between the last two have
// come, and are waiting to be read.
pub type ReplyReader {
  limits: Limits,
  // Where the current tick's bytes begin, which is after the previous tick's `done`.
  tick_start: Size = 0,
  // Its `at` is where the next line begins.
  lines: streams.LineReader,
  received: Size = 0,
  // Those of the waiting bytes that `lines` hasn't yet taken into its own buffer.
  incoming: List<u8> = [],
  // How the process ended, as in "exited with code 1". No more bytes come after that.
  ending: Text? = none,
}

// What comes next in the output.
type Next =
  | line(Output)
  | not_yet                 // The process is running, and hasn't written all of its next line.
  | ended(how: Text)        // The process has ended, and every line has been read.
  | refused(trouble: Text)  // The line goes over the limit, or isn't in the protocol.

pub fn ReplyReader.new(limits: Limits) -> ReplyReader {
  ReplyReader { limits, lines: streams.LineReader.new(system.no_limit) }
}

pub fn ReplyReader.add(edit self, bytes: [u8]) {
  @received += bytes.size
  @incoming.extend(bytes)
}

pub fn ReplyReader.end(edit self, take how: Text) { @ending = how }

pub fn ReplyReader.has_ended(self) -> Bool { @ending is not none }

// True if more than a tick's worth of bytes is waiting to be read.
pub fn ReplyReader.is_flooded(self) -> Bool { not @limits.allows(@received - @lines.at) }

pub fn ReplyReader.begin_tick(edit self) { @tick_start = @lines.at }

// Adds the lines that have come so far to `reply`, and returns true if it's complete. Whatever
// follows `done` is left for the next tick.
pub fn ReplyReader.read_to_done(edit self, edit reply: Reply, tick: Tick) -> Bool {
  loop {
    match @next() {
      :line(:done(time)) => {
        if time.tick != tick {
          reply.trouble = "answered tick {tick} with done for tick {time.tick}"
        }

        return true
      }
      :line(output) => reply.outputs.push(output)
      :not_yet => return false
      :ended(trouble) | :refused(trouble) => {
        reply.trouble = trouble
        return true
      }
    }
  }
}

// Adds the lines that follow the last `done`, when there's no next tick to take them.
pub fn ReplyReader.read_late(edit self, edit reply: Reply) {
  loop {
    match @next() {
      :line(:done(time)) => {
        reply.trouble = "wrote an extra done, for tick {time.tick}"
        return
      }
      :line(output) => reply.late.push(output)
      :not_yet | :ended(_) => return
      :refused(trouble) => {
        reply.trouble = trouble
        return
      }
    }
  }
}

fn ReplyReader.next(edit self) -> Next {
  has_line = @advance(has_ended: false)

  // A line is refused as soon as it's over the limit, since its end may never come.
  line_end = if has_line { @lines.at } else { @received }
  if not @limits.allows(line_end - @tick_start) {
    return :refused("wrote more in one tick than --max-output allows")
  }

  if has_line {
    output = protocol.read_output(@lines.line()) catch e {
      return :refused(describe_bad_line(@lines.line(), e))
    }

    return :line(output)
  }

  // The end of a process can cut its last line short. That line counts if it's whole.
  how = copy @ending else return :not_yet
  if not @advance(has_ended: true) { return :ended(how) }
  :line(protocol.read_output(@lines.line()) catch _ { return :ended(how) })
}

// Moves `lines` on to the next line, or returns false. Only the last can lack a line ending.
fn ReplyReader.advance(edit self, has_ended: Bool) -> Bool {
  @lines.next_from_buffer(edit @incoming, has_ended) catch _ { panic("lines have no limit") }
}

fn describe_bad_line(line: [u8], cause: json.Error) -> Text {
  "wrote a line that isn't in the protocol ({cause}): {line.utf8_lossy().first_bytes(200)}"
}
