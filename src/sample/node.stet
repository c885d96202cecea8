// Connects the sample node to standard input and output.
import error
import io
import json
import /src/protocol { Input }
import ./raft { Bug, Raft }

// Runs until standard input ends.
pub fn serve(bug: Bug?) {
  var node: Raft? = none
  io.each_stdin_line(line => {
    input = json.decode<Input>(line)
    if input is :init(init) { node = Raft.new(init, bug) }
    edit running = node else fail error.other("the first line has to be an init")
    outputs = running.handle(input)
    if not outputs.is_empty() {
      io.write_stdout(outputs.map(output => json.encode(output) + "\n").join(""))
    }
  })
}
