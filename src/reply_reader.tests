// processes.tests tries the limit on output, along with the timing of real reads.
import ./lines { done_line, leader_line }
import ./made_up { led }

test "wherever the bytes are split, each line goes to the same tick" {
  written = leader_line(1) + done_line(0) + leader_line(2) + done_line(1) + leader_line(3).trim()
  split = each(0..written.size + 1)

  var reader = ReplyReader.new(Limits {})
  var chunks = [written[split..], written[..split]].map(chunk => copy chunk)
  var replies = [Reply {}, Reply {}]
  for tick in 0..2 {
    reader.begin_tick()
    while not reader.read_to_done(edit replies[tick], tick) {
      reader.add(chunks.pop() else panic("the done has come"))
    }
  }

  while chunks.pop() is some(chunk) { reader.add(chunk) }
  reader.end("exited with code 0")
  reader.read_late(edit replies[1])
  expect replies == [Reply { outputs: [led(1)] }, Reply { outputs: [led(2)], late: [led(3)] }]
}

test "a process that ends before its done is blamed for that, and not for its unfinished line" {
  var reader = ReplyReader.new(Limits {}), reply = Reply {}
  reader.add(leader_line(1) + `{"type":"do`)
  expect not reader.read_to_done(edit reply, 0)
  reader.end("died of signal 9")
  expect reader.read_to_done(edit reply, 0)
  expect reply == Reply { outputs: [led(1)], trouble: "died of signal 9" }
}
