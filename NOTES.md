# Notes

## Rules that must always hold
These hold under any seed and any plan.

1. If two nodes report themselves leader of one term, the run fails. If they don't, nobody is accused of it.
2. Two nodes' committed logs agree entry for entry, or the run fails and names the first index where they differ.
3. A node that reports its snapshots is never blamed for skipping the entries in them.
4. No message is delivered between nodes on opposite sides of the current partition.
5. Every dropped message is recorded, and is never delivered later. Any other reaches its node unchanged when it's due, if the run lasts that long.
6. The same seed and the same node binaries give the same fault schedule.
7. With nodes that repeat themselves, a saved plan plays exactly the events of the run that it came from, and a shrunk plan still shows its kind of violation.
8. The stretch that's printed is the shortest unbroken part of the run's history that holds two reports which show the violation.
9. Entries that differ are never printed the same.
10. Unless they race with a kill, a node's bytes alone decide whether it passes `--max-output` and which lines fit, never timing.

## Other rules

### The verdict
- In one tick, nodes' outputs are taken in the order of their numbers. A run stops at its first violation, which is reported ahead of a node that breaks in the same tick, even in a try of `shrink`. Once a run has failed, the output that's still unread isn't judged.
- Every entry that's committed is compared with the others at its index, whichever comes first, even if it's below its node's snapshot. That includes what the node reported before a restart, so it can diverge from itself.
- Entries are compared as JSON values, so spacing, the order of members and `1` against `1.0` don't matter. They needn't be ones that a client submitted.
- A `save` whose key has half of a surrogate pair breaks the protocol, since the key couldn't be given back as it was. Values, bodies and entries may have one.

### Kills and late output
- The lines that a node has written after its `done` by the time of its kill are judged. A plan's kill counts them like any others, though not the `done` itself. A seeded kill only lets them out to keep a report.
- What a node writes after the run's last `done` has to follow the protocol too, so a "bye" on stdout ends the run with exit code 3. Its messages are numbered on from its others of the last tick. What it would have written after its second to exit isn't judged.
- However a node's process ends, a last line that has no line ending counts if it's whole, and is ignored otherwise. Its bytes count against `--max-output` either way.

### A node's time and output
- A node's time, in a tick or to exit, only runs while the checker is waiting for it, so suspending the checker, as with Ctrl-Z, costs a node at most 50 ms. But the second that its programs get once it has exited is real time, and one that stays, such as a daemon, costs all of it.
- A node that exits within `--timeout` isn't said to hang, even if its output takes longer than that to come through.
- A node that gets more than `--max-output` ahead of its last tick's `done` isn't read from until its next tick, so its writes block.

### Faults
- The partition is applied when a message arrives. One that's sent during a partition and arrives after the healing is delivered.
- A delayed message holds up those behind it on its link, and a reordered one is overtaken by them.
- Any number of nodes may be down at once, and a seeded partition has two or three sides.
- In a seeded run, partitions, kills and client requests depend only on the options. A shorter run is the start of a longer one with the same seed.

### Reports
- The printed fault schedule lists every partition, heal, kill and restart. It doesn't list the messages' faults, though a seeded run gives their rates.
- When a node crashes, hangs or breaks the protocol, the first 100 events of that tick are printed in place of a stretch.
- The count of entries committed is the number of indexes at which some node committed one.
- The replay options include `--timeout` and `--max-output` unless they have their default values. A saved plan holds neither, so `play` needs them again.

### Plans
- A plan's `seeds` line comes first, and then its `ticks` line. If one is missing at the end of the file, the refusal names the line after the last.
- Any spaces or tabs separate words, `|` is a word, and a comment may be indented. An entry's letters and digits are ASCII. Numbers have no sign, and a lag, a message's number or a kill's count is at most 2^56.
- Every node is up at tick 0, so a restart in that tick is unused.
- `--save` writes no plan if the node's program can't be started.
- `shrink` plays one try at a time.
