# Notes

## Open questions about the spec
- How should a report print U+10FE80 to U+10FEFF? They're unsafe to print, and four hex digits can't hold them. For now each is printed as JSON's surrogate pair, such as `\udbff\ude80`, which keeps rule 14.

## Rules that must always hold
1. If two nodes report themselves leader of one term, the run fails. If they don't, nobody is accused of it.
2. Two nodes' committed logs agree entry for entry, or the run fails and names the first index where they differ.
3. No message is delivered between nodes on opposite sides of the current partition.
4. Every dropped message is recorded, and is never delivered later.
5. The same seed and the same node binaries give the same fault schedule.
6. The stretch of events that's printed shows the violation, and no shorter one does.
7. A message that isn't dropped reaches its node unchanged when it's due, if the run lasts that long.
8. With nodes that repeat themselves, a saved plan plays exactly the events of the run that it came from, and a shrunk plan still shows its kind of violation.
9. The rules about leaders, logs, partitions and messages hold under any plan.
10. A seed gives the same answers as it did before there were plans.
11. A node that reports its snapshots is never blamed for skipping the entries in them.
12. Nodes that write no snapshot get the same events and verdicts as before there were snapshots.
13. Unless they race with a kill, a node's bytes alone decide whether it passes `--max-output` and which lines fit, never timing.
14. Entries that differ are never printed the same.

## Other rules
- The shortest stretch is the shortest unbroken part of the run's history that holds both of the reports that contradict each other.
- The printed fault schedule lists every partition, heal, kill and restart. It doesn't list the messages' faults, though a seeded run gives their rates.
- A run stops at its first violation. In one tick, nodes' outputs are taken in the order of their numbers, and a violation is reported ahead of a crash. Once a run has failed, the output that's still unread isn't judged.
- A node is held to what it reported before a restart, so it can diverge from itself.
- A kill never discards a leader, commit or snapshot report that the node had written, even after its `done`, or what it wrote before that report.
- What a node writes after its last `done` has to follow the protocol too, so a "bye" on stdout ends the run with exit code 3. Its exit code then doesn't matter, and what it would have written after its second to exit isn't judged.
- A kill doesn't wait for what a node writes after its `done`, so a report there races with it.
- However a node's process ends, a last line that has no line ending counts if it's whole, and is ignored otherwise. Its bytes count against `--max-output` either way.
- A node that gets more than `--max-output` ahead of its last tick's `done` isn't read from until its next tick, so its writes block.
- Entries are compared as JSON values, so spacing, the order of members and `1` against `1.0` don't matter. They needn't be ones that a client submitted.
- A `save` whose key has half of a surrogate pair breaks the protocol, since the key couldn't be given back as it was. Values, bodies and entries may have one.
- A snapshot says nothing about its entries, and may cover indexes that no node has committed. Every entry that's committed is compared with the others at its index, even below its node's snapshot, and whichever comes first.
- A snapshot's index is spelled as a commit's is, so `3.0` is read as 3, and `3e0` breaks the protocol.
- The count of entries committed is the number of indexes at which some node committed one.
- A run in which nothing is committed passes, and its line says so, even if it has snapshots.
- The partition is applied when a message arrives. One that's sent during a partition and arrives after the healing is delivered.
- A delayed message holds up those behind it on its link, and a reordered one is overtaken by them.
- Any number of nodes may be down at once, and a seeded partition has two or three sides.
- In a seeded run, partitions, kills and client requests depend only on the options. A shorter run is the start of a longer one with the same seed.
- A node's time, in a tick or to exit, only runs while the checker is waiting for it. Suspending the checker, as with Ctrl-Z, costs a node at most 50 ms.
- The second that a node's programs get once it has exited is real time, even if the checker is suspended. A program that stays, such as a daemon, costs all of it, whether or not it writes.
- A node that exits within `--timeout` isn't said to hang, even if its output takes longer than that to come through.
- The replay options include `--timeout` and `--max-output` unless they have their default values.
- When a node crashes, hangs or breaks the protocol, the first 100 events of that tick are printed in place of a stretch.
- A plan's `seeds` line comes first, and then its `ticks` line. If one is missing at the end of the file, the refusal names the line after the last.
- In a plan, any spaces or tabs separate words, `|` is a word, and a comment may be indented. An entry's letters and digits are ASCII. Numbers have no sign, and a lag, a message's number or a kill's count is at most 2^56.
- A plan's kill counts the lines that follow a `done`, but not the `done` itself. A seeded kill only lets such lines out to keep a report.
- Every node is up at tick 0, so a restart in that tick is unused.
- What a node sends after the run's last `done` is numbered on from its other messages of the last tick.
- `--save` writes no plan if the node's program can't be started.
- A saved plan doesn't hold `--timeout` or `--max-output`, so `play` needs them again.
- `shrink` judges a try as `play` would, so a violation counts even if a node breaks in the same tick. It plays one try at a time.
