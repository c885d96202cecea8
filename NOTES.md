# Notes

## Open questions about the spec
- **Do nodes keep their own time?** The spec doesn't say, but it wants a run that can be replayed, and real clocks never repeat. So the checker supplies the time, as ticks, and each node's random seed.
- **What is "the shortest stretch of events"?** Here it's the shortest unbroken part of the run's history that holds both of the reports that contradict each other. The checker doesn't search for a smaller run.
- **Does the printed fault schedule list each message's fault?** It lists every partition, heal, kill and restart, and gives the rates for messages, since those faults run into thousands. `--log faults` lists each one.
- **May a node skip indexes, as after it installs a snapshot?** The spec compares committed prefixes, so no: a gap breaks the protocol.
- **Should a node's time and output be limited?** The spec gives no limits, but a node that's stuck in a loop would hang the checker or use up its memory. So there are two, and options raise them.
- **When has a node made its last report?** The spec doesn't say. At the end of a run its input is closed, and it has one second to exit. A run only passes once all that the node wrote by then has been judged, but it does pass if a second leader would have spoken later. The node could have all of `--timeout`, which would add that much to every run of a node that ignores the end of its input.
- **Should a kill wait for what a node writes after its `done`?** It doesn't, since a crash gives no warning. So a report that follows a `done` races with a kill in that tick, and one seed can both pass and fail. A node could be given the end of its input first, but it could then shut down cleanly and hide a lost write. Or such lines could be forbidden.
- **May a node print other text as it exits?** Not on stdout: a "bye" there ends the run with exit code 3. Ignoring such lines would also ignore a last report that's misspelled.

## Rules that must always hold
1. If two nodes report themselves leader of one term, the run fails. If they don't, nobody is accused of it.
2. Two nodes' committed logs agree entry for entry, or the run fails and names the first index where they differ.
3. No message is delivered between nodes on opposite sides of the current partition.
4. Every dropped message is recorded, and is never delivered later.
5. The same seed and the same node binaries give the same fault schedule.
6. The stretch of events that's printed shows the violation, and no shorter one does.
7. A message that isn't dropped reaches its node unchanged when it's due, if the run lasts that long.

## Other rules
- A run stops at its first violation. In one tick, nodes' outputs are taken in the order of their numbers, and a violation is reported ahead of a crash. Once a run has failed, the output that's still unread isn't judged.
- A node is held to what it reported before a restart, so it can diverge from itself.
- A kill never discards a leader or commit report that the node had written, even after its `done`, or what it wrote before that report.
- What a node writes after its last `done` has to follow the protocol too. Its exit code then doesn't matter.
- However a node's process ends, a last line that has no line ending counts if it's whole, and is ignored otherwise.
- Entries are compared as JSON values, so spacing, the order of members and `1` against `1.0` don't matter. They needn't be ones that a client submitted.
- A `save` whose key has half of a surrogate pair breaks the protocol, since the key couldn't be given back as it was. Values, bodies and entries may have one.
- A run in which nothing is committed passes, and its line says so.
- The partition is applied when a message arrives. One that's sent during a partition and arrives after the healing is delivered.
- A delayed message holds up those behind it on its link, and a reordered one is overtaken by them.
- Any number of nodes may be down at once, and a partition has two or three sides.
- Partitions, kills and client requests depend only on the options. A shorter run is the start of a longer one with the same seed.
- A node's time, in a tick or to exit, only runs while the checker is waiting for it. Suspending the checker, as with Ctrl-Z, costs a node at most 50 ms.
- The replay options include `--timeout` and `--max-output` unless they have their default values.
- When a node crashes, hangs or breaks the protocol, the first 100 events of that tick are printed in place of a stretch.
