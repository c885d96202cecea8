# Notes

## Open questions about the spec
- **Do nodes keep their own time?** The spec doesn't say, but it wants a run that can be replayed, and real clocks never repeat. So the checker supplies the time, as ticks, and each node's random seed.
- **What is "the shortest stretch of events"?** Here it's the shortest unbroken part of the run's history that holds both of the reports that contradict each other. The checker doesn't search for a smaller run.

## Rules that must always hold
1. If two nodes report themselves leader of one term, the run fails. If they don't, nobody is accused of it.
2. Two nodes' committed logs agree entry for entry, or the run fails and names the first index where they differ.
3. No message is delivered between nodes on opposite sides of the current partition.
4. Every dropped message is recorded, and is never delivered later.
5. The same seed and the same node binaries give the same fault schedule.
6. The stretch of events that's printed shows the violation, and no shorter one does.
