# leadercheck

Finds split brains and lost writes in a consensus implementation. It runs each node as a process, and relays the nodes' messages between their stdin and stdout. From a seed, it drops, delays, reorders and duplicates messages, partitions and heals the cluster, and kills and restarts nodes, while clients submit entries. A run fails if a term has two leaders, or if committed entries diverge.

## Running it

    stet build -o tmp/leadercheck

It comes with a small Raft node, which can be told to make a mistake. The first of these passes, and the second fails at seed 24:

    tmp/leadercheck run --runs 5 tmp/leadercheck sample-node
    tmp/leadercheck run --seed 1 --runs 50 --nodes 3 tmp/leadercheck sample-node --bug forget-vote

A failure prints the seed, the fault schedule, the shortest stretch of events that shows the violation, and the options that replay it:

    seed 24: FAILED at tick 141: n1 and n0 were both leader of term 7

    Fault schedule:
      messages: 20% dropped, 10% delayed, 5% reordered, 20% duplicated, with lags of up to 30 ticks
      tick 0: n2 killed
      tick 7: partition n0 n2 | n1
      ...

    Shortest stretch that shows it (48 events):
      tick 114: n1 is LEADER of term 7
      ...
      tick 141: n0 is LEADER of term 7

    To replay it, run the same nodes with: --seed 24 --nodes 3 --ticks 142

Options go before the node's command:

| Option | Default | |
|-|-|-|
| `--seed N` | random | The first run's seed. Each seed has its own mix of faults, from calm to stormy. |
| `--runs N` | 1 | How many seeds to try, counting up, until one fails. |
| `--nodes N` | 5 | The size of the cluster. |
| `--ticks N` | 2000 | The length of a run. Its history stays in memory, at about 4 KB a tick for five sample nodes. |
| `--without FAULT` | | Leaves out `drop`, `delay`, `reorder`, `duplicate`, `partition` or `kill`. It can be repeated. |
| `--log DETAIL` | `nothing` | `faults` logs each fault, dropped message and report to stderr. `everything` adds all other events. |
| `--timeout DURATION` | 10s | The real time that a node has to finish a tick. |
| `--max-output MB` | 16 | The most that a node may write in a tick. |

It exits with 0 if every run passed, 1 for a violation, 2 if it couldn't do the check, and 3 if a node crashed, hung or broke the protocol.

## Writing a node

A node is any program that reads and writes one JSON object on each line. Its stderr goes to the checker's. Nodes are numbered from 0, and log entries from 1.

| It reads | |
|-|-|
| `{"type":"init","node":0,"node_count":5,"seed":9,"saved":{"term":3}}` | The first line after each start. `saved` is what it had saved before it was killed. |
| `{"type":"message","from":2,"body":"hi"}` | A message from a node. |
| `{"type":"submit","entry":"e1"}` | A client's entry. A node that isn't the leader may ignore it or pass it on. |
| `{"type":"tick","tick":7}` | The end of this tick's input. Run any timers, and answer with `done`. |

| It writes | |
|-|-|
| `{"type":"send","to":1,"body":"hi"}` | Sends any JSON value. |
| `{"type":"save","key":"term","value":3}` | Keeps any JSON value across restarts. Use this in place of files. |
| `{"type":"leader","term":3}` | It has become leader. |
| `{"type":"commit","index":1,"entries":["e1","e2"]}` | It has committed these values, the first at `index`. It may repeat entries, as after a restart, but can't skip one. |
| `{"type":"done","tick":7}` | It has finished the tick. Flush the output, and wait for more input. |

Ticks are the only time there is. A message takes one tick unless it's held back, so an election timeout of 10 to 20 ticks works well. A run replays exactly if the nodes count ticks in place of reading a clock, take their random numbers from `seed`, and write nothing between a `done` and their next input, where it could race with a kill.

A line that follows a `done` counts as part of the next tick. If there's none, because the node is killed or the run is over, it counts as part of that one. At the end of a run each node's input is closed, and it has a second to exit before it's killed.

A kill can come between two lines of a tick's output, and the sends and saves after it are lost. So a node has to write a `save` before any `send` or report that depends on it.

## What's proved

The proofs start from the lines that were read from the nodes in a tick, once they're decoded, and end at the verdict and at the inputs that are to be written to each node.

About the verdict:

- Unless the run has failed, every leader report, commit and message that was read in a tick, or after the last one, is in the run's history. Each has an event of its own, in the order that its node wrote them, and no event is ever removed.
- A run that hasn't failed has no two reports in its history that conflict: no term has two leaders, and no index has two entries.
- A run fails for a violation only if two reports in its history show it. For a divergence, no two reports differ at an earlier index.
- Such a run always has a stretch to print, and putting it into words can't panic. The stretch begins and ends with reports that contradict each other about the failing term or index, and no shorter stretch does.
- The comparison of two logs finds that they agree entry for entry, or names the first index where they differ.

About messages, where partitions, kills and drops are those in the run's history:

- In each tick, a node is given just the messages that the history has as delivered to it, one for one and in order, with their own sender and body. A node that's down is given none.
- A message is only delivered if it was sent to that node, comes from its side of the current partition, and has never been dropped. That covers duplicates too.
- Every message that was sent is still on its way, has been delivered, or is in the history as dropped.
- The relay holds the very message that it was sent, which falls due at the tick that its fate and any delay on its link give. A duplicated message comes around once more, and no other does.
- In each tick, every message that's due is given to its node, unless a partition cuts it off or the node is down.

The proofs don't say that a tick ends, or that it can't panic. The compiler also checks that the schedule, and the code that plays a tick, use no clock, outside randomness or other input besides the nodes' replies.

## What's only tested

- The handling of processes: that each node's input is written to it, and that all of its output is read and decoded, including what follows a `done` when it's killed or the run ends.
- How JSON is spelled: that entries count as the same exactly when their values are, and that a body keeps its value.
- That a run has just the faults that its seed planned, whatever the nodes write, and that a seed repeats a whole run.
- That the relay is given the current tick, and the fate that's in the history, and that a run delivers a message at no other ticks than those give.
- That the options printed with a failure replay it.
- That a restarted node gets back what it saved, and that a node is only blamed for what it did, even if the checker is suspended.
- The exit code, the wording of the report, and the log.
- That each of the sample node's four bugs is caught.

A run that passes doesn't show that a node is correct.
