# leadercheck

Finds split brains and lost writes in a consensus implementation. It runs each node as a process, and relays the nodes' messages between their stdin and stdout. From a seed, it drops, delays, reorders and duplicates messages, partitions and heals the cluster, and kills and restarts nodes, while clients submit entries. A run fails if a term has two leaders, or if committed entries diverge.

## Running it

    stet build -o tmp/leadercheck

It comes with a small Raft node, which can be told to make a mistake. The first of these passes, and the second fails at seed 24:

    tmp/leadercheck run --runs 5 tmp/leadercheck sample-node
    tmp/leadercheck run --seed 1 --runs 50 --nodes 3 tmp/leadercheck sample-node --bug forget-vote

A failure prints the seed, the fault schedule, the shortest stretch of events that shows the violation, and the options that replay it:

    seed 24: FAILED at tick 141: n1 and n0 were both leader of term 7

    Fault schedule:
      messages: 20% dropped, 10% delayed, 5% reordered, 20% duplicated, with lags of up to 30 ticks
      tick 0: n2 killed
      tick 7: partition n0 n2 | n1
      ...

    Shortest stretch that shows it (48 events):
      tick 114: n1 is LEADER of term 7
      ...
      tick 141: n0 is LEADER of term 7

    To replay it, run the same nodes with: --seed 24 --nodes 3 --ticks 142

A character that's unsafe for a terminal, such as a control character or a direction mark, is printed as in JSON: `\u0080`. The unsafe characters U+10FE80 to U+10FEFF don't fit in four digits, and are printed as surrogate pairs, such as `\udbff\ude80`. So entries that differ are never printed the same. In a bad line, a byte that isn't UTF-8 is printed as �.

Options go before the node's command:

| Option | Default | |
|-|-|-|
| `--seed N` | random | The first run's seed. Each seed has its own mix of faults, from calm to stormy. |
| `--runs N` | 1 | How many seeds to try, counting up, until one fails. |
| `--nodes N` | 5 | The size of the cluster. |
| `--ticks N` | 2000 | The length of a run. Its history stays in memory, at about 4 KB a tick for five sample nodes. |
| `--without FAULT` | | Leaves out `drop`, `delay`, `reorder`, `duplicate`, `partition` or `kill`. It can be repeated. |
| `--save FILE` | | Writes the [plan](#plans) of the run that failed. If every run passes, FILE is untouched. |
| `--log DETAIL` | `nothing` | `faults` logs each fault, dropped message and report to stderr. `everything` adds all other events. |
| `--timeout DURATION` | 10s | The real time that a node has to finish a tick. |
| `--max-output MB` | 16 | The most that a node may write in a tick, in millions of bytes. |

It exits with 0 if every run passed, 1 for a violation, 2 if it couldn't do the check or save the plan, and 3 if a node crashed, hung or broke the protocol.

## Plans

A plan lists a run's faults and submits. Save one from a failure, shrink it, and keep it as a regression test:

    tmp/leadercheck run --seed 4 --save long.plan tmp/leadercheck sample-node --bug count-twice
    tmp/leadercheck shrink long.plan tmp/leadercheck sample-node --bug count-twice >short.plan
    tmp/leadercheck play short.plan tmp/leadercheck sample-node --bug count-twice

Or write one by hand. `seeds` has each node's first seed, from 0 to 4294967295, and `ticks` is the run's length. Each later line is a step, which begins with its tick. Blank lines and lines that start with `#` are ignored.

    seeds 11 22 33
    ticks 40
    3 submit n0 e1
    4 drop n0 n2 1
    9 kill n1 2
    12 restart n1 99

| Step | | It's unused if |
|-|-|-|
| `submit n0 e1` | Gives n0 an entry of letters and digits. | n0 is down |
| `drop n0 n2 1` | Loses the first message that n0 sends to n2 in that tick. | that message isn't sent, or is lost to a kill |
| `delay n0 n2 1 6` | Delays that message by 6 ticks. `reorder` and `duplicate` are written likewise. A lag is at least 1. | the same |
| `partition n0 n2 \| n1` | Names each node once, across two or more sides. | |
| `heal` | Ends the partition. | there's none |
| `kill n1 2` | Lets out n1's first two lines of that tick, or more to keep a report. | n1 is down |
| `restart n1 99` | Starts n1 with the seed 99. | n1 is up |

Steps go in the order of their ticks. Within a tick, the network changes first, and then come restarts, arrivals, submits, and each node's output and kill. Restarts and submits follow the plan's order. A tick may have one network change, one fault for each message, and one kill and one restart of each node. A plan that's wrong is refused before any node starts, with its line number and exit code 2.

`play [OPTIONS] PLAN PROGRAM...` runs a plan, with no other faults or submits. It takes `--log`, `--timeout` and `--max-output`, which go before PLAN. It reports and exits as `run` does, and a passing line says how many steps were unused. An unused step leaves no event.

`shrink [OPTIONS] PLAN PROGRAM...` takes `--timeout` and `--max-output`. It prints a plan that has the same seeds and the same kind of violation (two leaders, or diverged logs), and ends with its failing tick. Deleting any one of its steps loses that kind of violation, though a shorter plan may exist. A later try that ends in a broken node shows none. It exits with 0, or with 2 if PLAN passes. If PLAN ends in a broken node and no violation, it gives the tick and the reason on stderr, prints no plan, and exits with 3. It plays the plan many times, so the nodes have to repeat themselves, and should exit when their input ends. The example above takes a few seconds.

## Writing a node

A node is any program that reads and writes one JSON object on each line. Its stderr goes to the checker's. Nodes are numbered from 0, and log entries from 1.

| It reads | |
|-|-|
| `{"type":"init","node":0,"node_count":5,"seed":9,"saved":{"term":3}}` | The first line after each start. `saved` is what it had saved before it was killed. |
| `{"type":"message","from":2,"body":"hi"}` | A message from a node. |
| `{"type":"submit","entry":"e1"}` | A client's entry. A node that isn't the leader may ignore it or pass it on. |
| `{"type":"tick","tick":7}` | The end of this tick's input. Run any timers, and answer with `done`. |

| It writes | |
|-|-|
| `{"type":"send","to":1,"body":"hi"}` | Sends any JSON value. |
| `{"type":"save","key":"term","value":3}` | Keeps any JSON value across restarts. Use this in place of files. |
| `{"type":"leader","term":3}` | It has become leader of `term`, a whole number from -2^63 to 2^63-1. |
| `{"type":"commit","index":1,"entries":["e1","e2"]}` | It has committed these values, the first at `index`. It may repeat entries, as after a restart, but can't skip one: `index` is at most one more than the highest that it has committed or installed, before or since a restart. |
| `{"type":"snapshot","index":3}` | It has installed a snapshot up to and including `index`, a whole number from 1 to 2^56. It needn't commit those entries, and they aren't counted or compared unless it does. |
| `{"type":"done","tick":7}` | It has finished the tick. Flush the output, and wait for more input. |

Ticks are the only time there is. A message takes one tick unless it's held back, so an election timeout of 10 to 20 ticks works well. A run replays exactly if the nodes count ticks in place of reading a clock, take their random numbers from `seed`, and write nothing between a `done` and their next input, where it could race with a kill.

A line that follows a `done` counts as part of the next tick. If there's none, because the node is killed or the run is over, it counts as part of that one. At the end of a run each node's input is closed, and it has a second to exit before it's killed.

When a node exits by itself, output that's still on its way through a program that it started, such as `tee`, counts as its own. The checker waits up to a second for those programs to exit, and then ends them. At the end of a run, that's the same second that the node has to exit. A kill ends them at once.

For `--max-output`, a tick's bytes begin after the node's previous `done` line, or at its start, and end with this tick's `done` line, line endings included. If there's no next tick, the bytes after that count too. A line counts if its line ending is within the limit. The line that crosses the limit doesn't count, nor does any after it, and the node is blamed unless there's a violation.

A kill can come between two lines of a tick's output, and the sends and saves after it are lost. So a node has to write a `save` before any `send` or report that depends on it. The reports are `leader`, `commit` and `snapshot`, and a kill never discards one, or what came before it.

## What's proved

The proofs start from the lines that the checker has read and decoded, and end at the verdict and at the input that it prepares for each node. They say nothing of a line that it never read, as when a kill came first or the line didn't fit in `--max-output`. They hold for any seed and any plan. A run's *history* is its list of events, which `--log everything` prints.

About the verdict:

- Unless the run has failed, every leader report, commit, snapshot and message that was read in a tick, or after the last one, is in the run's history. Each has an event of its own, in the order that its node wrote them, and no event is ever removed.
- A run that hasn't failed has no two reports in its history that conflict: no term has two leaders, and no index has two entries.
- A run fails for a violation only if two reports in its history show it. For a divergence, no two reports differ at an earlier index.
- Such a run always has a stretch to print, and putting it into words can't panic. The stretch begins and ends with reports that contradict each other about the failing term or index, and no shorter stretch does.
- Each commit is compared with all that was committed before. Either they agree at every index that both have, or the first index where they differ is named.
- A commit may start at most one past the highest index that its node has committed or installed, before or since a restart. The check for this is proved exact, but it's only tested that a run goes by its answer.
- A node is never blamed for skipping the entries in a snapshot that it reported earlier, even in the same tick. The proof leaves out a tick in which that node also crashes, hangs or writes a bad line.

About messages, where partitions, kills and drops are those in the run's history:

- In each tick, a node is given just the messages that the history has as delivered to it, one for one and in order, with their own sender and body. A node that's down is given none.
- A message is only delivered if it was sent to that node, comes from its side of the current partition, and has never been dropped. That covers duplicates too.
- Every message that was sent is still on its way, has been delivered, or is in the history as dropped.
- The relay keeps a message unchanged. It's due in the next tick, or later by just its own lag and any delay ahead of it on its link. A duplicated message is due once more after it's delivered, and no other is.
- In each tick, every message that's due is given to its node, unless a partition cuts it off or the node is down.

About plans:

- A plan that's accepted has its steps in the order of their ticks, inside the run, and for nodes that exist. No tick has two network changes, two faults for one message, or two kills or two restarts of one node.
- Given a kill's count, a node's output is cut after just that many lines, or all of them if there are fewer, unless it takes more to keep a report. It's only tested that the sends and saves before the cut take effect, and that those after it are lost.
- A shrunk plan has the given plan's seeds, and no step that the given plan lacks.
- It comes from a try that showed the same kind of violation. It ends with that try's failing tick, and keeps every step that the try used.
- It was tried without each of its steps in turn, and none of those tries showed that kind of violation.

The proofs don't say that a tick ends, or that it can't panic. The compiler also checks that the schedule, a plan's playback, and the code that plays a tick, use no clock, outside randomness or other input besides the nodes' replies.

## What's only tested

- The handling of processes: that each node's input is written to it, and that all of its output is read and decoded, including what follows a `done` when it's killed or the run ends, and what's still on its way when it exits.
- That a node's bytes alone decide whether it passes `--max-output` and which lines fit, and that one which writes without end is stopped in bounded memory.
- How JSON is spelled: that entries count as the same exactly when their values are, and that a body keeps its value.
- That a run has just the faults that its seed planned, whatever the nodes write, and that a seed repeats a whole run.
- That each message gets the fault and the lag that the history shows for it, and that a run delivers it at no other ticks than those give.
- That the options printed with a failure replay it.
- That a plan's words are read as they're meant, that a good plan is accepted, and that a run carries out just its steps and counts the unused ones.
- That a saved plan plays exactly the events of its run.
- That `shrink` plays each try, reads its outcome correctly, prints a plan whenever the given one shows a violation, and reports a broken node as `play` does. That the printed plan keeps its steps in order, and shows its violation when it's played.
- That a restarted node gets back what it saved.
- That the history has no report that a node didn't write, and that a node is only blamed for what it did, even if the checker is suspended.
- The exit code, the wording of the report, and the log. That entries which differ are never printed the same.
- That a term and a snapshot's index are accepted within their ranges and refused otherwise, and the count of entries committed.
- That nodes which write no snapshot get the events and verdicts that they got before there were snapshots.
- That each of the sample node's four bugs is caught.

A run that passes doesn't show that a node is correct.
