# leadercheck

leadercheck tests an implementation of a consensus protocol, such as Raft. It looks for two kinds of *violation*: a split brain, in which two nodes lead the same term, and a lost write, in which the entries that nodes have committed differ.

It runs each of your nodes as a process, and relays their messages over their stdin and stdout. Meanwhile it submits entries as clients would, and it injects faults. It drops, delays, reorders and duplicates messages, partitions and heals the cluster, and kills and restarts nodes. A seed decides all of this, so a run that fails can be replayed, as long as your nodes repeat themselves.

## A first run

Build the checker:

    stet build -o tmp/leadercheck

The `run` command takes some options, and then the command that starts one node. The checker comes with a small Raft node to try, and prints a line for each seed that passes:

```console
$ tmp/leadercheck run --seed 1 --runs 2 tmp/leadercheck sample-node
seed 1: ok (29 elections won, 77 entries committed, 73 partitions, 340 kills, 1292 of 2468 messages dropped)
seed 2: ok (46 elections won, 162 entries committed, 67 partitions, 56 kills, 1457 of 3683 messages dropped)
```

To have that node make a mistake, add `--bug` and one of `forget-vote`, `count-twice`, `vote-for-stale` or `save-late`.

A node of your own can be in any language. It reads and writes lines of JSON, which [Writing a node](#writing-a-node) describes. This one holds a single election, and stands in it when a client gives it an entry. Save it as `node.py`:

```python
import json, sys

def say(**line):
    print(json.dumps(line), flush=True)

has_voted, voters = False, set()
for line in sys.stdin:
    got = json.loads(line)
    if got["type"] == "init":
        me, count = got["node"], got["node_count"]
    elif got["type"] == "tick":
        say(type="done", tick=got["tick"])
    elif got["type"] == "submit" and not has_voted:
        has_voted, voters = True, {me}
        for peer in range(count):
            if peer != me:
                say(type="send", to=peer, body="ask")
    elif got.get("body") == "ask" and not has_voted:
        has_voted = True
        say(type="send", to=got["from"], body="vote")
    elif got.get("body") == "vote":
        voters.add(got["from"])
        if len(voters) > count / 2:
            say(type="leader", term=1)
```

It has a bug, since it doesn't save its vote. The checker tries one seed after another until a run fails:

```console
$ tmp/leadercheck run --seed 396 --runs 50 --nodes 3 --ticks 25 python3 node.py
seed 396: ok, but nothing was committed (1 election won, 0 entries committed, 0 partitions, 1 kill, 0 of 5 messages dropped)
seed 397: ok, but nothing was committed (1 election won, 0 entries committed, 1 partition, 1 kill, 0 of 5 messages dropped)
seed 398: FAILED at tick 14: n2 and n0 were both leader of term 1

Fault schedule:
  messages: 5% dropped, 3% delayed, 20% reordered, 5% duplicated, with lags of up to 10 ticks
  tick 8: n1 killed
  tick 10: n1 restarted
  tick 12: n2 killed
  tick 13: n2 restarted

Shortest stretch that shows it (8 events):
  tick 9: n2 is LEADER of term 1
  tick 10: n1 restarted
  tick 12: n2 killed
  tick 13: n2 restarted
  tick 13: #2 n0->n1 delivered: "ask"
  tick 13: #5 n1->n0 sent: "vote"
  tick 14: #5 n1->n0 delivered: "vote"
  tick 14: n0 is LEADER of term 1

To replay it, run the same nodes with: --seed 398 --nodes 3 --ticks 15
```

The report gives the seed, the faults, the shortest stretch of events that shows the violation, and the options that replay it. Here n1 had voted for n2. It was killed, forgot that, and voted again for n0.

## The options of `run`

Options go before the node's command.

| Option | Default | |
|-|-|-|
| `--seed N` | random | The first run's seed. Each seed has its own mix of faults, from calm to stormy. |
| `--runs N` | 1 | How many seeds to try, counting up, until one fails. |
| `--nodes N` | 5 | The size of the cluster. |
| `--ticks N` | 2000 | The length of a run. |
| `--without FAULT` | | Leaves out `drop`, `delay`, `reorder`, `duplicate`, `partition` or `kill`. It can be repeated. |
| `--save FILE` | | Writes the [plan](#plans) of the run that failed. If every run passes, FILE is untouched. |
| `--log DETAIL` | `nothing` | `faults` logs each fault, dropped message and report to stderr. `everything` adds all other events. |
| `--timeout DURATION` | 10s | The real time that a node has to finish a tick. |
| `--max-output MB` | 16 | The most that a node may write in a tick, in millions of bytes. |

The checker exits with 0 if every run passed, 1 for a violation, 2 if it couldn't do the check or save the plan, and 3 if a node crashed, hung or broke the protocol.

A run's events all stay in memory, which can grow much faster than the number of ticks. Seed 1 with five sample nodes took 30 MB for 20,000 ticks, and 289 MB for 80,000.

A report prints a character that's unsafe for a terminal, such as a control character or a direction mark, as JSON would: `\u0080`. The unsafe characters U+10FE80 to U+10FEFF don't fit in four digits, and are printed as surrogate pairs, such as `\udbff\ude80`. So entries that differ are never printed the same. In a line that breaks the protocol, a byte that isn't UTF-8 is printed as �.

The log cuts a partition or a key off at about 1 KB, and ends it with `...`. For a partition, that takes some 200 nodes.

## What a passing run can miss

A run that passes doesn't show that a node is correct. It tries one schedule, and it knows only what the nodes report.

- A run in which nothing is committed passes, with exit code 0. Its line begins `ok, but nothing was committed`, so a script that wants progress has to read that line.
- A snapshot is taken on trust. The checker doesn't notice if it holds the wrong entries, or ones that no node has committed.
- A report that a node writes after its `done`, in the tick of its kill, races with that kill. If the kill comes first, the report is never seen.
- A crash isn't mentioned if it comes after the node's last `done`, whether the run is over or the node is about to be killed.

## Plans

A plan is a file that lists a run's faults and submits. You can save one from a failure, shrink it to the steps that matter, and keep it as a regression test:

```console
$ tmp/leadercheck run --seed 398 --nodes 3 --save long.plan python3 node.py >report.txt
$ tmp/leadercheck shrink long.plan python3 node.py >short.plan
$ cat short.plan
seeds 2814952944 2332910465 3833960259
ticks 15
1 submit n2 e1
1 reorder n2 n0 1 6
2 submit n0 e2
2 reorder n0 n1 1 10
8 kill n1 0
10 restart n1 3098357616
$ tmp/leadercheck play short.plan python3 node.py | head -n 1
plan: FAILED at tick 14: n2 and n0 were both leader of term 1
```

You can also write a plan by hand. `seeds` has each node's first seed, from 0 to 4294967295, and `ticks` is the run's length. Each later line is a step, which begins with its tick. Blank lines and lines that start with `#` are ignored.

| Step | | It's unused if |
|-|-|-|
| `submit n0 e1` | Gives n0 an entry of letters and digits. | n0 is down |
| `drop n0 n2 1` | Loses the first message that n0 sends to n2 in that tick. | that message isn't sent, or is lost to a kill |
| `delay n0 n2 1 6` | Delays that message by 6 ticks. `reorder` and `duplicate` are written likewise. A lag is at least 1. | the same |
| `partition n0 n2 \| n1` | Names each node once, across two or more sides. | |
| `heal` | Ends the partition. | there's none |
| `kill n1 2` | Lets out n1's first two lines of that tick, or more to keep a report. | n1 is down |
| `restart n1 99` | Starts n1 with the seed 99. | n1 is up |

Steps go in the order of their ticks. Within a tick, the network changes first, and then come restarts, arrivals, submits, and each node's output and kill. Restarts and submits follow the plan's order. A tick may have one network change, one fault for each message, and one kill and one restart of each node. A plan that's wrong is refused before any node starts, with its line number and exit code 2.

`play [OPTIONS] PLAN PROGRAM...` runs a plan, with no other faults or submits. It takes `--log`, `--timeout` and `--max-output`, which go before PLAN. It reports and exits as `run` does, and a passing line says how many steps were unused. An unused step leaves no event.

`shrink [OPTIONS] PLAN PROGRAM...` takes `--timeout` and `--max-output`. It prints a plan that has the same seeds and the same kind of violation (two leaders, or diverged logs), and ends with its failing tick. Deleting any one of its steps loses that kind of violation, though a shorter plan may exist. It exits with 0, or with 2 if PLAN passes. If PLAN ends in a broken node and no violation, it gives the tick and the reason on stderr, prints no plan, and exits with 3.

Shrinking tries many shorter plans, so the nodes have to repeat themselves, and should exit when their input ends. A try that ends in a broken node counts as showing no violation. A long plan can take minutes, during which `shrink` prints nothing, and Ctrl-C loses all of its progress.

## Writing a node

A node is any program that reads and writes one JSON object on each line. Nodes are numbered from 0, and log entries from 1. Write whole numbers as plain digits. `3.0` is read as 3, but `1e3` breaks the protocol, and so does a very large number that ends in `.0`.

A node's stderr goes to the checker's. In a terminal that has `stty tostop` set, writing there fails the run with `tried to use the terminal`, so redirect it.

| It reads | |
|-|-|
| `{"type":"init","node":0,"node_count":5,"seed":9,"saved":{"term":3}}` | The first line after each start. `saved` is what it had saved before it was killed. |
| `{"type":"message","from":2,"body":"hi"}` | A message from a node. |
| `{"type":"submit","entry":"e1"}` | A client's entry. A node that isn't the leader may ignore it or pass it on. |
| `{"type":"tick","tick":7}` | The end of this tick's input. Run any timers, and answer with `done`. |

| It writes | |
|-|-|
| `{"type":"send","to":1,"body":"hi"}` | Sends any JSON value. |
| `{"type":"save","key":"term","value":3}` | Keeps any JSON value across restarts. Use this in place of files. |
| `{"type":"leader","term":3}` | It has become leader of `term`, a whole number from -2^63 to 2^63-1. |
| `{"type":"commit","index":1,"entries":["e1","e2"]}` | It has committed these values, the first at `index`. It may repeat entries, as after a restart, but can't skip one: `index` is at most one more than the highest that it has committed or installed, before or since a restart. |
| `{"type":"snapshot","index":3}` | It has installed a snapshot up to and including `index`, a whole number from 1 to 2^56. It needn't commit those entries, and they aren't counted or compared unless it does. |
| `{"type":"done","tick":7}` | It has finished the tick. Flush the output, and wait for more input. |

Ticks are the only time there is. A message takes one tick unless it's held back, so an election timeout of 10 to 20 ticks works well. A run replays exactly if the nodes count ticks in place of reading a clock, take their random numbers from `seed`, and write nothing between a `done` and their next input, where it could race with a kill.

A line that follows a `done` counts as part of the next tick. If there's none, because the node is killed or the run is over, it counts as part of that one. At the end of a run each node's input is closed, and it has a second to exit before it's killed.

When a node exits by itself, output that's still on its way through a program that it started, such as `tee`, counts as its own. The checker waits up to a second for those programs to exit, and then ends them. At the end of a run, that's the same second that the node has to exit. A kill ends them at once.

For `--max-output`, a tick's bytes begin after the node's previous `done` line, or at its start, and end with this tick's `done` line, line endings included. If there's no next tick, the bytes after that count too. A line counts if its line ending is within the limit. The line that crosses the limit doesn't count, nor does any after it, and the node is blamed unless there's a violation.

A kill can come between two lines of a tick's output, and the sends and saves after it are lost. So a node has to write a `save` before any `send` or report that depends on it. The reports are `leader`, `commit` and `snapshot`, and a kill never discards one, or what came before it.

## What's proved

The compiler proves these promises, for any seed and any plan. A run's *history* is its list of events, which `--log everything` prints.

1. **No violation that the checker reads is missed.** If a run passes, every leader report and commit that was read is in its history, no term there has two leaders, and no index has two entries.
2. **A violation comes with its evidence.** A run fails for one only if two reports in its history show it. For a divergence, no two reports differ at an earlier index. The stretch that's chosen begins and ends with reports that contradict each other about that term or index, and no shorter stretch does.
3. **No message crosses a partition.** A message is only delivered if it was sent to that node, and comes from its side of the current partition. That covers duplicates too.
4. **A dropped message is recorded, and is never delivered later.** Every message that was sent is still on its way, has been delivered, or is in the history as dropped.

The promises have limits:

- The proofs start from the lines that the checker has read and decoded, and end at the verdict and at the input that it prepares for each node. They say nothing of a line that it never read, as when a kill came first or the line didn't fit in `--max-output`.
- The partitions, kills and drops that they speak of are those in the run's history.
- They don't say that a tick ends, or that it can't panic.
- That a seed repeats its faults is only tested. The compiler does check that the schedule, a plan's playback, and the code that plays a tick, use no clock, outside randomness or other input besides the nodes' replies.

### The other things that are proved

About the verdict:

- Unless the run has failed, every leader report, commit, snapshot and message that was read in a tick, or after the last one, has an event of its own, in the order that its node wrote them. No event is ever removed.
- A run that fails for a violation always has a stretch to print, and putting it into words can't panic.
- Each commit is compared with all that was committed before. Either they agree at every index that both have, or the first index where they differ is named.
- A commit may start at most one past the highest index that its node has committed or installed, before or since a restart. The check for this is proved exact, but it's only tested that a run goes by its answer.
- A node is never blamed for skipping the entries in a snapshot that it reported earlier, even in the same tick. The proof leaves out a tick in which that node also crashes, hangs or writes a bad line.

About messages:

- In each tick, a node is given just the messages that the history has as delivered to it, one for one and in order, with their own sender and body. A node that's down is given none.
- The relay keeps a message unchanged. It's due in the next tick, or later by just its own lag and any delay ahead of it on its link. A duplicated message is due once more after it's delivered, and no other is.
- In each tick, every message that's due is given to its node, unless a partition cuts it off or the node is down.

About plans:

- A plan that's accepted has its steps in the order of their ticks, inside the run, and for nodes that exist. No tick has two network changes, two faults for one message, or two kills or two restarts of one node.
- Given a kill's count, a node's output is cut after just that many lines, or all of them if there are fewer, unless it takes more to keep a report. It's only tested that the sends and saves before the cut take effect, and that those after it are lost.
- A shrunk plan has the given plan's seeds, and no step that the given plan lacks.
- It comes from a try that showed the same kind of violation. It ends with that try's failing tick, and keeps every step that the try used.
- It was tried without each of its steps in turn, and none of those tries showed that kind of violation.

## What's only tested

Tests check the following on examples and generated inputs, and no proof covers it.

- Each node's input is written to its process, and all of its output is read and decoded. That includes what follows a `done` when it's killed or the run ends, and what's still on its way when it exits.
- A node's bytes alone decide whether it passes `--max-output` and which lines fit, and one that writes without end is stopped in bounded memory.
- The history has no report that a node didn't write, and a node is only blamed for what it did, even if the checker is suspended.
- Entries count as the same exactly when their JSON values are, and a message's body keeps its value.
- A term and a snapshot's index are accepted within their ranges, and refused otherwise.
- A restarted node gets back what it saved.
- A run has just the faults that its seed planned, whatever the nodes write. A seed repeats a whole run, and the options that are printed with a failure replay it.
- Each message gets the fault and the lag that the history shows for it, and a run delivers it at no other ticks than those give.
- A plan's words are read as they're meant, and a good plan is accepted. A run carries out just its steps, and counts the unused ones.
- A saved plan plays exactly the events of its run.
- `shrink` plays each try, reads its outcome correctly, prints a plan whenever the given one shows a violation, and reports a broken node as `play` does. The printed plan keeps its steps in order, and shows its violation when it's played.
- The exit code, the report with its counts, and the log are as this page describes. Entries that differ are never printed the same.
- Each of the sample node's four bugs is caught.
- The examples on this page print what they show.

`stet prove --thorough` checks the proofs, and `stet test --thorough --scripts` runs the tests.
