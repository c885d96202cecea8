# Reviews

## 2027-01-07, at 0e203d3

Two bugs, both at the `--max-output` limit. No false violation was seen, and no run passed with two conflicting reports that were written before a `done`.

### What was tried
- 800 random plans, with snapshots, kills, lines after `done` and lags of 2^56, against a separate model of README.md. Verdicts, deliveries and counts all agreed.
- 800 seeded runs of erratic nodes. Each failure was repeated by its saved plan and by its printed options. 72 were shrunk, and each shrunk plan failed in its last tick and needed every step.
- Odd JSON (a million levels deep, huge exponents, repeated names, bad UTF-8, CR), indexes around 2^56, odd arguments for the node, and plans that are empty, piped or wrong, or have CRLF or a BOM.
- Nodes that crash, stop, close their pipes, hold a lock across restarts or leave 900 KB unread at a kill. Signals to the checker, a slow or full log, and `--save` to a link, a folder and a full disk.
- 500 runs of the correct sample node in clusters of 1 to 6, and 300 nodes, 3,000 runs and 160,000 ticks.

### Bug 1: lines just inside `--max-output` are lost, which hides a violation and spoils replay
`two.plan` has the two lines `seeds 1 2` and `ticks 2`. In `loop.py`, both nodes claim term 1, and n1 then gets stuck in a loop. They write the same bytes every time.

    import json, os, sys
    save = b'{"type":"save","key":"k","value":0}\n'
    for line in sys.stdin:
        got = json.loads(line)
        if got["type"] == "init": me = got["node"]
        if got["type"] != "tick": continue
        for _ in range(int(sys.argv[1]) * me): os.write(1, save)
        os.write(1, b'{"type":"leader","term":1}\n')
        while me == 1: os.write(1, save)
        os.write(1, b'{"type":"done","tick":0}\n')

Run `tmp/leadercheck play --max-output 1 two.plan python3 loop.py 27400`.

- **Right answer:** `n0 and n1 were both leader of term 1`, with exit code 1, every time. n1's report ends at byte 986,427 of the 1,000,000 that it may write, so it comes before n1 does anything wrong. README.md promises that such nodes replay exactly.
- **What it did:** of 60 plays, 43 gave that answer. The other 17 gave `n1 wrote more in one tick than --max-output allows`, with exit code 3 and no word of the split brain. With 27770, it was 11 and 49.

The events vary even with no report near the limit, against rule 8 in NOTES.md. Ten tries of `run --seed 1 --nodes 2 --max-output 1 --save l.plan python3 loop.py 99999`, each followed by `play --max-output 1 l.plan` with the same nodes, gave 19 different counts of the events in the failing tick, from 27,028 to 27,776.

At the default limit, a node that committed two different entries at index 1, the second ending at byte 15,999,088, and then wrote 100 KB more, got exit code 3 in all of ten plays.

### Bug 2: a node within `--max-output` is blamed for passing it, if another node is slow
In `carry.py`, n0 writes 9 MB before its `done` for tick 0, and 9 MB after it. n1 only sleeps and answers.

    import json, sys, time
    for line in sys.stdin:
        got = json.loads(line)
        if got["type"] == "init": me = got["node"]
        if got["type"] != "tick": continue
        out = '{"type":"done","tick":%d}\n' % got["tick"]
        if got["tick"] == 0 and me == 0:
            save = json.dumps({"type": "save", "key": "k", "value": "x" * 9_000_000}) + "\n"
            out = save + out + save
        if me == 1: time.sleep(float(sys.argv[1]))
        print(out, end="", flush=True)

Run `tmp/leadercheck play two.plan python3 carry.py 0.5`.

- **Right answer:** `ok`, with exit code 0. README.md says that a line after a `done` counts as part of the next tick, so n0 writes 9 MB in each of two ticks, and may write 16. There's no kill for it to race with.
- **What it did:** `FAILED at tick 1: n0 wrote more in one tick than --max-output allows`, with exit code 3, in all of 20 plays. With `0` in place of `0.5`, which changes only n1's speed, all of 20 passed.

### For the owner to decide
These aren't counted as bugs, and most look deliberate. Each was seen, and could hurt a user.

- **A split brain can pass if it's reported after a `done`, in a tick with a kill.** Two nodes that were killed in tick 0 each claimed term 1 after their `done`. With a 1 ms pause before the report, 13 of 30 plays passed, and with 50 ms all did. Should a kill wait a little?
- **A run in which nothing is committed exits with 0.** Its line says so, but a CI job that reads only the exit code passes a cluster that does nothing.
- **A crash after a node's last `done` isn't mentioned.** A node that died of SIGSEGV at the end of the run, or in the tick of its kill, got `ok` and exit code 0.
- **A snapshot is taken on trust.** With only index 1 committed, a node reported a snapshot up to 1000 and committed 1001, and the run passed. So a snapshot of entries that were never committed isn't found.
- **Some whole numbers break the protocol.** A snapshot's index is refused as `1e3` or `72057594037927936.0`, though `3.0` is accepted. So is a term of 2^64 - 1, and README.md gives no range for terms.
- **Memory can grow faster than README.md's 4 KB a tick.** `run --seed 1` with the sample node took 29 MB for 20,000 ticks, 280 MB for 80,000 and 1 GB for 160,000.

## 2027-01-07, a second review, at cf8496e

The code is as it was above, so bugs 1 and 2 are still open. This review looked elsewhere, and found two more. No false violation was seen.

### What was tried
- 400 seeded runs with random options, against builds from before plans and before snapshots. The logs, reports and exit codes were identical. A run of half the length was the start of the whole one, other nodes got the same schedule, and `--without` left its faults out.
- Every Unicode character in keys, values, bodies and entries, across a restart. Members that are missing, null or of the wrong type, and numbers that are nearly whole.
- Ticks filled to near 16 MB in eleven ways, such as 450,000 sends, 380,000 keys or an object of 800,000 members. None took 2 seconds.
- Nodes behind `timeout`, `setsid`, pipelines and `tee`, nodes that leave a daemon or write when their input ends, and a node's program replaced during a run.
- A terminal, closed or non-blocking standard streams, few file descriptors, an ignored SIGCHLD, the edges of `--timeout` and `--seed`, and odd timeouts in the replay options.
- Shrinking all four sample bugs, from plans of up to 1,900 lines, and `shrink` piped into `shrink` and `play`.

### Bug 3: a node's last reports are lost if its output is copied by `> >(tee …)`, so a split brain can pass
`two.plan` is as above. In `last.sh`, each node claims term 1 as soon as its input ends, and then exits.

    while read -r line; do
      case $line in *'"tick"'*) echo '{"type":"done","tick":'"${line##*:}";; esac
    done
    echo '{"type":"leader","term":1}'

Run `tmp/leadercheck play two.plan bash -c 'exec sh last.sh > >(tee -a node.log)'`, eight at a time on four cores.

- **Right answer:** `n0 and n1 were both leader of term 1`, with exit code 1, by rule 1 in NOTES.md. Each node writes its report well within its second to exit, and there's no kill for it to race with.
- **What it did:** 115 of 200 plays said `ok`, with exit code 0. Played one at a time, all 200 found the split brain. So did all 200 under the same load with no `tee`, or with `sh last.sh | tee -a node.log`.

It needs no load if the nodes crash. With this in place of `last.sh`, 166 of 200 plays gave exit code 3, though NOTES.md puts a violation ahead of a crash. With no `tee`, or with the pipeline, all gave exit code 1.

    read -r init; read -r tick
    echo '{"type":"leader","term":1}'
    exit 1

Only a node that exits right after its report was affected. A Python node that crashed in the same way lost none in 400 plays.

### Bug 4: a divergence can be printed as two identical entries
In `bytes.sh`, the nodes commit entries that differ in one byte of a binary value.

    read -r init; read -r tick
    case $init in *'"node":0'*) n=0;; *) n=1;; esac
    printf '{"type":"commit","index":1,"entries":["set k \\u008%s"]}\n{"type":"done","tick":0}\n' $n
    cat >/dev/null

Run `tmp/leadercheck play two.plan sh bytes.sh`.

- **Right answer:** a report in which the entries differ, since rule 6 in NOTES.md says that the printed stretch shows the violation. The nodes wrote plain ASCII, and `\u0001` against `\u0002` is printed that way.
- **What it did:** `n0 had "set k �", and n1 has "set k �"`, and the stretch has the same bytes for both entries too. It reads as a false alarm, though the verdict and the index are right. The same goes for `\u007f` against `\u009f`, `\u200e` against `\u200f`, and `\u2028` against `\u2029`. `--log faults` does tell such entries apart.

### For the owner to decide
These aren't counted as bugs. Each was seen.

- **`shrink` doesn't say when the nodes are broken.** With nodes that exit or hang at once, it says only `the plan shows no violation`. A user who forgot to repeat `--timeout` could take that to mean that the bug has gone.
- **`shrink` is silent while it works, and Ctrl-C loses all of its progress.** The sample node's `forget-vote` failure at seed 332 took 92 seconds, with other shrinks running beside it. A slower node would take much longer.
- **The log cuts a partition or a key off at about 1 KB,** ending it with `...`. With 230 nodes, a partition was logged with no `|` in it. For a run that passes, the log is the only record.
- **In a terminal with `stty tostop`, a node that writes to its stderr fails the run.** It gets `n0 tried to use the terminal` and exit code 3. Without that setting, it passes.
