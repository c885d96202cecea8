#!/bin/sh
# Runs the built checker on real processes.
set -e
. "$(dirname "$0")/helpers.sh"

# A correct cluster passes, and its seed repeats every event.
check 0 run --seed 4 --log everything "$PROGRAM" sample-node
grep -q '^seed 4: ok (' out
mv err first.log
check 0 run --seed 4 --log everything "$PROGRAM" sample-node
cmp first.log err
for fault in dropped delayed reordered duplicated partitioned healed killed restarted; do
  grep -q "^info: $fault " err
done

# A split brain is caught, and the options that are printed replay it.
check 1 run --seed 23 --runs 5 --nodes 3 "$PROGRAM" sample-node --bug forget-vote
grep -q '^seed 24: FAILED at tick 141: n1 and n0 were both leader of term 7$' out
tail -n +2 out >failure
check 1 run $(sed -n 's/^To replay it, .*: //p' failure) "$PROGRAM" sample-node --bug forget-vote
cmp failure out

# So is a lost write.
check 1 run --seed 3 --nodes 3 "$PROGRAM" sample-node --bug save-late
grep -q 'committed logs first differ at index 25' out

# A report that follows a done is judged, even if its node is killed in that tick. With seed 3, n2 is
# killed in tick 1.
cat >late.py <<'END'
import json, os, sys
for line in sys.stdin:
    got = json.loads(line)
    if got["type"] == "tick":
        lines = [{"type": "done", "tick": got["tick"]}]
        if got["tick"] == int(sys.argv[1]):
            lines.append({"type": "leader", "term": 1})
        os.write(1, "".join(json.dumps(each) + "\n" for each in lines).encode())
END
check 1 run --seed 3 --nodes 3 --ticks 3 python3 late.py 1
grep -q '^seed 3: FAILED at tick 2: n2 and n0 were both leader of term 1$' out

# So is one that follows the last done, and the options that are printed replay it.
check 1 run --seed 1 --nodes 2 --ticks 3 --without kill python3 late.py 2
grep -q '^seed 1: FAILED at tick 2: n0 and n1 were both leader of term 1$' out
mv out failure
check 1 run $(sed -n 's/^To replay it, .*: //p' failure) python3 late.py 2
cmp failure out

# It may be written later still, by a node that never exits. One that writes without end is stopped.
one_tick='grep -q tick; echo "{\"type\":\"done\",\"tick\":0}"'
check 1 run --seed 1 --nodes 2 --ticks 1 sh -c "$one_tick"'; cat; echo "$0"; sleep 60' '{"type":"leader","term":1}'
check 3 run --seed 1 --nodes 2 --ticks 1 --max-output 1 sh -c "$one_tick; cat /dev/zero"
grep -q 'n0 wrote more in one tick than --max-output allows' out

# Nodes that don't work.
check 2 run ./missing
check 3 run --seed 1 sh -c 'echo broken >&2; exit 7'
grep -q 'n0 exited with code 7' out
grep -q broken err
check 3 run --seed 1 --timeout 200ms sleep 60
grep -q "n0 didn't finish the tick within 200ms" out
check 3 run --seed 1 yes
grep -q "n0 wrote a line that isn't in the protocol" out
check 3 run --seed 1 yes '{"type":"save","key":"again","value":0}'
grep -q 'n0 wrote more in one tick than --max-output allows' out
[ "$(wc -l <out)" -lt 200 ]
check 3 run --seed 1 cat /dev/zero
grep -q 'n0 wrote more in one tick than --max-output allows' out

# A node isn't blamed while the checker is suspended, as by Ctrl-Z. This one suspends it for longer
# than the timeout, and meanwhile writes more than a pipe holds.
cat >suspend.sh <<'END'
grep -q tick
kill -STOP "$CHECKER"
(sleep 3; kill -CONT "$CHECKER") &
printf '%4000000s{"type":"done","tick":0}\n'
cat
END
sh -c 'CHECKER=$$ exec "$PROGRAM" run --seed 1 --nodes 1 --ticks 1 --timeout 2s sh suspend.sh'

# Killing a node kills what it started, and nothing outlives the checker.
check 0 run --seed 1 --nodes 3 --ticks 100 sh -c 'sleep 60 & echo $! >>pids; "$0" sample-node' "$PROGRAM"
[ "$(wc -l <pids)" -gt 3 ]
check_all_gone "seeded kills"

# Messages far larger than a pipe, going both ways at once, neither block nor lose a byte.
cat >bulky.py <<'END'
import json, sys
body = "x" * 1_000_000
for line in sys.stdin:
    got = json.loads(line)
    if got["type"] == "init":
        peer = (got["node"] + 1) % got["node_count"]
    if got["type"] == "message":
        assert got["body"] == body
    if got["type"] in ("init", "message"):
        print(json.dumps({"type": "send", "to": peer, "body": body}))
    if got["type"] == "tick":
        print(json.dumps({"type": "done", "tick": got["tick"]}), flush=True)
END
check 0 run --seed 9 --nodes 3 --ticks 20 --without kill --log everything python3 bulky.py
[ "$(grep -c '^debug: delivered ' err)" -gt 10 ]

# A large cluster, and a long run.
check 0 run --seed 9 --nodes 51 --ticks 500 "$PROGRAM" sample-node
grep -q '^seed 9: ok (' out
check 0 run --seed 9 --ticks 20000 "$PROGRAM" sample-node
grep -q '^seed 9: ok (' out
