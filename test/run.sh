#!/bin/sh
# Runs the built checker's seeded runs on real processes, up to the largest.
set -e
. "$(dirname "$0")/helpers.sh"

# A correct cluster passes, and its seed repeats every event.
check 0 run --seed 4 --log everything "$PROGRAM" sample-node
grep -q '^seed 4: ok (' out
mv err first.log
check 0 run --seed 4 --log everything "$PROGRAM" sample-node
cmp first.log err
for fault in dropped delayed reordered duplicated partitioned healed killed restarted; do
  grep -q "^info: $fault " err
done

# A split brain is caught, and the options that are printed replay it.
check 1 run --seed 23 --runs 5 --nodes 3 "$PROGRAM" sample-node --bug forget-vote
grep -q '^seed 24: FAILED at tick 141: n1 and n0 were both leader of term 7$' out
tail -n +2 out >failure
check 1 run $(sed -n 's/^To replay it, .*: //p' failure) "$PROGRAM" sample-node --bug forget-vote
cmp failure out

# So is a lost write.
check 1 run --seed 3 --nodes 3 "$PROGRAM" sample-node --bug save-late
grep -q 'committed logs first differ at index 25' out

# Messages far larger than a pipe, going both ways at once, neither block nor lose a byte.
cat >bulky.py <<'END'
import json, sys
body = "x" * 1_000_000
for line in sys.stdin:
    got = json.loads(line)
    if got["type"] == "init":
        peer = (got["node"] + 1) % got["node_count"]
    if got["type"] == "message":
        assert got["body"] == body
    if got["type"] in ("init", "message"):
        print(json.dumps({"type": "send", "to": peer, "body": body}))
    if got["type"] == "tick":
        print(json.dumps({"type": "done", "tick": got["tick"]}), flush=True)
END
check 0 run --seed 9 --nodes 3 --ticks 20 --without kill --log everything python3 bulky.py
[ "$(grep -c '^debug: delivered ' err)" -gt 10 ]

# A large cluster, and a long run.
check 0 run --seed 9 --nodes 51 --ticks 500 "$PROGRAM" sample-node
grep -q '^seed 9: ok (' out
check 0 run --seed 9 --ticks 20000 "$PROGRAM" sample-node
grep -q '^seed 9: ok (' out
