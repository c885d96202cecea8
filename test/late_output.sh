#!/bin/sh
# Runs the built checker on nodes that write after their `done`.
set -e
. "$(dirname "$0")/helpers.sh"

# A report that follows a done is judged, even if its node is killed in that tick.
cat >late.py <<'END'
import json, os, sys
for line in sys.stdin:
    got = json.loads(line)
    if got["type"] == "tick":
        lines = [{"type": "done", "tick": got["tick"]}]
        if got["tick"] == int(sys.argv[1]):
            lines.append({"type": "leader", "term": 1})
        os.write(1, "".join(json.dumps(each) + "\n" for each in lines).encode())
END
printf 'seeds 1 2 3\nticks 3\n1 kill n2 0\n' >kill.plan
check 1 play kill.plan python3 late.py 1
grep -q '^plan: FAILED at tick 2: n2 and n0 were both leader of term 1$' out

# So is one that follows the last done, and the options that are printed replay it.
check 1 run --seed 1 --nodes 2 --ticks 3 --without kill python3 late.py 2
grep -q '^seed 1: FAILED at tick 2: n0 and n1 were both leader of term 1$' out
mv out failure
check 1 run $(sed -n 's/^To replay it, .*: //p' failure) python3 late.py 2
cmp failure out

# It may be written later still, by a node that never exits. One that writes without end is stopped.
one_tick='grep -q tick; echo "{\"type\":\"done\",\"tick\":0}"'
check 1 run --seed 1 --nodes 2 --ticks 1 sh -c "$one_tick"'; cat; echo "$0"; sleep 60' '{"type":"leader","term":1}'
check 3 run --seed 1 --nodes 2 --ticks 1 --max-output 1 sh -c "$one_tick; cat /dev/zero"
grep -q 'n0 wrote more in one tick than --max-output allows' out
