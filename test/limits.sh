#!/bin/sh
# Runs the built checker on nodes that write about as much as --max-output allows.
set -e
. "$(dirname "$0")/helpers.sh"

printf 'seeds 1 2\nticks 2\n' >two.plan

cat >loop.py <<'END'
# Both nodes claim term 1. n1 does so after this many saves, and then saves without end.
import json, os, sys
save = b'{"type":"save","key":"k","value":0}\n'
for line in sys.stdin:
    got = json.loads(line)
    if got["type"] == "init": me = got["node"]
    if got["type"] != "tick": continue
    for _ in range(int(sys.argv[1]) * me): os.write(1, save)
    os.write(1, b'{"type":"leader","term":1}\n')
    while me == 1: os.write(1, save)
    os.write(1, b'{"type":"done","tick":0}\n')
END

# The lines that fit count, every time.
for try in 1 2 3 4 5; do
  check 1 play --max-output 1 two.plan python3 loop.py 27770
  grep -q '^plan: FAILED at tick 0: n0 and n1 were both leader of term 1$' out
  check 3 play --max-output 1 two.plan python3 loop.py 99999
  grep -q '^Events in that tick (100 of 27778):$' out
done

cat >carry.py <<'END'
# n0 writes 9 MB before its first done, and 9 MB after it. n1 takes this many seconds over a tick.
import json, sys, time
for line in sys.stdin:
    got = json.loads(line)
    if got["type"] == "init": me = got["node"]
    if got["type"] != "tick": continue
    out = '{"type":"done","tick":%d}\n' % got["tick"]
    if got["tick"] == 0 and me == 0:
        save = json.dumps({"type": "save", "key": "k", "value": "x" * 9_000_000}) + "\n"
        out = save + out + save
    if me == 1: time.sleep(float(sys.argv[1]))
    print(out, end="", flush=True)
END

# Those are the bytes of two ticks, however slow the other node is.
check 0 play two.plan python3 carry.py 0
check 0 play two.plan python3 carry.py 0.5

cat >flood.sh <<'END'
# n0 answers its first tick, and then runs $1. n1 takes two seconds over that tick, and then notes
# the most memory that the checker has used.
read -r init; read -r tick
done='{"type":"done","tick":0}'
case $init in
  *'"node":0'*) echo "$done"; exec sh -c "$1";;
esac
sleep 2
sed -n 's/^VmHWM:[^0-9]*\([0-9]*\).*/\1/p' "/proc/$CHECKER/status" >peak_kb
echo "$done"; read -r tick; echo '{"type":"done","tick":1}'
END

# A node that writes without end is stopped in bounded memory, even if it writes the dones of ticks
# that haven't begun.
flood() {
  sh -c 'CHECKER=$$ exec "$PROGRAM" play --max-output 1 two.plan sh flood.sh "$0"' "$1" >out || true
  grep -q "^plan: FAILED at tick 1: n0 $2" out
  [ "$(cat peak_kb)" -lt 100000 ]
}

flood 'cat /dev/zero' 'wrote more in one tick than --max-output allows'
flood 'yes "{\"type\":\"done\",\"tick\":0}"' 'answered tick 1 with done for tick 0'

# So is one that does so from its start, and its report is short.
check 3 run --seed 1 yes '{"type":"save","key":"again","value":0}'
grep -q 'n0 wrote more in one tick than --max-output allows' out
[ "$(wc -l <out)" -lt 200 ]
check 3 run --seed 1 cat /dev/zero
grep -q 'n0 wrote more in one tick than --max-output allows' out

# The default limit is as exact as a small one. The line is 27 bytes without its padding.
last_byte='printf "%${0}s{\"type\":\"leader\",\"term\":1}\n"; cat /dev/zero'
check 1 play two.plan sh -c "$last_byte" 15999973
check 3 play two.plan sh -c "$last_byte" 15999974
grep -q '^Events in that tick (0 of 0):$' out
