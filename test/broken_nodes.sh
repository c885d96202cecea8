#!/bin/sh
# Runs the built checker on nodes that don't work.
set -e
. "$(dirname "$0")/helpers.sh"

# A program that can't start says nothing about its consensus.
check 2 run --seed 1 ./missing
[ ! -s out ]
grep -q "can't start" err

# A node that crashes, hangs or talks nonsense is blamed.
check 3 run --seed 1 sh -c 'echo broken >&2; exit 7'
grep -q 'n0 exited with code 7' out
grep -q broken err
check 3 run --seed 1 --timeout 200ms sleep 60
grep -q "n0 didn't finish the tick within 200ms" out
check 3 run --seed 1 yes
grep -q "n0 wrote a line that isn't in the protocol" out

# A node isn't blamed while the checker is suspended, as by Ctrl-Z. This one suspends it for longer
# than the timeout, and meanwhile writes more than a pipe holds.
cat >suspend.sh <<'END'
grep -q tick
kill -STOP "$CHECKER"
(sleep 3; kill -CONT "$CHECKER") &
printf '%4000000s{"type":"done","tick":0}\n'
cat
END
sh -c 'CHECKER=$$ exec "$PROGRAM" run --seed 1 --nodes 1 --ticks 1 --timeout 2s sh suspend.sh'
