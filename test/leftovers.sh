#!/bin/sh
# Runs the built checker on nodes that end while a program that they started is still running.
set -e
. "$(dirname "$0")/helpers.sh"

printf 'seeds 1 2\nticks 2\n' >two.plan

cat >copy.sh <<'END'
# Copies its input a little late, as a busy tee does.
while IFS= read -r line; do sleep 0.1; printf '%s\n' "$line"; done
END

cat >last.sh <<'END'
while read -r line; do
  case $line in *'"tick"'*) echo '{"type":"done","tick":'"${line##*:}";; esac
done
echo '{"type":"leader","term":1}'
END

cat >crash.sh <<'END'
read -r init; read -r tick
echo '{"type":"leader","term":1}'
exit 1
END

# The report of a run in which both nodes lead term 1 in this tick.
split_brain() {
  cat <<END
plan: FAILED at tick $1: n0 and n1 were both leader of term 1

Fault schedule:

Shortest stretch that shows it (2 events):
  tick $1: n0 is LEADER of term 1
  tick $1: n1 is LEADER of term 1
END
}

# A report that's still being copied counts, at the end of a run and after a crash.
check 1 play two.plan bash -c 'exec sh last.sh > >(sh copy.sh)'
split_brain 1 | diff out -
check 1 play two.plan bash -c 'exec sh crash.sh > >(sh copy.sh)'
split_brain 0 | diff out -

cat >ends.sh <<'END'
# Ends as $1 says. Its last words are $2, with its own number in place of %s.
read -r init; me=${init#*'"node":'}; me=${me%%,*}
answer() { line=$(grep -m 1 '"tick"'); echo '{"type":"done","tick":'"${line##*:}"; }
case $1 in
  between_ticks) answer;;
  after_last_tick) answer; answer;;
  with_its_input) answer; answer; cat;;
esac
printf "$2" "$me"
case $1 in
  crash) exit 7;;
  signal) kill -KILL $$;;
esac
END

cat >hold.sh <<'END'
# Passes each done on at once, and holds all else back until its node has gone.
while IFS= read -r line; do
  case $line in *'"done"'*) echo "$line"; line=;; *) break;; esac
done
rest=$(cat)
sleep 0.2
printf '%s\n%s' "$line" "$rest" | grep .
END

# However a node ends, and whatever its output goes through, the checker says just what it says of
# that node alone.
for ending in crash signal between_ticks after_last_tick with_its_input; do
  for words in \
    '{"type":"leader","term":1,"by":%s}\n' \
    '{"type":"save","key":"bulky","value":0}\n{"type":"leader","term":1,"by":%200000s}\n' \
    '{"type":"commit","index":1,"entries":[%s]}' \
    '{"type":"commit","index":1,"entries":["same"],"by":%s}\n' \
    'bye from %s\n'
  do
    "$PROGRAM" play two.plan sh ends.sh $ending "$words" >alone || echo "exit code $?" >>alone
    for route in 'tee /dev/null' 'sh hold.sh' 'setsid sh hold.sh | cat'; do
      "$PROGRAM" play two.plan bash -c "exec sh ends.sh \"\$@\" > >($route)" node $ending "$words" \
        >routed || echo "exit code $?" >>routed
      diff alone routed || { echo "with $ending, $words and $route"; exit 1; }
    done
  done
done

# The same holds if --timeout runs out meanwhile. A node that exited in time isn't one that hung.
check 1 play --timeout 400ms two.plan bash -c 'exec sh crash.sh > >(sleep 0.6; cat)'
split_brain 0 | diff out -
check 3 play --timeout 400ms two.plan sh -c 'sleep 60 & exit 7'
grep -q '^plan: FAILED at tick 0: n0 exited with code 7$' out

# Checks a node that starts two programs which would run on. They have to be ended, and all has to
# be over in the given milliseconds.
check_ended() {
  limit=$1 expected=$2 options=$3 node=$4
  : >pids
  started=$(date +%s%3N)
  check "$expected" play $options \
    sh -c 'sleep 60 & echo $! >>pids; setsid sleep 60 & echo $! >>pids; '"$node"
  took=$(($(date +%s%3N) - started))
  [ "$took" -lt "$limit" ] || { echo "it took $took ms, with: $options $node"; exit 1; }
  check_all_gone "$options $node"
}

# They get a second, which at the end of a run is the one that the node has to exit.
check_ended 1900 3 two.plan 'exit 7'
check_ended 1750 0 two.plan 'sh ends.sh with_its_input ""; sleep 0.8'

# A kill doesn't wait for them, and nor does the end of a node that hangs.
printf 'seeds 1 2\nticks 2\n1 kill n0 0\n1 kill n1 0\n' >kill.plan
check_ended 950 0 kill.plan 'sh ends.sh with_its_input ""'
check_ended 1250 3 '--timeout 300ms two.plan' 'sleep 60'

# Killing a node kills what it started, and nothing outlives the checker.
check 0 run --seed 1 --nodes 3 --ticks 100 sh -c 'sleep 60 & echo $! >>pids; "$0" sample-node' "$PROGRAM"
[ "$(wc -l <pids)" -gt 3 ]
check_all_gone "seeded kills"

# Nodes that leave nothing running aren't waited for.
started=$(date +%s)
check 0 run --seed 1 --runs 20 --nodes 2 --ticks 2 --without kill sh ends.sh with_its_input ''
[ $(($(date +%s) - started)) -lt 10 ]
