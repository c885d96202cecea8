#!/bin/sh
# Runs the built checker on nodes that exit while a program that they started is still running.
set -e

# Runs the checker, with its output in out and err, and insists on an exit code.
check() {
  expected=$1
  shift
  code=0
  "$PROGRAM" "$@" >out 2>err || code=$?
  if [ "$code" != "$expected" ]; then
    echo "exit code $code, and not $expected, from: $*"
    cut -c 1-200 out err | head -n 40
    exit 1
  fi
}

printf 'seeds 1 2\nticks 2\n' >two.plan

cat >copy.sh <<'END'
# Copies its input a little late, as a busy tee does.
while IFS= read -r line; do sleep 0.1; printf '%s\n' "$line"; done
END

cat >last.sh <<'END'
while read -r line; do
  case $line in *'"tick"'*) echo '{"type":"done","tick":'"${line##*:}";; esac
done
echo '{"type":"leader","term":1}'
END

cat >crash.sh <<'END'
read -r init; read -r tick
echo '{"type":"leader","term":1}'
exit 1
END

# The report of a run in which both nodes lead term 1 in this tick.
split_brain() {
  cat <<END
plan: FAILED at tick $1: n0 and n1 were both leader of term 1

Fault schedule:

Shortest stretch that shows it (2 events):
  tick $1: n0 is LEADER of term 1
  tick $1: n1 is LEADER of term 1
END
}

# A report that's still being copied counts, at the end of a run and after a crash.
check 1 play two.plan bash -c 'exec sh last.sh > >(sh copy.sh)'
split_brain 1 | diff out -
check 1 play two.plan bash -c 'exec sh crash.sh > >(sh copy.sh)'
split_brain 0 | diff out -
