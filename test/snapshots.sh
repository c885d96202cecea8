#!/bin/sh
# Runs the built checker on real processes that report snapshots.
set -e
. "$(dirname "$0")/helpers.sh"

cat >say.sh <<'END'
# Writes the lines that script.txt gives for its node and tick.
while read -r line; do
  case $line in
    *'"init"'*) me=${line#*'"node":'}; me=${me%%,*};;
    *'"tick"'*) tick=${line##*:}; tick=${tick%?}
      sed -n "s/^n$me $tick //p" script.txt
      echo '{"type":"done","tick":'"$tick"'}';;
  esac
done
END
printf 'seeds 1 2 3\nticks 8\n' >calm.plan

# A node catches up from a snapshot, under a plan or a seed.
cat >script.txt <<'END'
n0 0 {"type":"commit","index":1,"entries":["a","b","c","d","e"]}
n1 2 {"type":"snapshot","index":3}
n1 3 {"type":"commit","index":4,"entries":["d","e"]}
END
check 0 play --log faults calm.plan sh say.sh
diff out - <<'END'
plan: ok (0 elections won, 5 entries committed, 0 partitions, 0 kills, 0 of 0 messages dropped, 0 of 0 steps unused)
END
grep -qx 'info: snapshot tick=2 node=n1 index=3' err
check 0 run --seed 5 --nodes 2 --ticks 6 sh say.sh
diff out - <<'END'
seed 5: ok (0 elections won, 5 entries committed, 0 partitions, 0 kills, 0 of 0 messages dropped)
END

# It can't skip more than the snapshot holds.
cat >script.txt <<'END'
n0 0 {"type":"commit","index":1,"entries":["a","b","c","d","e"]}
n1 2 {"type":"snapshot","index":3}
n1 2 {"type":"commit","index":5,"entries":["e"]}
END
check 3 play calm.plan sh say.sh
diff out - <<'END'
plan: FAILED at tick 2: n1 committed index 5 before index 4

Fault schedule:

Events in that tick (1 of 1):
  tick 2: n1 installed a SNAPSHOT up to index 3
END

# Nor can another node skip that.
cat >script.txt <<'END'
n0 0 {"type":"commit","index":1,"entries":["a","b","c","d","e"]}
n1 2 {"type":"snapshot","index":3}
n2 2 {"type":"commit","index":4,"entries":["d"]}
END
check 3 play calm.plan sh say.sh
diff out - <<'END'
plan: FAILED at tick 2: n2 committed index 4 before index 1

Fault schedule:

Events in that tick (1 of 1):
  tick 2: n1 installed a SNAPSHOT up to index 3
END

# A kill keeps a snapshot and the save before it, and it still counts after the restart.
cat >script.txt <<'END'
n0 0 {"type":"commit","index":1,"entries":["a","b","c","d","e"]}
n0 1 {"type":"leader","term":1}
n1 2 {"type":"save","key":"base","value":3}
n1 2 {"type":"snapshot","index":3}
n1 2 {"type":"send","to":0,"body":"ok"}
n1 5 {"type":"commit","index":4,"entries":["d"]}
n2 6 {"type":"leader","term":1}
END
printf 'seeds 1 2 3\nticks 8\n2 kill n1 0\n4 restart n1 9\n' >kill.plan
check 1 play kill.plan sh say.sh
diff out - <<'END'
plan: FAILED at tick 6: n0 and n2 were both leader of term 1

Fault schedule:
  tick 2: n1 killed
  tick 4: n1 restarted

Shortest stretch that shows it (8 events):
  tick 1: n0 is LEADER of term 1
  tick 2: n1 saved base: 3
  tick 2: n1 installed a SNAPSHOT up to index 3
  tick 2: #0 n1->n0 sent, and dropped (sender was killed first): "ok"
  tick 2: n1 killed
  tick 4: n1 restarted
  tick 5: n1 COMMITTED from index 4: ["d"]
  tick 6: n2 is LEADER of term 1
END

# An old snapshot takes nothing back.
cat >script.txt <<'END'
n0 0 {"type":"commit","index":1,"entries":["a","b","c","d","e"]}
n1 1 {"type":"commit","index":1,"entries":["a","b","c"]}
n1 2 {"type":"snapshot","index":1}
n1 3 {"type":"commit","index":4,"entries":["d"]}
n2 3 {"type":"snapshot","index":4}
n2 4 {"type":"snapshot","index":2}
n2 4 {"type":"snapshot","index":4}
n2 5 {"type":"commit","index":5,"entries":["e"]}
END
check 0 play calm.plan sh say.sh
diff out - <<'END'
plan: ok (0 elections won, 5 entries committed, 0 partitions, 0 kills, 0 of 0 messages dropped, 0 of 0 steps unused)
END

# Entries beyond the highest snapshot are compared, and their divergence is shrunk.
cat >script.txt <<'END'
n0 0 {"type":"snapshot","index":72057594037927936}
n0 0 {"type":"commit","index":72057594037927937,"entries":["a","b"]}
n1 2 {"type":"snapshot","index":72057594037927936}
n1 5 {"type":"commit","index":72057594037927937,"entries":["a","x"]}
END
check 1 play calm.plan sh say.sh
diff out - <<'END'
plan: FAILED at tick 5: committed logs first differ at index 72057594037927938: n0 had "b", and n1 has "x"

Fault schedule:

Shortest stretch that shows it (3 events):
  tick 0: n0 COMMITTED from index 72057594037927937: ["a","b"]
  tick 2: n1 installed a SNAPSHOT up to index 72057594037927936
  tick 5: n1 COMMITTED from index 72057594037927937: ["a","x"]
END
check 0 shrink kill.plan sh say.sh
printf 'seeds 1 2 3\nticks 6\n' | diff out -

# A higher one breaks the protocol.
echo 'n0 0 {"type":"snapshot","index":72057594037927937}' >script.txt
check 3 play calm.plan sh say.sh
grep -q "n0 wrote a line that isn't in the protocol" out

# Nearly as many snapshots as a tick can hold, from the highest down, with an entry after each.
python3 - >script.txt <<'END'
for node in "n0", "n1":
    for index in range(150_000 << 38, 0, -1 << 38):
        print(node, '0 {"type":"snapshot","index":%d}' % index)
        print(node, '0 {"type":"commit","index":%d,"entries":[0]}' % (index + 1))
END
check 0 play calm.plan sh say.sh
grep -q '^plan: ok (0 elections won, 150,000 entries committed,' out
