#!/bin/sh
# Runs the built checker's plans on real processes.
set -e
. "$(dirname "$0")/helpers.sh"

cat >voter.sh <<'END'
# Asks n2 for its one vote when given an entry. The vote is sent before it's saved.
voted=
while read -r line; do
  case $line in
    *'"init"'*) case $line in *voted*) voted=1;; esac;;
    *'"submit"'*) echo '{"type":"send","to":2,"body":"ask"}';;
    *'"ask"'*) if [ -z "$voted" ]; then
      voted=1; from=${line#*'"from":'}
      echo '{"type":"send","to":'"${from%%,*}"',"body":"vote"}'
      echo '{"type":"save","key":"voted","value":true}'
    fi;;
    *'"vote"'*) echo '{"type":"leader","term":1}';;
    *'"tick"'*) echo '{"type":"done","tick":'"${line##*:}";;
  esac
done
END

cat >chat.sh <<'END'
# Sends its seed to n1 when it starts. It sends each entry to n1, and commits any that begins with c.
while read -r line; do
  case $line in
    *'"init"'*) seed=${line#*'"seed":'}; echo '{"type":"send","to":1,"body":'"${seed%%,*}"'}';;
    *'"submit"'*) entry=${line##*:}; entry=${entry%?}
      case $entry in '"c'*) echo '{"type":"commit","index":1,"entries":['"$entry"']}';; esac
      echo '{"type":"send","to":1,"body":'"$entry"'}';;
    *'"tick"'*) echo '{"type":"done","tick":'"${line##*:}";;
  esac
done
END

# A kill between a vote and its save gives two leaders.
cat >a.plan <<'END'
seeds 1 2 3
ticks 20
1 submit n0 a
# The vote gets out, and its save doesn't.
2 kill n2 1

4 submit n1 b
5 restart n2 9
END
check 1 play a.plan sh voter.sh
diff out - <<'END'
plan: FAILED at tick 6: n0 and n1 were both leader of term 1

Fault schedule:
  tick 2: n2 killed
  tick 5: n2 restarted

Shortest stretch that shows it (9 events):
  tick 3: n0 is LEADER of term 1
  tick 4: client submitted "b" to n1
  tick 4: #2 n1->n2 sent: "ask"
  tick 5: n2 restarted
  tick 5: #2 n1->n2 delivered: "ask"
  tick 5: #3 n2->n1 sent: "vote"
  tick 5: n2 saved voted: true
  tick 6: #3 n2->n1 delivered: "vote"
  tick 6: n1 is LEADER of term 1
END

# One line later it doesn't, and the steps that do nothing are counted.
cat >a.plan <<'END'
seeds 1 2 3
ticks 20
0 heal
1 submit n0 a
1 drop n0 n2 2
2 kill n2 2
3 kill n2 0
3 submit n2 x
4 submit n1 b
5 restart n2 9
6 restart n2 9
7 partition n1 | n0 n2
8 submit n1 c
END
check 0 play a.plan sh voter.sh
diff out - <<'END'
plan: ok, but nothing was committed (1 election won, 0 entries committed, 1 partition, 1 kill, 1 of 4 messages dropped, 5 of 11 steps unused)
END

# Every kind of step, with two kills in one tick.
cat >a.plan <<'END'
seeds 11 22 4294967295
ticks 30
0 submit n0 c1
0 kill n0 0
1 submit n0 a
1 submit n0 b
1 submit n0 d
1 restart n0 44
1 duplicate n0 n1 1 2
1 reorder n0 n1 2 4
1 delay n0 n1 3 2
2 drop n2 n1 1
2 submit n2 e
6 partition n1 | n2 n0
7 kill n2 0
7 kill n1 5
8 heal
8 submit n0 c2
END
check 1 play a.plan sh chat.sh
diff out - <<'END'
plan: FAILED at tick 8: committed logs first differ at index 1: n0 had "c1", and n0 has "c2"

Fault schedule:
  tick 0: n0 killed
  tick 1: n0 restarted
  tick 6: partition n0 n2 | n1
  tick 7: n1 killed
  tick 7: n2 killed
  tick 8: partition healed

Shortest stretch that shows it (29 events):
  tick 0: n0 COMMITTED from index 1: ["c1"]
  tick 0: #1 n0->n1 sent, and dropped (sender was killed first): "c1"
  tick 0: n0 killed
  tick 0: #2 n1->n1 sent: 22
  tick 0: #3 n2->n1 sent: 4294967295
  tick 1: n0 restarted
  tick 1: #0 n0->n1 delivered: 11
  tick 1: #2 n1->n1 delivered: 22
  tick 1: #3 n2->n1 delivered: 4294967295
  tick 1: client submitted "a" to n0
  tick 1: client submitted "b" to n0
  tick 1: client submitted "d" to n0
  tick 1: #4 n0->n1 sent, and duplicated after 2: 44
  tick 1: #5 n0->n1 sent, and reordered by 4: "a"
  tick 1: #6 n0->n1 sent, and delayed by 2: "b"
  tick 1: #7 n0->n1 sent: "d"
  tick 2: #4 n0->n1 delivered: 44
  tick 2: client submitted "e" to n2
  tick 2: #8 n2->n1 sent, and dropped (lost): "e"
  tick 4: #4 n0->n1 delivered: 44
  tick 4: #6 n0->n1 delivered: "b"
  tick 4: #7 n0->n1 delivered: "d"
  tick 6: partition n0 n2 | n1
  tick 6: #5 n0->n1 dropped (cut off by the partition)
  tick 7: n1 killed
  tick 7: n2 killed
  tick 8: partition healed
  tick 8: client submitted "c2" to n0
  tick 8: n0 COMMITTED from index 1: ["c2"]
END

# A plan is refused by its line.
cat >a.plan <<'END'
seeds 1 2 3
ticks 10

# One message, two faults.
1 drop n0 n2 1
1 delay n0 n2 1 3
END
check 2 play a.plan sh voter.sh
[ ! -s out ]
grep -q 'line 6' err

# A saved plan plays the run's failure again. Its report only lacks what's said of the seed.
check 1 run --seed 844 --nodes 3 --ticks 40 --save saved.plan sh voter.sh
diff out - <<'END'
seed 844: FAILED at tick 15: n0 and n1 were both leader of term 1

Fault schedule:
  messages: 1% dropped, 3% delayed, 1% reordered, 1% duplicated, with lags of up to 3 ticks
  tick 1: n1 killed
  tick 2: n0 killed
  tick 4: n0 restarted
  tick 5: n1 restarted
  tick 9: n2 killed
  tick 11: n0 killed
  tick 14: n0 restarted
  tick 14: n2 restarted
  tick 14: n0 killed
  tick 15: n0 restarted

Shortest stretch that shows it (18 events):
  tick 10: n0 is LEADER of term 1
  tick 11: client submitted "e3" to n0
  tick 11: client submitted "e4" to n1
  tick 11: #3 n0->n2 sent, and dropped (sender was killed first): "ask"
  tick 11: n0 killed
  tick 11: #4 n1->n2 sent: "ask"
  tick 12: #4 n1->n2 dropped (receiver is down)
  tick 13: client submitted "e5" to n1
  tick 13: #5 n1->n2 sent: "ask"
  tick 14: n0 restarted
  tick 14: n2 restarted
  tick 14: #5 n1->n2 delivered: "ask"
  tick 14: n0 killed
  tick 14: #6 n2->n1 sent: "vote"
  tick 14: n2 saved voted: true
  tick 15: n0 restarted
  tick 15: #6 n2->n1 delivered: "vote"
  tick 15: n1 is LEADER of term 1

To replay it, run the same nodes with: --seed 844 --nodes 3 --ticks 16
END
sed -e '1s/^seed 844/plan/' -e '/^  messages: /d' out | head -n -2 >without_seed
check 1 play saved.plan sh voter.sh
diff out without_seed

# So it does with the sample node, event for event.
check 1 run --seed 4 --save long.plan --log everything "$PROGRAM" sample-node --bug count-twice
sed 's/ seed=4 / /' err >seeded.log
check 1 play --log everything long.plan "$PROGRAM" sample-node --bug count-twice
cmp seeded.log err

# If the plan can't be saved, the report is still printed.
for file in missing/a.plan . /dev/full; do
  check 2 run --seed 844 --nodes 3 --save "$file" sh voter.sh
  grep -q '^seed 844: FAILED at tick 15' out
  grep -q "can't save the plan" err
done

# Shrinking keeps the steps that matter.
cat >a.plan <<'END'
# Only four of these steps matter.
seeds 1 2 3
ticks 50
0 heal
1   submit n0 a
2 duplicate n2 n0 1 3
2 kill n2 1
3 kill n0 0
4 submit n1 b
4 delay n1 n2 2 5
5 restart n2 9
9 partition n0 | n1 | n2
30 kill n1 0
END
check 0 shrink a.plan sh voter.sh
diff out - <<'END'
seeds 1 2 3
ticks 7
1 submit n0 a
2 kill n2 1
4 submit n1 b
5 restart n2 9
END

# It prints nothing for a plan that passes.
cat >a.plan <<'END'
seeds 1 2 3
ticks 10
1 submit n0 a
4 submit n1 b
END
check 2 shrink a.plan sh voter.sh
[ ! -s out ]

# The sample node's plan shrinks in time, still diverges, and needs each step that's left.
started=$(date +%s)
check 0 shrink long.plan "$PROGRAM" sample-node --bug count-twice
[ $(($(date +%s) - started)) -lt 120 ]
mv out short.plan
check 1 play short.plan "$PROGRAM" sample-node --bug count-twice
last_tick=$(($(sed -n 's/^ticks //p' short.plan) - 1))
grep -q "^plan: FAILED at tick $last_tick: committed logs first differ" out
for line in $(seq 3 "$(wc -l <short.plan)"); do
  sed "${line}d" short.plan >a.plan
  "$PROGRAM" play a.plan "$PROGRAM" sample-node --bug count-twice >out || [ $? = 1 ]
  [ "$(grep -c 'committed logs first differ' out)" = 0 ]
done

# A long plan, of about 200,000 steps, is played and shrunk.
awk 'BEGIN {
  print "seeds 1 2 3\nticks 2010"
  for (tick = 0; tick < 2000; tick++)
    for (number = 1; number <= 100; number++) print tick, "drop n2 n2", number
  print "2001 submit n0 c1\n2002 submit n1 c2"
}' >a.plan
check 0 shrink a.plan sh chat.sh
printf 'seeds 1 2 3\nticks 2003\n2001 submit n0 c1\n2002 submit n1 c2\n' | diff out -
