#!/bin/sh
# Marks procedures and attempts that are far larger than a real inspection.
set -eu

# Marks the file `actions` against the file `procedure`, and checks the score.
expect_score() {
  "$PROGRAM" mark procedure actions > out || [ $? = 1 ]
  grep -qF "Score: $1 " out || { echo "expected a score of $1, but got: $(tail -n 2 out)"; exit 1; }
}

# Writes a procedure with the steps s1 to s$1, and the work $2.
write_procedure() {
  { echo 'procedure "Large"'; seq -f 'step s%g' "$1"; echo "do { $2 }"; } > procedure
}

# A long sequence, with every tenth step forgotten.
write_procedure 500 "$(seq -f 's%g' 500)"
seq -f 's%g' 500 | grep -v '5$' > actions
expect_score '450 of 500'

# A wide choice of orders, done backwards.
write_procedure 500 "any order { $(seq -f 's%g' 500) }"
seq -f 's%g' 500 -1 1 > actions
expect_score '500 of 500'

# Twenty interleaved checks of three steps, each without its middle step.
write_procedure 60 "interleave { $(seq -f 's%g' 60 | xargs -n 3 printf 'in order { %s %s %s }\n') }"
{ seq -f 's%g' 1 3 60; seq -f 's%g' 3 3 60; } > actions
expect_score '40 of 60'

# Twelve wheels with the same five steps, each begun before the last is finished. This takes well
# under a second, unless every way to deal the steps among the wheels is kept.
write_procedure 5 "interleave { $(yes 'in order { s1 s2 s3 s4 s5 }' | head -n 12) }"
awk 'BEGIN { for (i = 0; i < 17; i++) for (s = 1; s <= 5; s++) if (i >= s && i < s + 12) print "s" s }' > actions
timeout 20 "$PROGRAM" mark procedure actions > out || { echo "twelve wheels didn't pass in time"; exit 1; }

# The most steps that a procedure may require, with none of them done.
write_procedure 1 'repeat 100 { repeat 100 { s1 } }'
: > actions
expect_score '0 of 1'

# A very long attempt, with a mistake at its end.
write_procedure 3 'repeat 1 or more { s1 s2 s3 }'
awk 'BEGIN { for (i = 0; i < 100000; i++) print "s1\ns2\ns3"; print "s1\ns2" }' > actions
expect_score '2 of 3'

# The same step too early in every round, with its turn at the very end.
write_procedure 4 'repeat 1 or more { s1 s2 } s3 s4'
awk 'BEGIN { for (i = 0; i < 1000; i++) print "s1\ns4\ns2"; print "s3\ns4" }' > actions
expect_score '3 of 4'

# Many events that interrupt nothing: answered, ignored, all in a row, and begun anew.
echo 'procedure "Large" step s1 step s2 step s3 step r1 step r2 critical event e
  do { repeat 1 or more { s1 during { s2 s3 } on e { r1 r2 } } }' > procedure
for round in 's1 e r1 r2 s2 s3' 's1 e s2 s3' 'e' 'e r1'; do
  { yes "$round" | head -n 10000; echo 'e r1 r2 s1 s2 s3'; } | tr ' ' '\n' > actions
  expect_score '5 of 5'
done

# The same inside the block, where its last step might have been forgotten each time.
for round in 'e r1 r2' 'e' 'e r1'; do
  { echo 's1 s2'; yes "$round" | head -n 10000; echo 'e r1 r2 s3'; } | tr ' ' '\n' > actions
  expect_score '5 of 5'
done

# Strays that go by their place: an optional job done over and over, a late optional step in every
# round, and work repeated in every interruption.
echo 'procedure "Large" pass 0%
  step s1 step s2 step s3 step open step shut critical step r critical event e
  do { during { repeat 1 or more { s1 optional { open shut } s2 s3 } } on e { r } }' > procedure
expect_rounds() {
  yes "$1" | head -n 5000 | tr ' ' '\n' > actions
  expect_score "$2"
  grep -q "^$3" out || { echo "expected $3 for $1, but got: $(tail -n 1 out)"; exit 1; }
}
expect_rounds 's1 open shut open shut s2 s3' '3 of 5' PASS
expect_rounds 's1 s2 open s3' '3 of 5' 'FAIL: critical.*: shut$'
expect_rounds 's1 e s1 r s2 s3' '3 of 4' 'FAIL: critical.*: r$'

# A long job that's done twice.
write_procedure 300 "$(seq -f 's%g' 300)"
{ seq -f 's%g' 200; seq -f 's%g' 300; } > actions
expect_score '100 of 300'
[ "$(grep -c '^extra' out)" = 200 ] || { echo "the second time round wasn't all extra"; exit 1; }

# A redo of 500 rounds out of 1,000.
echo 'procedure "Large" step s1 step s2 event e
  do { during { repeat 1000 { s1 } s2 } on e then redo { repeat 1000 { s1 } } }' > procedure
{ yes s1 | head -n 500; echo e; yes s1 | head -n 1000; echo s2; } > actions
expect_score '2 of 2'

# Twelve interleaved wheels of five steps, each a step from its end when a siren comes. Two are left
# like that, and three more steps are missed. This takes well under a second.
echo "procedure \"Large\" pass 0% list wheel { $(seq -f 'w%g' 12) } step r critical event e
  step s1 for wheel critical $(seq -f 'step s%g for wheel' 2 5)
  do { during { for each wheel interleaved { s1 s2 s3 s4 s5 } } on e { r }
       then redo { for each unfinished wheel interleaved { s1 s2 s3 s4 } } }" > procedure
for step in 1 2 3 4; do seq -f "s$step.w%g" 12; done > before
for step in 1 2 3 4 5; do seq -f "s$step.w%g" 3 12; done > after
{ grep -vx 's2.w3' before; echo e; echo r; grep -vx -e 's3.w7' -e 's5.w9' after; } > actions
expect_score '56 of 61'
grep -qx PASS out || { echo "a wheel that was left had to be redone: $(cat out)"; exit 1; }
timeout 10 "$PROGRAM" follow procedure actions | tail -n "$(wc -l < out)" | cmp - out

# The most copies that a procedure may have, with an event in the middle of one.
echo "procedure \"Large\" list wheel { $(seq -f 'w%g' 3333) } step s1 for wheel step s2 for wheel
  event e do { during { for each wheel in order { s1 s2 } } on e
               then redo { for each unfinished wheel { s1 } } }" > procedure
printf 's1.w1\ns2.w1\ns1.w2\ne\ns1.w2\ns2.w2\n' > actions
expect_score '4 of 6666'

# Marks with --ignore-double-taps, and checks the score, the number of taps, and follow's report.
expect_taps() {
  "$PROGRAM" mark procedure actions --ignore-double-taps > out
  grep -qF "Score: $1 " out || { echo "expected a score of $1, but got: $(tail -n 2 out)"; exit 1; }
  taps=$(grep '^Double taps' out | tr ',' '\n' | wc -l)
  [ "$taps" -eq "$2" ] || { echo "expected $2 double taps, but got $taps"; exit 1; }
  "$PROGRAM" follow procedure actions --ignore-double-taps | tail -n "$(wc -l < out)" | cmp - out
}

# A long sequence with every tenth step forgotten, and the others entered twice.
write_procedure 200 "$(seq -f 's%g' 200)"
seq -f 's%g' 200 | grep -v '5$' | sed p > actions
expect_taps '180 of 200' 180

# A double tap in each of many rounds, and a long run with five too many.
write_procedure 3 'repeat 1 or more { s1 s2 s3 }'
yes 's1 s1 s2 s3' | head -n 10000 | tr ' ' '\n' > actions
expect_taps '3 of 3' 10000
write_procedure 2 'repeat 300 { s1 } s2'
{ yes s1 | head -n 305; echo s2; } > actions
expect_taps '2 of 2' 5

# Twelve repeats under way at once, which could be cleaned up in millions of ways.
write_procedure 12 "interleave { $(seq -f 'repeat 5 { s%g }' 12) }"
seq -f 's%g' 12 | sed 'p;p;p;p;p' > actions
expect_taps '12 of 12' 12

# A critical step forgotten in every other round, which leaves as many repeats, and a real tap.
echo 'procedure "Large" step s1 step s2 critical do { repeat 1 or more { s1 s2 } }' > procedure
yes 's1 s1 s2' | head -n 5000 | tr ' ' '\n' > actions
echo s2 >> actions
"$PROGRAM" mark procedure actions --ignore-double-taps > out || [ $? = 1 ]
[ "$(grep -c '^missed *s2' out)" = 5000 ] || { echo "forgotten steps were taken for taps"; exit 1; }
