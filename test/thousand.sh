#!/bin/sh
# Runs each command of the built program, $PROGRAM, on worlds of a thousand events.
set -eu

# These adds take up to about 30 ms. The limit leaves room for a slow and busy machine.
limit_ms=500

complain() { echo "$1"; exit 1; }

# Adds a statement to the world $1, and checks the exit code, and the best time of three tries.
timed_add() {
  for try in 1 2 3; do
    cp "$1" world.tales
    start=$(date +%s%N)
    code=0
    "$PROGRAM" add Test "$3" > out || code=$?
    ms=$(( ($(date +%s%N) - start) / 1000000 ))
    [ "$code" = "$2" ] || complain "'$3' exited with $code"
    [ "$ms" -gt "$limit_ms" ] || return 0
  done

  complain "'$3' took $ms ms on try $try"
}

# Two chains of 500 events. Joining them narrows 250,000 pairs at once.
awk 'BEGIN { for (i = 0; i < 999; i++) if (i != 499) print "e" i " before e" i + 1 }' > chains.tale
"$PROGRAM" -w chains import chains.tale > out
timed_add chains 0 'e499 before e500'
"$PROGRAM" ask e0 e999 | grep -q '1 of 13' || complain "the chains weren't joined"

# Closing the loop takes every statement to refute, and changes nothing.
cp world.tales joined
timed_add joined 1 'e999 meets e0'
[ "$(grep -c '^  #' out)" = 999 ] || complain "the loop should cite 999 statements"
cmp joined world.tales

"$PROGRAM" retract 999 > out
"$PROGRAM" ask e0 e999 | grep -q '13 of 13' || complain "the join wasn't retracted"

# 99 statements about 992 events. The clauses about the war play no part in the contradiction.
awk 'BEGIN {
  print "[Kings]"
  for (i = 0; i < 99; i++) {
    printf "reign%d before reign%d", i, i + 1
    for (j = 0; j < 9; j++) printf " and contains e%d.%d", i, j
    print (i > 2 ? "" : " and before or " (i == 1 ? "after" : "during") " war")
  }
}' > kings.tale
"$PROGRAM" -w kings import kings.tale > out
timed_add kings 1 'reign99 before reign0'
[ "$(grep -c '^  #' out)" = 99 ] || complain "the kings' loop should cite 99 statements"

# 5,000 statements that are true of one history, so none may be rejected.
awk 'BEGIN {
  srand(1)
  for (i = 0; i < 1000; i++) { from[i] = int(rand() * 3000); to[i] = from[i] + 1 + int(rand() * 600) }
  print "[History]"
  for (n = 0; n < 5000; n++) {
    a = int(rand() * 1000); b = int(rand() * 1000)
    began = from[a] < from[b] ? "before" : from[a] < to[b] ? "during" : "after or when"
    ended = to[a] < to[b] ? "before" : "after or when"
    print "e" a " began " began " e" b (began == "after or when" ? " ended" : "") \
      " and ended " ended " e" b " ended"
  }
}' > history.tale
"$PROGRAM" -w history import history.tale > out
timed_add history 0 'siege began during e1'

# Whatever is cited in that world has to conflict when it's checked alone.
rejected=0
for i in $(seq 1 20); do
  code=0
  "$PROGRAM" add --dry-run Rumor "e$i equals e$((i + 100))" > out || code=$?
  [ "$code" != 0 ] || continue
  rejected=$((rejected + 1))
  sed -n 's/^  [^[]*\[[A-Za-z]*\] //p' out > cited.tale
  code=0
  "$PROGRAM" check cited.tale > out || code=$?
  [ "$code" = 1 ] || complain "these don't conflict: $(cat cited.tale)"
done

[ "$rejected" -gt 0 ] || complain "no rumor was rejected"

# With the second version's magic bytes, a world is narrowed afresh until it changes, and is quick
# from then on.
cp history earlier
printf 'tales 2\n' | dd of=earlier conv=notrunc 2> /dev/null
cp earlier untouched
"$PROGRAM" -w history ask --why e1 e2 > out
"$PROGRAM" -w earlier ask --why e1 e2 | cmp - out
cmp earlier untouched
"$PROGRAM" -w earlier add Test 'siege began during e1' > out
[ "$(head -n 1 earlier)" = 'Tales 3' ] || complain "the earlier world wasn't converted"
mv world.tales with_siege
timed_add earlier 0 'feast began during or after siege'
mv with_siege world.tales

# A listing makes the same world again. The file's bytes also depend on where each run began, so
# they're compared for a world that one run made, and the reasons for one that two runs did.
"$PROGRAM" -w history list > listed.tale
"$PROGRAM" -w copy import listed.tale > out
cmp copy history

rm copy
"$PROGRAM" list > listed.tale
"$PROGRAM" -w copy import listed.tale > out
"$PROGRAM" -w copy list | cmp - listed.tale
for i in $(seq 1 20); do
  "$PROGRAM" ask --why siege "e$i" > out
  "$PROGRAM" -w copy ask --why siege "e$i" | cmp - out
done
