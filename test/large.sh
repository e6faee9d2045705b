#!/bin/sh
# Runs layouts that are about as long as one argument can be: wide, long, and nested to the limit.
set -eu

cat > tables <<'END'
units length ft diameter in flow gpm pressure psi
friction length 100 flow 100
height 0.5
round 0.1
hose 2 coefficient 8 section 50
splitter y outlets 100000 loss 1
appliance s inlets 100000 loss 1
share 0.000000001
nozzle n flow 100 pressure 50
END

repeat() { awk -v count="$1" -v text="$2" 'BEGIN { while (count-- > 0) printf "%s", text }'; }

expect_pump() {
  "$PROGRAM" --tables tables "$1" > out
  grep -qxF "  Pump pressure: $2" out || { echo "expected $2, but got:"; grep 'Pump p' out; exit 1; }
}

expect_pump "$(repeat 17999 '50x2 n,')50x2 n" '54.0 psi at 1800000 gpm'
expect_pump "$(repeat 15000 '50x2 +1 ')n" '67550.0 psi at 100 gpm'
expect_pump "$(repeat 100 'y(')$(repeat 17999 '50x2 n,')50x2 n$(repeat 100 ')')" \
  '154.0 psi at 1800000 gpm'

# Each line with legs shares 100 billion portions.
expect_pump "[$(repeat 24999 '50x2,')50x2]s n" '51.0 psi at 100 gpm'
grep -qF "legs to s  $(repeat 100 '0.004 + ')" out
expect_pump "$(repeat 6999 '[50x2,200x2]s n,')[50x2,200x2]s n" '52.8 psi at 700000 gpm'
test "$(grep -cF '66.666666667 + 33.333333333 = 100 gpm' out)" = 7000
expect_pump "$(repeat 60000 's ')n" '60050.0 psi at 100 gpm'

expect_refusal() {
  code=0
  "$PROGRAM" --tables tables "$1" > out 2> err || code=$?
  test "$code" = 1
  test ! -s out
  grep -qF "$2" err || { echo "expected $2, but got:"; head -n 1 err; exit 1; }
}

expect_refusal "$(repeat 60000 'y(')" 'nested more than 100 deep'
expect_refusal "$(repeat 120000 '[')" 'a leg has only hoses'
expect_refusal "$(repeat 15000 '50x2 +1 ')-101 n" \
  'L1 works out below zero pressure after height change 15000 (up 1 ft): -0.5 psi'
expect_refusal "$(repeat 60000 's ')-101 n" \
  'L1 works out below zero pressure after appliance 60000 (s): -0.5 psi'
expect_refusal "$(repeat 100 'y(')$(repeat 17999 '50x2 n,')-101 n$(repeat 100 ')')" \
  "L$(repeat 100 '1.')18000 works out below zero pressure at its start: -0.5 psi"

# Counts may stand for just 1,000 parts, and higher ones are refused without making their copies.
expect_pump '1000 of n' '50.0 psi at 100000 gpm'
expect_pump '[998 of 50x2] s n' '51.0 psi at 100 gpm'
expect_pump "$(repeat 100 '1 of y(')900 of n$(repeat 100 ')')" '150.0 psi at 90000 gpm'
expect_refusal "$(repeat 100 '1000 of y(')1000 of n$(repeat 100 ')')" 'too many'
expect_refusal "$(repeat 100 '999 of n, y(')n$(repeat 100 ')')" 'too many'
expect_refusal "1000 of $(repeat 60000 's ')n" 'too many'
expect_refusal "$(repeat 120000 '9') of n" 'too many'
expect_refusal "$(repeat 17999 '50x2 n,')1 of n" 'too many'

# LAYOUT gives the same page when it's typed back in, on either side of that limit.
for lines in 1000 1001 30000; do
  "$PROGRAM" --tables tables "$(repeat $((lines - 1)) 'n,')n" > out
  "$PROGRAM" --tables tables "$(sed -n 2p out)" | cmp - out
done
