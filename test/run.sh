#!/bin/sh
# Tests the output and exit codes of the built program, $PROGRAM. It runs in an empty folder.
set -eu

# Runs a command, saves what it prints in the files out and err, and checks its exit code.
expect_exit() {
  expected_code=$1
  shift
  code=0
  "$@" > out 2> err || code=$?
  if [ "$code" != "$expected_code" ]; then
    echo "$*: expected exit code $expected_code, but got $code: $(cat err)"
    exit 1
  fi
}

expect_text() {
  grep -qF -- "$2" "$1" || { echo "expected '$2' in $1, but got: $(cat "$1")"; exit 1; }
}

cat > tables <<'END'
units length ft diameter in flow gpm pressure psi
friction length 100 flow 100
height 0.5
round 0.1
hose 2 coefficient 8 section 50
splitter y outlets 2 loss 0
nozzle n flow 100 pressure 50
END

expect_exit 0 "$PROGRAM" --tables tables '100X2.0 Y(N,+10 N)'
expect_text out '100x2 y(n, up 10 n)'

expect_exit 1 "$PROGRAM" --tables tables '75x2 n'
expect_text err "75 ft isn't a whole number of 50 ft sections"

expect_exit 2 "$PROGRAM" --tables missing n
expect_text err 'no such file or folder'

expect_exit 0 "$PROGRAM" --help
expect_text out usage

# A page or help that couldn't be saved mustn't look like a success.
if [ -w /dev/full ]; then
  expect_exit 3 sh -c '"$PROGRAM" --tables tables n > /dev/full'
  expect_text err 'the output is incomplete'

  expect_exit 3 sh -c '"$PROGRAM" --help > /dev/full'
  expect_text err 'the output is incomplete'
fi
