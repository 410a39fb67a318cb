#!/bin/sh
# Tests the output and exit codes of the built program, $PROGRAM. It runs in an empty folder.
set -eu

# Runs a command, saves what it prints in the files out and err, and checks its exit code.
expect_exit() {
  expected_code=$1
  shift
  code=0
  "$@" > out 2> err || code=$?
  if [ "$code" != "$expected_code" ]; then
    echo "$*: expected exit code $expected_code, but got $code: $(cat err)"
    exit 1
  fi
}

expect_text() {
  grep -qF -- "$2" "$1" || { echo "expected '$2' in $1, but got: $(cat "$1")"; exit 1; }
}

expect_exit 0 "$PROGRAM" add-wall cave a=0,0 b=100,0
expect_exit 0 "$PROGRAM" add-hold jug -10,-10 10,-10 10,10 -10,10
expect_exit 0 "$PROGRAM" add-hold rail -10,-10 150,-10 150,10 -10,10
expect_exit 0 "$PROGRAM" place jug cave b --route red
expect_exit 1 "$PROGRAM" place rail cave a --route blue
expect_text err 'jug is in the way'

mkdir annex
expect_exit 0 "$PROGRAM" --ledger annex/ledger.json add-wall roof a=0,0
expect_exit 3 "$PROGRAM" --ledger missing holds
expect_text err 'no such file or folder'

# A change is saved before its message is printed, so it's kept even if the message is lost.
expect_exit 101 sh -c '"$PROGRAM" share jug green >&-'
expect_exit 0 "$PROGRAM" routes
expect_text out 'green: jug'

expect_exit 0 "$PROGRAM" --help
expect_text out usage

# Real processes take turns too: of twenty that want one bolt, one gets it, and no change is lost.
mkdir rush
cd rush
for n in $(seq 20); do "$PROGRAM" add-hold "h$n" -5,-5 5,-5 0,5 > /dev/null & done
"$PROGRAM" add-wall cave a=0,0 > /dev/null
wait
for n in $(seq 20); do "$PROGRAM" place "h$n" cave a --route red > "placed$n" 2> /dev/null & done
wait
expect_exit 0 "$PROGRAM" holds
[ "$(wc -l < out)" = 20 ] && [ "$(grep -c 'in storage' out)" = 19 ] || { cat out; exit 1; }
[ "$(cat placed*)" = "$(grep 'bolt a' out)" ] || { cat placed*; exit 1; }
