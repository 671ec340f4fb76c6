#!/bin/sh
# Tries the built program, $PROGRAM, on this script's own shell. It runs in an empty folder.
set -eu

trap : HUP
"$PROGRAM" --for 0s -s HUP attach $$ > out
grep -q 'No dangerous window was seen for SIGHUP' out

"$PROGRAM" --help | grep -q usage

# Runs the tool, saves what it prints in the file out, and checks its exit code.
expect_exit() {
  expected=$1
  shift
  code=0
  "$PROGRAM" "$@" > out || code=$?
  [ "$code" = "$expected" ] || { echo "$*: expected $expected, but got $code"; cat out; exit 1; }
}

expect_text() {
  grep -qF -- "$1" out || { echo "expected '$1' in:"; cat out; exit 1; }
}

# The program gets its own options, input and output, and its exit code is reported.
echo hello | expect_exit 1 -s USR2 run sh -c 'cat; sleep 1; exit 7'
expect_text hello
expect_text '(sh) had exited with code 7'

# The signal that it dies of comes into focus.
expect_exit 1 run sh -c 'sleep 1; kill -USR2 $$'
expect_text 'had been killed by SIGUSR2'
expect_text 'SIGUSR2 can kill the process'

# A death only counts if the signal's windows are reported, and an exit code is no death.
expect_exit 0 -s WINCH -o report.txt run sh -c 'sleep 0.5; kill -TERM $$'
[ ! -s out ]
expect_exit 1 -s TERM -o report.txt run sh -c 'sleep 0.5; kill -TERM $$'
[ ! -s out ]
expect_exit 0 -s WINCH -o report.txt run sh -c 'sleep 0.5; exit 156'
[ ! -s out ]
echo reload | expect_exit 0 -s WINCH -o report.txt run sh -c 'sleep 0.5; read word; echo got $word'
[ "$(cat out)" = 'got reload' ]

# It inherits what's ignored, as under nohup.
(trap '' HUP; expect_exit 0 -s HUP run sleep 1)
expect_text 'is discarded'

# It outlives the watch.
expect_exit 1 --for 200ms -s TERM run sh -c 'sleep 2; touch survived'
expect_text 'left running'
for _ in $(seq 200); do [ -e survived ] || sleep 0.1; done
[ -e survived ]

# It also outlives a tool that's told to stop, or is killed.
for signal in TERM KILL; do
  "$PROGRAM" run sh -c "sleep 1; kill -$signal \$PPID; sleep 1; touch after-$signal" > out || true
  for _ in $(seq 200); do [ -e "after-$signal" ] || sleep 0.1; done
  [ -e "after-$signal" ]
  [ "$signal" = KILL ] || expect_text 'until this tool was told to stop'
done
