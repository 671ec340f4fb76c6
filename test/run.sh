#!/bin/sh
# Tries the built program, $PROGRAM, on this script's own shell. It runs in an empty folder.
set -eu

trap : HUP
"$PROGRAM" --for 0s -s HUP attach $$ > out
grep -q 'No dangerous window was seen for SIGHUP' out

"$PROGRAM" --help | grep -q usage
