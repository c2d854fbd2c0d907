#!/bin/sh
# No reading is taken for a script that was killed while it waited.
set -eu
. "$(dirname "$0")/common.sh"

start_broker --helper "$PROGRAM" -- simulate --switch-time 0s
connect a 3
ask 3 BEGIN OK

# Script b has sent far more than the broker has read.
{ echo "SYNC 1"; yes READ | head -n 5000; } > commands
"$PROGRAM" connect --pipes bench b < commands > b.answers 3>&- 4<&- &
b=$!
eventually grep -q SYNC b.answers
connect c 5
echo READ >&5
kill -9 $b
wait $b || true
exec 5>&-
sleep 1

ask 3 END OK
hear 5 "READING 4.998 dcv auto #1"
ask 3 READ "READING 4.998 dcv auto #2"
if grep -q '"script":"b' readings; then fail "a reading was logged for b"; fi

# A script that only closes the pipe for its answers keeps its turn.
ask 3 BEGIN OK
connect d 5
echo READ >&5
exec 6<&-
sleep 1
ask 3 END OK
ask 3 READ "READING 4.998 dcv auto #4"
stop_broker
