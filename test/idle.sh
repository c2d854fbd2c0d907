#!/bin/sh
# A script that's idle in a sequence loses the meter, and is told so.
set -eu
. "$(dirname "$0")/common.sh"

start_broker --helper "$PROGRAM" --max-idle 2s -- simulate --switch-time 0s --late-every 2 --late-by 2500ms
connect ecg 3
connect defib 5
ask 3 BEGIN OK
echo READ >&5

# Waiting for a slow reading isn't idling.
ask 3 READ "READING 4.998 dcv auto #1"
ask 3 READ "READING 4.998 dcv auto #2"
ask 3 "SYNC 1" "SYNC 1"
[ "$(grep -c '"in_sequence":true' readings)" = 2 ] || fail "the log doesn't show the sequence"
if grep -q "called off" broker.err; then fail "too soon"; fi

hear 5 "READING 4.998 dcv auto #3"
ask 3 READ "ERROR the sequence was called off"
ask 3 END "ERROR the sequence was called off"
ask 3 BEGIN OK
ask 3 END OK
stop_broker
