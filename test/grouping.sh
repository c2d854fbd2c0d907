#!/bin/sh
# A script that asks again at once saves a switch, but only as often as --max-overtakes allows.
set -eu
. "$(dirname "$0")/common.sh"

start_broker --helper "$PROGRAM" --max-overtakes 2 --linger 3s -- simulate --switch-time 0s
connect ecg 3
connect defib 5
ask 5 "MODE ohms" OK
ask 3 READ "READING 4.998 dcv auto #1"

echo READ >&5
sleep 0.2
ask 3 READ "READING 4.998 dcv auto #2"
ask 3 READ "READING 4.998 dcv auto #3"

# The other script's turn can't be put off again. This one then waits until the lingering ends.
ask 3 READ "READING 4.998 dcv auto #5"
hear 5 "READING 0.142 ohms auto #4"
stop_broker
