#!/bin/sh
# An urgent script goes first, but only as often as --max-overtakes allows.
set -eu
. "$(dirname "$0")/common.sh"

shows() { "$PROGRAM" status --pipes bench | grep -q "$1"; }

start_broker --helper "$PROGRAM" --max-overtakes 2 -- simulate --switch-time 0s
connect holder 3
connect routine 5
connect pump 7
ask 3 BEGIN OK
ask 3 READ "READING 4.998 dcv auto #1"
echo READ >&5
eventually shows "^2 waiting "

ask 7 "MODE ohms" OK
ask 7 "URGENT on" OK
printf 'READ\nREAD\nREAD\n' >&7
eventually shows "^3 urgent "

ask 3 END OK
hear 7 "READING 0.142 ohms auto #2"
hear 7 "READING 0.142 ohms auto #3"
hear 5 "READING 4.998 dcv auto #4"
hear 7 "READING 0.142 ohms auto #5"
stop_broker
