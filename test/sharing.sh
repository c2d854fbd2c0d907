#!/bin/sh
# Scripts share the simulated meter through real named pipes.
set -eu
. "$(dirname "$0")/common.sh"

start_broker --helper "$PROGRAM" -- simulate --switch-time 5ms
connect ecg 3
connect defib 5

# Each script keeps its own settings.
ask 3 "MODE aca" OK
ask 3 "RANGE 0.2" OK
ask 5 "MODE ohms" OK
ask 3 READ "READING 0.087 aca 0.2 #1"
ask 5 READ "READING 0.142 ohms auto #2"
ask 3 READ "READING 0.087 aca 0.2 #3"
grep -q '"script":"defib","connection":2,"mode":"ohms","range":"auto","reading":"0.142 ohms auto #2"' readings

# Each bad line gets one error.
ask 3 "RANGE 7" "ERROR unknown range"
ask 3 "" "ERROR unknown command"
ask 3 "$(printf '%020000d' 1)" "ERROR the line is too long"

# A sequence isn't broken, and a script that goes away in one frees the meter.
ask 3 BEGIN OK
echo READ >&5
sleep 0.2
ask 3 READ "READING 0.087 aca 0.2 #4"
ask 3 READ "READING 0.087 aca 0.2 #5"
echo READ >&3
hang_up 3
hear 5 "READING 0.142 ohms auto #7"

# The next script of that name gets neither its settings nor the reading that it left behind.
connect ecg 3
ask 3 READ "READING 4.998 dcv auto #8"

# Lines that are sent ahead are answered in order, and an unfinished last one is ignored.
printf 'READ\nMODE acv\nREAD\nREAD' >&3
exec 3>&-
[ "$(cat <&4)" = "READING 4.998 dcv auto #9
OK
READING 229.600 acv auto #10" ] || fail "wrong answers to lines that were sent ahead"

stop_broker
hear 5 nothing
[ "$(wc -l < readings)" = 10 ] || fail "not every reading was logged"
[ -z "$(ls bench)" ] || fail "pipes were left behind"
