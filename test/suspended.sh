#!/bin/sh
# The meter rests while the broker is suspended, though not while it takes a slow reading.
set -eu
. "$(dirname "$0")/common.sh"

# At a READ, the helper holds back its answer until the test lets it go.
hold_back=': < go'
mkfifo go

let_go() { timeout 20 sh -c ': > go' || fail "the helper wasn't sent READ"; }

was_sent() {
  sent=$(sed 's/^SYNC .*/SYNC/' commands | paste -s -d ,)
  [ "$sent" = "$1" ] || fail "the helper was sent $sent"
}

start_broker --helper sh -- "$fake_helper" READ "$hold_back"
connect a 3
connect b 5
ask 3 "MODE ohms" OK
ask 5 "MODE ohms" OK
echo READ >&3
eventually grep -qs READ commands
echo READ >&5
kill -STOP $broker
: > commands
let_go
sleep 3
kill -CONT $broker
hear 3 "READING 1"
let_go
hear 5 "READING 1"
was_sent "MODE ohms,RANGE auto,READ"
stop_broker

: > commands
start_broker --helper sh -- "$fake_helper" READ "$hold_back"
connect a 3
ask 3 "MODE ohms" OK
printf 'READ\nREAD\n' >&3
eventually grep -q READ commands
sleep 2
let_go
hear 3 "READING 1"
let_go
hear 3 "READING 1"
was_sent "SYNC,MODE ohms,RANGE auto,READ,SYNC,READ"
stop_broker
