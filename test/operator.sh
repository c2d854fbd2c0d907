#!/bin/sh
# The operator's commands, through real named pipes.
set -eu
. "$(dirname "$0")/common.sh"

# exits CODE COMMAND ARGUMENT...: runs a command on the folder $folder.
folder=bench
exits() {
  wanted=$1 command=$2 code=0
  shift 2
  "$PROGRAM" "$command" --pipes $folder "$@" > $folder.stdout 2> $folder.stderr || code=$?
  [ $code = "$wanted" ] || fail "$command $* ended with $code: $(cat $folder.stderr)"
}

# The simulated tests check the seconds.
shows() {
  exits 0 status
  [ "$(sed -E 's/^([0-9]+ [a-z]+) [0-9]+ /\1 N /' bench.stdout)" = "$1" ]
}

# With no broker, it gives up and leaves no pipes.
mkdir empty
(folder=empty; exits 1 status) &
alone=$!
exits 1 status
exits 2 status 1

start_broker --helper "$PROGRAM" -- simulate --switch-time 0s
exits 0 status
[ ! -s bench.stdout ] || fail "it listed somebody"

connect a 3
connect b 5
ask 3 "MODE ohms" OK
ask 3 BEGIN OK
echo READ >&5
eventually shows "1 sequence N ohms auto a
2 waiting N dcv auto b"

# Those that run at once don't list each other.
lookers=
for number in $(seq 20); do
  "$PROGRAM" status --pipes bench > seen$number &
  lookers="$lookers $!"
done
for looker in $lookers; do wait $looker; done
[ "$(cat seen* | wc -l)" = 40 ] || fail "not just the two scripts were listed"

stop_broker
wait $alone
grep -q "no broker" empty.stderr
[ -z "$(ls -A empty)$(ls -A bench)" ] || fail "pipes were left behind"
