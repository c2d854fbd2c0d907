#!/bin/sh
# The operator's commands, through real named pipes.
set -eu
. "$(dirname "$0")/common.sh"

# exits CODE COMMAND ARGUMENT...: runs a command on the folder $folder.
folder=bench
exits() {
  wanted=$1 command=$2 code=0
  shift 2
  "$PROGRAM" "$command" --pipes $folder "$@" > $folder.stdout 2> $folder.stderr || code=$?
  [ $code = "$wanted" ] || fail "$command $* ended with $code: $(cat $folder.stderr)"
}

# The simulated tests check the seconds.
shows() {
  exits 0 status
  [ "$(sed -E 's/^([0-9]+ [a-z]+) [0-9]+ /\1 N /' bench.stdout)" = "$1" ]
}

# With no broker, each gives up and leaves no pipes.
mkdir empty vacant
(folder=empty; exits 1 status) &
alone=$!
(folder=vacant; exits 1 free 1) &
alone="$alone $!"

# Nor does it print a part of the list, if the broker stalls in its reply.
mkdir stalled
"$PROGRAM" status --pipes stalled > stalled.stdout 2> stalled.stderr &
stalled=$!
eventually test -p stalled/operator-$stalled.reply
exec 7> stalled/operator-$stalled.reply
echo "1 idle - dcv auto a" >&7
rm stalled/*

# It prints all of a long list that came before it had seen its pipes taken.
mkdir quick
"$PROGRAM" status --pipes quick > quick.stdout &
quick=$!
eventually test -p quick/operator-$quick.reply
seq 500 | sed 's/$/ idle - dcv auto a/' > list
{ cat list; echo OK; } > quick/operator-$quick.reply
rm quick/*
wait $quick
cmp list quick.stdout

exits 1 status
exits 2 status 1
exits 2 free
exits 2 free x

start_broker --helper "$PROGRAM" -- simulate --switch-time 0s
exits 0 status
[ ! -s bench.stdout ] || fail "it listed somebody"

# Any 64-bit integer is taken as a number, and one that no script has frees nobody.
connect a 3
ask 3 BEGIN OK
for number in 0 -1 9223372036854775807; do
  exits 1 free $number
  grep -qx "benchmeter: there's no script $number" bench.stderr
done
exits 2 free 9223372036854775808
ask 3 END OK

connect b 5
ask 3 "MODE ohms" OK
ask 3 BEGIN OK
echo READ >&5
eventually shows "1 sequence N ohms auto a
2 waiting N dcv auto b"

# Those that run at once don't list each other.
lookers=
for number in $(seq 20); do
  "$PROGRAM" status --pipes bench > seen$number &
  lookers="$lookers $!"
done
for looker in $lookers; do wait $looker; done
[ "$(cat seen* | wc -l)" = 40 ] || fail "not just the two scripts were listed"

exits 1 free 2
grep -q "^benchmeter: script 2 has no sequence under way$" bench.stderr
exits 1 free 99
exits 0 free 1
[ ! -s bench.stdout ] || fail "free printed something"
grep -q '"a" was freed' broker.err
hear 5 "READING 4.998 dcv auto #1"
shows "1 called-off - ohms auto a
2 idle - dcv auto b" || fail "$(cat bench.stdout)"
ask 3 END "ERROR the sequence was called off"

# A script that won't wait gets none of its sequence's readings.
ask 3 BEGIN OK
[ "$(printf 'WAIT 0s\nBEGIN\nREAD\nREAD\nEND\n' | "$PROGRAM" connect --pipes bench c)" = "OK
ERROR the meter is busy
ERROR the sequence was called off
ERROR the sequence was called off
ERROR the sequence was called off" ] || fail "it got other answers"

stop_broker
for job in $alone; do wait $job; done
grep -q "no broker" empty.stderr
if wait $stalled; then fail "it took a part for the whole"; fi
grep -q "the broker didn't answer" stalled.stderr
[ ! -s stalled.stdout ] || fail "it printed a part"
[ -z "$(ls -A empty)$(ls -A vacant)$(ls -A bench)" ] || fail "pipes were left behind"
