#!/bin/sh
# A broker that loses its folder during a command neither uses the answer nor sends another.
set -eu
. "$(dirname "$0")/common.sh"

# The helper does the chore while it holds back its answer to the command.
for command in READ "MODE ohms" "RANGE auto"; do
  for chore in "rm -rf bench; mkdir bench" "rm -rf bench" "mv bench old" \
      "rm -rf bench; ln -s bench bench"; do
    rm -rf bench old commands
    start_broker --helper sh -- "$fake_helper" "$command" "$chore"
    connect a 3
    ask 3 "MODE ohms" OK
    printf 'READ\nREAD\n' >&3
    answers=$(timeout 20 cat <&4) || fail "$chore: the script's pipes didn't end"
    [ -z "$answers" ] || fail "$chore: the script got $answers"
    code=0
    wait $broker || code=$?
    [ $code = 1 ] || fail "$chore: the broker ended with $code"
    [ ! -s readings ] || fail "$chore: a reading was logged"
    [ "$(tail -n 1 commands)" = "$command" ] || fail "$chore: more was sent: $(cat commands)"
  done
done
