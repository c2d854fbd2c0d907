#!/bin/sh
# A helper that's stopped has time to let go of the meter, and leaves nothing behind to use it.
set -eu
. "$(dirname "$0")/common.sh"

# This helper has a child, and ends if it's asked for amps.
setup='sleep 60 > /dev/null & echo $! > child.pid; trap "sleep 0.1; : > let-go; exit" TERM'

umask 022
start_broker --helper sh -- "$fake_helper" "MODE aca" exit "$setup"
[ "$(stat -c %a bench)" = 700 ] || fail "the folder isn't private"
connect ecg 3
ask 3 READ "READING 1"

child=$(cat child.pid)
ask 3 "MODE aca" OK
ask 3 READ "ERROR the meter's helper isn't running"
eventually is_gone "$child"

ask 3 "MODE dcv" OK
ask 3 READ "READING 1"
stop_broker
[ -e let-go ] || fail "the helper had no time to let go"
eventually is_gone "$(cat child.pid)"
