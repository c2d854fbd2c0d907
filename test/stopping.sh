#!/bin/sh
# A helper that's stopped has time to let go of the meter, and leaves nothing behind to use it.
set -eu
. "$(dirname "$0")/common.sh"

is_gone() { ! kill -0 "$1" 2> /dev/null; }

# This helper has a child, and ends if it's asked for amps.
cat > helper <<'END'
#!/bin/sh
sleep 60 > /dev/null &
echo $! > child.pid
trap 'sleep 0.1; : > let-go; exit' TERM
while read -r line; do
  case $line in
    SYNC*) echo "$line" ;;
    READ) echo "READING 1" ;;
    "MODE aca") exit ;;
    *) echo OK ;;
  esac
done
END
chmod +x helper

umask 022
start_broker --helper ./helper
[ "$(stat -c %a bench)" = 700 ] || fail "the folder isn't private"
connect ecg 3
ask 3 READ "READING 1"

child=$(cat child.pid)
ask 3 "MODE aca" OK
ask 3 READ "ERROR the meter's helper isn't running"
eventually is_gone "$child"

ask 3 "MODE dcv" OK
ask 3 READ "READING 1"
stop_broker
[ -e let-go ] || fail "the helper had no time to let go"
eventually is_gone "$(cat child.pid)"
