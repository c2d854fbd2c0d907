#!/bin/sh
# A script can't tell `connect` from a helper of its own.
set -eu
. "$(dirname "$0")/common.sh"

# With no broker, it gives up and leaves no pipes.
mkdir empty
"$PROGRAM" connect --pipes empty ecg < /dev/null 2> alone.err &
alone=$!

start_broker --helper "$PROGRAM" -- simulate --switch-time 0s --read-time 0s

# A name can't lead to another folder.
for name in a/b ../out; do
  code=0
  echo READ | "$PROGRAM" connect --pipes bench $name > refused 2> refused.err || code=$?
  [ $code = 1 ] && [ ! -s refused ] && [ -s refused.err ] || fail "$name wasn't refused"
  [ ! -s readings ] || fail "a reading was logged for $name"
  for path in * bench/*; do
    [ ! -p "$path" ] || fail "$path was left behind"
  done
done

printf 'READ\nRANGE 2\nREAD\nMODE ohms\nREAD\nRANGE 9\nSYNC 4\nwhat\n' > commands
"$PROGRAM" simulate --switch-time 0s < commands > direct
"$PROGRAM" connect --pipes bench ecg < commands > shared
diff direct shared
grep -q '"script":"ecg-[0-9]*"' readings
"$PROGRAM" connect --pipes bench silent < /dev/null

# A file's last line may have no ending.
printf 'BEGIN\nEND' > commands
[ "$("$PROGRAM" connect --pipes bench ecg < commands)" = "OK
OK" ] || fail "the last line got no answer"

# Wherever its input ends, it answers just as the helper does.
printf 'MODE ohms\r\n\nSYNC 12\nRANGE 20\n' > whole
for size in $(seq 0 "$(wc -c < whole)"); do
  head -c "$size" whole > commands
  "$PROGRAM" simulate --switch-time 0s < commands > direct
  "$PROGRAM" connect --pipes bench ecg < commands > shared
  diff direct shared || fail "it differs from the helper after $size bytes"
done

# Far more than a pipe holds, in both directions.
seq 100000 | sed 's/^/SYNC /' > commands
"$PROGRAM" connect --pipes bench flood < commands | cmp - commands

# It answers each line as it comes, and fails if the broker goes.
mkfifo to from
"$PROGRAM" connect --pipes bench ecg < to > from 2> left.err &
left=$!
exec 3> to 4< from
ask 3 READ "READING 4.998 dcv auto #4"
stop_broker
if wait $left; then fail "it didn't notice that the broker had gone"; fi
grep -q "the connection ended" left.err

if wait $alone; then fail "it connected to nobody"; fi
grep -q "no broker" alone.err
[ -z "$(ls empty)" ] || fail "pipes were left behind"
