#!/bin/sh
# The broker with a helper that's late, hangs, dies or goes missing, and with its own troubles.
set -eu
. "$(dirname "$0")/common.sh"

# The third reading comes while the next script is waiting, and is dropped.
start_broker --helper "$PROGRAM" --timeout 2s -- simulate --switch-time 0s --late-every 3 --late-by 3s
connect ecg 3
connect defib 5
ask 3 READ "READING 4.998 dcv auto #1"
ask 3 READ "READING 4.998 dcv auto #2"
ask 3 READ "ERROR the meter didn't answer in time"
ask 5 READ "READING 4.998 dcv auto #4"
grep -q 'dropped a reading.*#3' broker.err
[ "$(wc -l < readings)" = 3 ] || fail "the log is wrong"

expect_second_broker_refused() {
  code=0
  timeout 20 "$PROGRAM" serve --pipes bench --log readings --helper cat 2> second.err || code=$?
  [ $code = 1 ] || fail "a second broker ran"
  grep -q "another broker is using" second.err
}

# A second broker is refused, even after someone has tidied the folder.
expect_second_broker_refused
rm -f bench/*
expect_second_broker_refused
stop_broker

# This helper's reading is its process id. The file `trouble` says what it does first at a READ.
# It's a program of its own, so that it can go missing.
{ echo "#!/bin/sh"; cat "$fake_helper"; } > helper
chmod +x helper
at_read='echo $$ > helper.pid; answer="READING $$"; . ./trouble'

# Expects that with no more trouble, a reading comes from a new helper, and the old one is gone.
expect_new_helper() {
  old=$(cat helper.pid)
  : > trouble
  echo READ >&3
  read -r answer <&4
  [ "$answer" = "READING $(cat helper.pid)" ] || fail "no recovery: $answer"
  is_gone "$old" || fail "the old helper is still running"
}

start_broker --helper ./helper --timeout 2s -- READ "$at_read"
connect ecg 3

echo 'printf "READING 22"; exit 1' > trouble
ask 3 READ "ERROR the meter's helper isn't running"
expect_new_helper

echo 'trap "" TERM; sleep 60' > trouble
ask 3 READ "ERROR the meter didn't answer in time"
expect_new_helper

echo 'echo "ERROR blown fuse"; continue' > trouble
ask 3 READ "ERROR blown fuse"

echo 'echo "#!@"' > trouble
ask 3 READ "ERROR the meter's answer made no sense"

mv helper away
kill -9 "$(cat helper.pid)"
ask 3 READ "ERROR the meter's helper isn't running"
mv away helper
expect_new_helper

# A reading that can't be logged is withheld.
mv readings earlier
mkdir readings
ask 3 READ "ERROR the reading couldn't be logged"
rmdir readings
ask 3 READ "READING $(cat helper.pid)"

# Strays in the folder are left alone, and don't keep a script out.
mkfifo bench/dead.in bench/dead.out bench/half.in
touch bench/file.in bench/file.out
ln -s dead.in bench/link.in
ln -s dead.out bench/link.out
connect defib 5
ask 5 "SYNC 1" "SYNC 1"
[ "$(ls bench | wc -l)" = 7 ] || fail "a stray was removed"

# A broker that's killed takes its helper with it, and its scripts see their pipes end.
kill -9 $broker
hear 3 nothing
eventually is_gone "$(cat helper.pid)"

# A new one can start at once, and gives up if its folder is removed.
start_broker --helper ./helper
rm -r bench
if wait $broker; then fail "it ended well"; fi
grep -q "no such file" broker.err

# That holds for a folder that was emptied well before, too.
start_broker --helper ./helper
rm -f bench/*
sleep 1
rmdir bench
eventually grep -q "^benchmeter: .*no such file" broker.err
if wait $broker; then fail "it ended well"; fi

# And for a link that comes to lead to another folder, which Linux doesn't report.
mkdir -m 700 first second
ln -s first bench
start_broker --helper ./helper
ln -s second link
mv -T link bench
eventually grep -q "^benchmeter: .*no such file" broker.err
if wait $broker; then fail "it ended well"; fi

# It doesn't start without a helper or a log.
if "$PROGRAM" serve --pipes bench --log readings --helper ./nothing 2> broker.err; then fail "it ran"; fi
grep -q "can't start the helper" broker.err
if "$PROGRAM" serve --pipes bench --log no/log --helper ./helper 2> broker.err; then fail "it ran"; fi
grep -q "no/log" broker.err
