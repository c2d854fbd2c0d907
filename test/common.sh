# Shared by the shell tests. $PROGRAM is the built program, and each test starts in an empty folder.

fake_helper=$(dirname "$0")/fake_helper.sh

fail() {
  echo "$*"
  cat broker.err
  exit 1
}

# Waits up to 20 s for a command to succeed.
eventually() {
  for _ in $(seq 400); do
    if "$@"; then return; fi
    sleep 0.05
  done
  fail "never came true: $*"
}

is_gone() { ! kill -0 "$1" 2> /dev/null; }

# Starts the broker with these arguments, and sets $broker to its process id.
start_broker() {
  : > broker.err
  "$PROGRAM" serve --pipes bench --log readings "$@" 2> broker.err 3>&- 4<&- 5>&- 6<&- &
  broker=$!
  trap 'kill $broker 2> /dev/null || true' EXIT
  eventually grep -q ready broker.err
}

stop_broker() {
  kill $broker
  code=0
  wait $broker || code=$?
  [ $code = 143 ] || fail "the broker ended with $code"
}

# connect NAME FD: the script writes to descriptor FD, and reads from the one after it.
connect() {
  mkfifo "bench/$1.in" "bench/$1.out"
  eval "exec $2> bench/$1.in $(($2 + 1))< bench/$1.out"
}

hang_up() { eval "exec $1>&- $(($1 + 1))<&-"; }

# hear FD ANSWER
hear() {
  answer=$(timeout 20 sh -c 'read -r line && echo "$line"' <&$(($1 + 1))) || answer=nothing
  [ "$answer" = "$2" ] || fail "expected '$2', but got '$answer'"
}

# ask FD COMMAND ANSWER
ask() {
  echo "$2" >&$1
  hear $1 "$3"
}
