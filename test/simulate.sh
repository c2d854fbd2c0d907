#!/bin/sh
# The simulated helper answers each command as it arrives, without waiting for its input to end.
set -eu

mkfifo commands answers
"$PROGRAM" simulate < commands > answers &
exec 3> commands 4< answers
echo READ >&3
read -r answer <&4
[ "$answer" = "READING 4.998 dcv auto #1" ]
exec 3>&-
wait $!
