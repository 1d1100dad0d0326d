#!/bin/sh
# Runs the built program, $PROGRAM, with a file as its standard input, which a simulated machine
# doesn't have.
set -eu

printf 'verse 3 x 1\ncloth 5 x 3\nthread r red\ngap 0\nband\n r\n' > plan
cp plan kept

status=0
"$PROGRAM" -o plan < plan 2> message || status=$?
if ! cmp -s plan kept; then
  echo 'the chart was saved over the plan'
  exit 1
fi

[ "$status" = 2 ]
[ "$(cat message)" = 'framefit: the chart would overwrite the plan' ]

# Looking for the plan mustn't read from a pipe that the chart is to go down.
"$PROGRAM" < plan > printed.svg
"$PROGRAM" -o /dev/stdout < plan | cmp - printed.svg
mkfifo pipe
timeout 20 cat pipe > piped.svg &
timeout 20 "$PROGRAM" -o pipe < plan
wait
cmp piped.svg printed.svg
