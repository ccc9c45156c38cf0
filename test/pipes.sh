#!/bin/sh
# Drives the built program over pipes that stay open, as a driver does that waits for each answer.
set -e

mkfifo events answers
# If an answer is held back, the timeout ends the program, and so the read that's waiting for it.
timeout 30 "$PROGRAM" <events >answers &
program=$!
exec 3>events 4<answers

# ask INPUT ANSWER... writes INPUT, and then waits for each of the lines that answer it.
ask() {
  printf '%b' "$1" >&3
  shift
  for expected; do
    read -r answer <&4 || answer='no answer'
    if [ "$answer" != "$expected" ]; then
      echo "expected '$expected', but got '$answer'" >&2
      return 1
    fi
  done
}

ask 'flight F R0 100 60\n' 'flight F 1'
ask 'propose A F 1 R1 100 60\n' 'state coord A open' 'sent 1 coord dispatch prepare A' \
  'sent 2 coord fuel prepare A' 'sent 3 coord crew prepare A'

# Neither a blank line nor the start of the next event may hold an answer back.
ask 'deliver 2\n\n' 'state fuel A prepared' 'sent 4 fuel coord yes A'
ask 'deliver 4\ntick cr' 'vote A fuel yes'
ask 'ew\n' 'idle crew'

exec 3>&-
[ -z "$(cat <&4)" ]
wait "$program"
