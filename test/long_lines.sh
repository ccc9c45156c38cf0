#!/bin/sh
# Checks that a long line takes about as much of the built program's memory as it has bytes.
set -e

if ! env time -q -f %M -o peak true 2>/dev/null; then
  echo 'measuring memory needs GNU time' >"$SKIP_FILE"
  exit 0
fi

# Runs the program, and leaves the most memory that it held, in KB, in the file `peak`.
measure() { env time -q -f %M -o peak "$PROGRAM"; }

measure </dev/null
idle_kb=$(cat peak)

# check NAME CODE ANSWER runs the program on this function's standard input.
check() {
  cat >line
  status=0
  measure <line >answer 2>&1 || status=$?
  if [ "$status" != "$2" ] || [ "$(cat answer)" != "$3" ]; then
    echo "$1: expected $2 '$3', but got $status '$(cat answer)'" >>failures
  fi

  line_kb=$(($(wc -c <line) / 1024))
  if [ "$(cat peak)" -gt $((idle_kb + line_kb + line_kb / 4)) ]; then
    echo "$1: a line of $line_kb KB took $(cat peak) KB" >>failures
  fi
}

malformed() { check "$1" 2 'line 1: malformed'; }
many() { head -c 30000000 /dev/zero | tr '\0' "$1"; }
many_fields() { yes "$1" | head -c 30000000 | tr '\n' ' '; }

# check_event ANSWER WORD FIELD... stretches a good event in each way that a line can be long.
check_event() {
  answer=$1
  shift
  event=$*
  { printf %s "$event"; many ' '; } | check "$event, and spaces" 0 "$answer"
  { printf '%s ' "$event"; many_fields a; } | malformed "$event, and many fields"
  { printf '%s ' "$event"; many a; } | malformed "$event, and a long field"

  # Digits may be in a name, a route or a number, so those are bad only for their length.
  before=
  while [ $# -gt 0 ]; do
    shift
    { printf %s "$before"; many 1; printf ' %s' "$*"; } | malformed "${before}LONG $*"
    before=${event%"$*"}
  done
}

check_event 'flight F 1' flight F R 1 1
check_event 'refused unknown' caps F 1 1
check_event 'refused unknown' propose A F 1 R 1 1
check_event 'refused missing' deliver 1
check_event 'refused missing' drop 1
check_event 'idle crew' tick crew
check_event 'idle crew' consult crew
check_event 'crashed crew' crash crew
check_event 'refused up' restart crew
check_event split split coord fuel crew
check_event healed heal
check_event 'node crew up' show crew

many ' ' | check 'a blank line' 0 ''
many_fields a | malformed 'many unknown words'
seq 2000000 | sed 's/^/deliver /' | tr '\n' ' ' | malformed 'events joined by spaces'

# A long field comes after too few fields in the order of checks, and that after a bad byte.
{ printf 'flight F '; many R; } | check 'too few fields' 2 'line 1: missing'
{ printf 'flight F '; many R; printf '\377'; } | malformed 'too few fields, and a bad byte'

if [ -e failures ]; then
  cat failures >&2
  exit 1
fi
