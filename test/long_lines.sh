#!/bin/sh
# Checks that a long line takes about as much of the built program's memory as it has bytes.
set -e

if ! env time -q -f %M -o peak true 2>/dev/null; then
  echo 'measuring memory needs GNU time' >"$SKIP_FILE"
  exit 0
fi

# Runs the program, and leaves the most memory that it held, in KB, in the file `peak`.
measure() { env time -q -f %M -o peak "$PROGRAM"; }

measure </dev/null
idle_kb=$(cat peak)

# check NAME CODE ANSWER runs the program on this function's standard input.
check() {
  cat >line
  status=0
  measure <line >answer 2>&1 || status=$?
  if [ "$status" != "$2" ] || [ "$(cat answer)" != "$3" ]; then
    echo "$1: expected $2 '$3', but got $status '$(cat answer)'" >>failures
  fi

  line_kb=$(($(wc -c <line) / 1024))
  if [ "$(cat peak)" -gt $((idle_kb + line_kb + line_kb / 4)) ]; then
    echo "$1: a line of $line_kb KB took $(cat peak) KB" >>failures
  fi
}

malformed() { check "$1" 2 'line 1: malformed'; }
many() { head -c 30000000 /dev/zero | tr '\0' "$1"; }
many_fields() { yes "$1" | head -c 30000000 | tr '\n' ' '; }

{ printf 'heal '; many_fields a; } | malformed 'heal a a'
seq 2000000 | sed 's/^/deliver /' | tr '\n' ' ' | malformed 'events joined by spaces'
{ printf 'flight '; many F; printf ' R 1 1'; } | malformed 'a long FLIGHT'
{ printf 'flight F '; many R; printf ' 1 1'; } | malformed 'a long first ROUTE'
{ printf 'propose A F 1 '; many R; printf ' 1 1'; } | malformed 'a long proposed ROUTE'

if [ -e failures ]; then
  cat failures >&2
  exit 1
fi
