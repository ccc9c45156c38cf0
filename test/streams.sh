#!/bin/sh
# Checks the built program's exit codes and streams, on bytes that aren't text and on huge lines.
set -e

# check CODE STDOUT STDERR [ARGUMENT...] runs the program on this function's standard input.
check() {
  code=$1 stdout=$2 stderr=$3
  shift 3
  status=0
  "$PROGRAM" "$@" >out 2>err || status=$?
  if [ "$status" != "$code" ] || [ "$(cat out)" != "$stdout" ] || [ "$(cat err)" != "$stderr" ]; then
    echo "expected $code '$stdout' '$stderr', but got $status '$(cat out)' '$(cat err)'" >&2
    return 1
  fi
}

many() { head -c 20000000 /dev/zero | tr '\0' "$1"; }

check 0 '' '' </dev/null
echo heal | check 2 '' usage ''
echo heal | check 2 '' usage "$(printf '\377')"
printf 'heal\n\ndeliver\377\n' | check 2 healed 'line 3: malformed'
printf 'heal\nsplit' | check 2 healed 'line 2: missing'
{ printf tick; many ' '; printf crew; } | check 0 'idle crew' ''
{ printf 'deliver '; many 9; } | check 2 '' 'line 1: malformed'
{ many '\n'; echo drop; } | check 2 '' 'line 20000001: missing'
