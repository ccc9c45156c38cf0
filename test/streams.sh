#!/bin/sh
# Checks the built program's exit codes and streams, on bytes that aren't text and on huge lines.
set -e

# check CODE STDOUT STDERR [ARGUMENT...] runs the program on this function's standard input.
check() {
  code=$1 stdout=$2 stderr=$3
  shift 3
  status=0
  "$PROGRAM" "$@" >out 2>err || status=$?
  if [ "$status" != "$code" ] || [ "$(cat out)" != "$stdout" ] || [ "$(cat err)" != "$stderr" ]; then
    echo "expected $code '$stdout' '$stderr', but got $status '$(cat out)' '$(cat err)'" >&2
    return 1
  fi
}

many() { head -c 20000000 /dev/zero | tr '\0' "$1"; }

check 0 '' '' </dev/null
echo heal | check 2 '' usage ''
echo heal | check 2 '' usage "$(printf '\377')"
printf 'heal\n\ndeliver\377\n' | check 2 healed 'line 3: malformed'
printf 'heal\nsplit' | check 2 healed 'line 2: missing'
{ printf tick; many ' '; printf crew; } | check 0 'idle crew' ''
{ printf 'deliver '; many 9; } | check 2 '' 'line 1: malformed'
{ many '\n'; echo drop; } | check 2 '' 'line 20000001: missing'

# check_stream CODE STDERR runs the program on this function's standard input and standard output.
# The build that scripts get lists the calls under a failure of main, and those lines are left out.
check_stream() {
  status=0
  timeout 30 "$PROGRAM" 2>err || status=$?
  if [ "$status" != "$1" ] || [ "$(grep -v '^  .* (.*:[0-9]*)$' err)" != "$2" ]; then
    echo "expected $1 '$2', but got $status '$(cat err)'" >&2
    return 1
  fi
}

# A folder can't be read, and nor can a closed stream.
check_stream 1 "error: \"standard input\": it's a folder" <. >out
check_stream 1 'error: "standard input": the system reported an error' <&- >>out
[ ! -s out ]

# A short answer fails when it's flushed, and a long one on the way. The answer to a last line with
# no LF is still in the buffer when the input ends.
lost="The program couldn't write its standard output."
echo heal >short
yes heal | head -n 1000000 >long
check_stream 101 "$lost" <short >/dev/full
check_stream 101 "$lost" <long >/dev/full
check_stream 101 "$lost" <short >&-
printf heal | check_stream 101 "$lost" >/dev/full

# Lost output ends the run, so no bad line after it can hide it, and nor can endless input.
{ cat short; echo boom; } >short_then_bad
{ cat long; echo boom; } >long_then_bad
check_stream 101 "$lost" <short_then_bad >/dev/full
check_stream 101 "$lost" <long_then_bad >/dev/full
yes heal | check_stream 101 "$lost" >/dev/full

# A reader that leaves early ends the run quietly.
{ check_stream 141 '' <long && touch ended_quietly; } | head -n 1 >/dev/null
[ -e ended_quietly ]
