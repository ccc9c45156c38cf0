#!/bin/sh
# Amends one flight up to the largest BASE, and then ticks, crashes and restarts 100,000 times. If
# any of those visited the whole history, this would take hours.
set -e

events() {
  awk 'BEGIN {
    print "flight F R0 1000000 1000000"
    for (base = 1; base <= 999999; base++) {
      printf "propose A%d F %d R%d 1000000 1000000\n", base, base, base
      for (i = 0; i < 12; i++) printf "deliver %d\n", ++sent
    }
    print "show crew"
    for (i = 0; i < 100000; i++) print "tick coord\ntick crew"
    for (i = 0; i < 100000; i++) print "crash coord\nrestart coord"
    print "show coord"
  }'
}

events | { "$PROGRAM" && echo "exit 0"; } | awk '
  $1 == "flight" || $1 == "exit" { print }
  $1 == "amendment" { states[$3]++ }
  { words[$1]++ }
  END {
    printf "%d sent, %d idle, %d restarted\n", words["sent"], words["idle"], words["restarted"]
    printf "%d active, %d committed\n", states["active"], states["committed"]
  }' >summary

diff - summary <<END
flight F 1
flight F 1000000 R999999 -
exit 0
11999988 sent, 200000 idle, 100000 restarted
999999 active, 999999 committed
END
