#!/bin/sh
# Amends one flight up to the largest BASE, each time to a route that needs less, and takes its caps
# down with it. If a change of caps visited the whole history, this would take hours.
set -e

events() {
  awk 'BEGIN {
    print "flight F R0 1000000 1000000"
    for (base = 1; base <= 999999; base++) {
      need = 1000000 - base
      printf "propose A%d F %d R%d %d %d\n", base, base, base, need, need
      for (i = 0; i < 12; i++) printf "deliver %d\n", ++sent
      printf "caps F %d %d\ncaps F %d %d\n", need, need, need - base % 2, need - 1 + base % 2
    }
    print "show crew"
  }'
}

events | { "$PROGRAM" && echo "exit 0"; } | awk '
  $1 == "flight" || $1 == "exit" { print }
  $1 == "caps" { changes++; last = $0 }
  $0 == "refused unflyable" { refusals++ }
  END { printf "%d changed, %d refused\n%s\n", changes, refusals, last }' >summary

diff - summary <<END
flight F 1
flight F 1000000 R999999 -
exit 0
999999 changed, 999999 refused
caps F 1 1
END
