#!/bin/sh
# Settles 200,000 amendments by one consult while the coordinator is down, and then consults 100,000
# times more. If a consult or its messages visited the whole history, this would take hours.
set -e

events() {
  awk -v count=200000 'BEGIN {
    # Every other amendment is committed, but only dispatch hears that. The rest only reach crew.
    for (i = 0; i < count; i++) {
      printf "flight F%d R0 100 60\npropose A%d F%d 1 R1 100 60\n", i, i, i
      if (i % 2) {
        printf "deliver %d\n", sent + 3
        sent += 4
      } else {
        for (step = 1; step <= 7; step++) printf "deliver %d\n", sent + step
        sent += 10
      }
    }

    # A commit takes 6 messages to spread, and an abort takes 7, of which 2 are blocked.
    print "crash coord\nconsult crew"
    for (i = 0; i < count / 2 * (6 + 7); i++) printf "deliver %d\n", ++sent
    for (i = 0; i < 100000; i++) print "consult crew"
    print "show dispatch\nshow fuel\nshow crew"
  }'
}

events | { "$PROGRAM" && echo "exit 0"; } | awk '
  $1 == "exit" { print }
  $1 == "amendment" { states[$3]++ }
  { words[$1]++ }
  END {
    printf "%d sent, %d blocked, %d idle\n", words["sent"], words["blocked"], words["idle"]
    printf "%d active, %d aborted, %d prepared\n", states["active"], states["aborted"], states["prepared"]
  }' >summary

diff - summary <<END
exit 0
2700000 sent, 200000 blocked, 100000 idle
300000 active, 300000 aborted, 0 prepared
END
