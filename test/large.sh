#!/bin/sh
# Tries the built program, $PROGRAM, on thousands of jobs.
set -eu
. "$(dirname "$0")/checks.sh"

# Every job fits some machine and ends, so all must finish, however often they're evicted.
awk 'BEGIN {
  for (i = 0; i < 100; i++) print "machine m" i " cpu=64 memory=256"
  for (i = 0; i < 5000; i++)
    print "job j" i " cpu=" (1 + i * 7 % 16) " memory=" (1 + i * 11 % 61) " priority=" (i * 37 % 101) \
      " shutdown=" (i % 31) "s at=" (i * 13 % 600) "s runs=" (10 + i * 17 % 590) "s"
}' > large
"$PROGRAM" large --loss 30 > out
expect_line ' evicts '
expect_line 'Settled at '
expect_line 'Jobs: 0 running, 5000 finished, 0 waiting.'

# The same jobs, with start limits and slow shutdowns, so that holds move and limits cost evictions.
awk '$1 == "job" { $6 = "shutdown=" (NR * 7 % 3600) "s"; $9 = "within=" (NR % 60) "s" } 1' large > limited
"$PROGRAM" limited --loss 30 > out
expect_line 'scheduler moves '
expect_line 'Without its limit, '
expect_line ' could undo the move of '
expect_line 'Jobs: 0 running, 5000 finished, 0 waiting.'
expect_line ' missed, 0 open.'

# A thousand holds all move, one after another, when a machine empties.
awk 'BEGIN {
  print "machine a cpu=1000 memory=1000\nmachine b cpu=1000 memory=1000"
  print "job keeper cpu=1000 memory=1000 priority=99 runs=1m"
  print "job slow cpu=1000 memory=1000 priority=1 shutdown=1h"
  for (i = 0; i < 1000; i++) print "job j" i " cpu=1 memory=1 priority=" (5 + i % 50) " at=10s within=1m"
}' > crowd
"$PROGRAM" crowd --waits > out
expect_count 1000 '^j[0-9]* a 5[0-9.]*s 0 met$'

# Five thousand small jobs go ahead of a hold. It needs the last idle processor, so one more waits.
awk 'BEGIN {
  print "machine a cpu=15002 memory=15002"
  print "job quick cpu=5001 memory=5001 priority=1 shutdown=1h"
  print "job slow cpu=5000 memory=5000 priority=2 shutdown=2h"
  print "job big cpu=5002 memory=5002 priority=90 at=10s"
  for (i = 0; i < 5000; i++) print "job j" i " cpu=1 memory=1 priority=" (5 + i % 50) " at=20s"
  print "job last cpu=1 memory=1 priority=3 at=30s"
}' > small
"$PROGRAM" small --waits --loss 0 --delay 0s > out
expect_count 5000 '^j[0-9]* a 0.000s 0 -$'
expect_line 'big a 3600.000s 0 -'
expect_line 'last a 7200.000s 0 -'

# A thousand jobs go ahead of a hold at once, though the evictions for a thousand more would let it
# claim their space. The lines end in bare CRs.
awk 'BEGIN {
  ORS = "\r"
  print "# a burst\rmachine a cpu=4000 memory=4000"
  print "job slow cpu=2000 memory=2000 priority=1 shutdown=1h"
  for (i = 0; i < 1000; i++) print "job v" i " cpu=1 memory=1 priority=2 shutdown=30s"
  print "job big cpu=2000 memory=2000 priority=90 at=10s"
  for (i = 0; i < 2000; i++) print "job j" i " cpu=1 memory=1 priority=50 at=20s within=1m"
}' > burst
"$PROGRAM" burst --waits --loss 0 --delay 0s > out
expect_count 1000 '^j[0-9]* a 0.000s 0 met$'
expect_count 1000 '^j[0-9]* a 30.000s 0 met$'
