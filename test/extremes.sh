#!/bin/sh
# Tries the built program, $PROGRAM, on the largest and smallest values that it accepts.
set -eu
. "$(dirname "$0")/checks.sh"

most=9223372036854775807

# The most important job evicts the least important from the largest machine, and time runs out.
cat > extreme <<END
machine m cpu=$most memory=$most
job low cpu=$most memory=$most priority=-9223372036854775808 shutdown=10000y
job high cpu=$most memory=1 priority=$most at=9999y runs=10000y
job free cpu=0 memory=0 priority=0 runs=0s
END
"$PROGRAM" extreme --loss 99 > out
expect_line "for high (priority $most), which would otherwise be $most cpu and 1 memory short"
expect_line 'Stopped at 315360000000.000s'
expect_line 'Jobs: 0 running, 1 finished, 2 waiting.'

# A scenario may be empty.
"$PROGRAM" < /dev/null > out
expect_line 'Jobs: 0 running, 0 finished, 0 waiting.'

# A job goes ahead in the last processor of the largest machine.
cat > vast <<END
machine m cpu=$most memory=$most
job low cpu=$((most - 1)) memory=$((most - 1)) priority=-9223372036854775808 shutdown=10000y
job high cpu=$((most - 1)) memory=$((most - 1)) priority=$most at=1s
job tiny cpu=1 memory=1 priority=$most at=9999y within=1h
END
"$PROGRAM" vast > out
expect_line 'm starts tiny ahead of high, in spare space'

# Due times, shutdowns and arrivals at their limits stay exact.
cat > distant <<END
machine m cpu=$most memory=$most
job low cpu=$most memory=$most priority=-9223372036854775808 shutdown=10000y
job high cpu=$most memory=1 priority=$most at=9999y within=10000y
job higher cpu=0 memory=$most priority=$most at=9999y within=0s
END
"$PROGRAM" distant --waits > out
expect_line 'high - - 0 open'
expect_line 'higher - - 0 missed'
