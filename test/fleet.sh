#!/bin/sh
# Runs ten thousand robots through the built benchmark, which fails unless every action ends once.
# The small tree's counts and digest are those of the first, untuned version of the package. The
# large one has branches that get blocked, and its are from the first version that kept trying them.
# The timed one's are from the version before timers, with a counting retry for each timeout.
set -e

stet build bench/main.stet -o tmp/bench
for mode in '' news; do
  tmp/bench small 10000 2000 $mode > tmp/bench.txt
  tmp/bench large 10000 2000 $mode >> tmp/bench.txt
  tmp/bench timed 10000 2000 $mode >> tmp/bench.txt
  diff - tmp/bench.txt <<END
10000 robots, with 5 bytes and 2 lanes each
361124 started, 181536 finished, 179588 canceled
the commands' digest is 55232980
10000 robots, with 19 bytes and 9 lanes each
412851 started, 244616 finished, 168235 canceled
the commands' digest is 3672862091
10000 robots, with 7 bytes and 2 lanes each
359748 started, 172059 finished, 187689 canceled
the commands' digest is 850361289
END
done
