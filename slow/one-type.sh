#!/bin/sh
# Checks that a chunk of one type takes no longer than a mixed one, in an optimized build. Run it
# from the project's top.
set -eu

# Builds a program in bench/, and checks its sums and its best times in five runs. Each line that it
# prints has a call, a chunk's number, a sum and a time. Chunk 0 is the mixed one, and a difference
# of a tenth counts as noise.
check() {
  stet build "bench/$1.stet" -o "tmp/$1"
  for run in 1 2 3 4 5; do "tmp/$1"; done | awk -v sums="$2" '
    BEGIN { count = split(sums, sum, " ") }
    { row = (NR - 1) % count + 1; call[row] = $1; chunk[row] = $2 }
    $3 "" != sum[row] "" { print "wrong sum: " $0; failed = 1 }
    NR <= count || $4 < best[row] { best[row] = $4 }
    END {
      for (row = 1; row <= count; row++) {
        if (chunk[row] == 0) mixed = best[row]
        is_slow = best[row] > 1.1 * mixed
        print call[row] " of chunk " chunk[row] ": " best[row] " ns" (is_slow ? ", too slow" : "")
        failed = failed || is_slow
      }
      exit failed || NR != 5 * count
    }'
}

check fingerprints '10593531024155060896 8385685141882251936 8449921488443910816 15608611440699746976'

sums='1315189213262663200 9374860684629659168'
check whole_chunks "$sums $sums $sums"
