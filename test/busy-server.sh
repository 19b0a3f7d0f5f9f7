#!/bin/sh
# Plays one round of the benchmark. Every byte has to be what the package sent before it was tuned.
# The build isn't optimized, unless BUILD_OPTIONS is set.
set -eu
expected='1278713531 bytes were sent, hash 3827001641022269772'

stet build bench/main.stet ${BUILD_OPTIONS---dev} -o tmp/busy-server
sent=$(tmp/busy-server 1 check)
if [ "$sent" != "$expected" ]; then
  echo "expected '$expected', but got '$sent'"
  exit 1
fi
