#!/bin/sh
# Plays one round of the benchmark in a world with hosts. The round checks its client against the
# rule and the terrain's own ground, and the hash holds every build to the same bytes.
set -eu
expected='1370235762 bytes were sent, hash 6078473423258134657'

stet build bench/main.stet ${BUILD_OPTIONS---dev} -o tmp/busy-hosts
sent=$(tmp/busy-hosts 1 check hosts)
if [ "$sent" != "$expected" ]; then
  echo "expected '$expected', but got '$sent'"
  exit 1
fi
