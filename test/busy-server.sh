#!/bin/sh
# Plays one round of the benchmark, which checks its client against the rule. The hash holds every
# build to the same bytes, and in the world of one rock, those are the untuned package's.
# With the argument `hosts`, it plays in the world with hosts.
# The build isn't optimized, unless BUILD_OPTIONS is set.
set -eu

case "$*" in
  '') expected='1278713531 bytes were sent, hash 3827001641022269772' ;;
  hosts) expected='1370235762 bytes were sent, hash 6078473423258134657' ;;
  *) echo "usage: $0 [hosts]"; exit 2 ;;
esac

stet build bench/main.stet ${BUILD_OPTIONS---dev} -o tmp/busy-server
sent=$(tmp/busy-server 1 check "$@")
if [ "$sent" != "$expected" ]; then
  echo "expected '$expected', but got '$sent'"
  exit 1
fi
