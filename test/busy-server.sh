#!/bin/sh
# Plays one round of the benchmark on the optimized code, with and without AVX-512. Every byte has
# to be what the package sent before it was tuned, when its answers were proved.
set -eu
expected='1278713531 bytes were sent, hash 3827001641022269772'

for option in '' --no-avx512; do
  stet build bench/main.stet $option -o tmp/busy-server
  sent=$(tmp/busy-server 1 check)
  if [ "$sent" != "$expected" ]; then
    echo "expected '$expected', but got '$sent'"
    exit 1
  fi
done
