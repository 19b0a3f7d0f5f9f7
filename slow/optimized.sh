#!/bin/sh
# Checks the optimized code, whose builds take too long for the gate. Run it from the project's top.
set -eu

for script in test/busy-server.sh slow/busy-hosts.sh; do
  BUILD_OPTIONS='' sh $script
  BUILD_OPTIONS=--no-avx512 sh $script
done

sh slow/one-type.sh

# The tests reach what the benchmark doesn't, such as chunks that overflow and the world's edges.
stet test --optimized
