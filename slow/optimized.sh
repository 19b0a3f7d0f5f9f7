#!/bin/sh
# Checks the optimized code, whose builds take too long for the gate. Run it from the project's top.
set -eu

for options in '' --no-avx512; do
  BUILD_OPTIONS=$options sh test/busy-server.sh
  BUILD_OPTIONS=$options sh test/busy-server.sh hosts
done

sh slow/one-type.sh

# The tests reach what the benchmark doesn't, such as chunks that overflow and the world's edges.
stet test --optimized
