#!/bin/sh
# Checks the optimized code, whose builds take too long for the gate. Run it from the project's top.
set -eu

BUILD_OPTIONS='' sh test/busy-server.sh
BUILD_OPTIONS=--no-avx512 sh test/busy-server.sh

# The tests reach what the benchmark doesn't, such as chunks that overflow and the world's edges.
stet test --optimized
