#!/bin/sh
# Compares tuned cycles with fixed ones, on random roads in the traffic model.
out=dist/cycles
. hosts/cpp/run.sh

run road_test -O2 -DCOMPARES_CYCLES=true
