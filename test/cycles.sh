#!/bin/sh
# Compares tuned cycles with fixed ones, on random roads in the traffic model.
out=dist/cycles
. hosts/cpp/run.sh

run cycle_test -O2
