#!/bin/sh
# Tunes roads of two, three and four phases, whose side roads are near their limits.
out=dist/limits
. hosts/cpp/run.sh

run limit_test -O2 -DROAD_COUNT=100
