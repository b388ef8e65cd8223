#!/bin/sh
# Prints README.md's figures for how often a tuning ends `over_limit`. Run it from the package's
# folder.
out=dist/limit_survey
. hosts/cpp/run.sh

run limit_test -O2 -DROAD_COUNT=1000
