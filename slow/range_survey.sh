#!/bin/sh
# Prints how often a range of cycles does worse than a fixed one. Run it from the package's folder.
out=dist/range_survey
. hosts/cpp/run.sh

run range_survey -O2
