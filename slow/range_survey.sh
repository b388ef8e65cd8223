#!/bin/sh
# Prints README.md's figures for a range of cycles against a fixed one. Run it from the package's
# folder.
out=dist/range_survey
. hosts/cpp/run.sh

run range_survey -O2
