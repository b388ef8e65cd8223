#!/bin/sh
# Tunes random roads in the traffic model, under tight limits or a tight cap.
out=dist/tight
. hosts/cpp/run.sh

run tight_test -O2
