#!/bin/sh
# Tunes random roads in the traffic model.
out=dist/roads
. hosts/cpp/run.sh

run road_test -O2
