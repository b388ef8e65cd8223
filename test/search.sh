#!/bin/sh
# Tunes some known roads in the traffic model, many times each.
out=dist/search
. hosts/cpp/run.sh

run search_test -O2
