#!/bin/sh
# Tests the demo, and what tuning does to its road.
out=dist/demo
. hosts/cpp/run.sh

run demo_test -O2

run demo -O2 > $out/demo.txt
grep -q '^The challenger is adopted' $out/demo.txt
grep -Eq '^Cycle: 120 s before, [6-9][05] s after$' $out/demo.txt
grep -Eq '^Market, 1st Cross .* \+ +0\.[0-9]{2} +45$' $out/demo.txt
