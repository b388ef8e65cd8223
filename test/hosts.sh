#!/bin/sh
# Tests the C++ wrapper and the demo.
out=dist/hosts
. hosts/cpp/run.sh

run interface_test -fsanitize=address,undefined -fno-sanitize-recover=all
run cancel_test -O2

# With -fPIC, a compiler may reuse a thread_local's address after its fiber has changed threads.
run fiber_test -O2 -fPIC

run demo -O2 > $out/demo.txt
grep -q '^The challenger is adopted' $out/demo.txt
grep -Eq '^Cycle: 120 s before, [6-9][05] s after$' $out/demo.txt
grep -Eq '^Market, 1st Cross .* \+ +0\.[0-9]{2} +45$' $out/demo.txt
