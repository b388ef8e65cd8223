#!/bin/sh
# Tests the C++ wrapper.
out=dist/hosts
. hosts/cpp/run.sh

run interface_test -fsanitize=address,undefined -fno-sanitize-recover=all
run cancel_test -O2

# With -fPIC, a compiler may reuse a thread_local's address after its fiber has changed threads.
run fiber_test -O2 -fPIC
