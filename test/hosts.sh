#!/bin/sh
# Builds the library for C++, and runs the C++ tests. It runs in the package's folder.
set -e

out=dist/test
stet build --lib c greenwave.stet -o $out
cc -O2 -c $out/greenwave_rt.c -o $out/greenwave_rt.o

# Builds and runs a program in hosts/cpp. Any further arguments are for the compiler.
run() {
  name=$1
  shift
  c++ -std=c++17 -Wall -Wextra -Werror "$@" -iquote $out "hosts/cpp/$name.cpp" \
    hosts/cpp/greenwave.cpp $out/greenwave_rt.o $out/libgreenwave.a -pthread -o "$out/$name"
  "$out/$name"
}

run interface_test -fsanitize=address,undefined -fno-sanitize-recover=all
run road_test -O2
run cancel_test -O2

# With -fPIC, a compiler may reuse a thread_local's address after its fiber has changed threads.
run fiber_test -O2 -fPIC

run demo -O2 > $out/demo.txt
grep -q '^The challenger is adopted' $out/demo.txt
grep -Eq '^Cycle: 120 s before, [6-9][05] s after$' $out/demo.txt
grep -Eq '^Market, 1st Cross .* \+ +0\.[0-9]{2} +45$' $out/demo.txt
