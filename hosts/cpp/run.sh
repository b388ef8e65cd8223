# What the scripts share. Each sets `out` to a folder of its own, and sources this from the
# package's folder, which builds the library for C++ there.
set -e

stet build --lib c greenwave.stet -o $out
cc -O2 -c $out/greenwave_rt.c -o $out/greenwave_rt.o

# Builds and runs a program in hosts/cpp. Any further arguments are for the compiler.
run() {
  name=$1
  shift
  c++ -std=c++17 -Wall -Wextra -Werror "$@" -iquote $out "hosts/cpp/$name.cpp" \
    hosts/cpp/greenwave.cpp $out/greenwave_rt.o $out/libgreenwave.a -pthread -o "$out/$name"
  "$out/$name"
}
