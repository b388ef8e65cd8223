# What the scripts share. Each sets `out` to a folder of its own, and sources this from the
# package's folder, which builds the library for C++ there.
set -e

stet build --lib c greenwave.stet -o $out
cc -O2 -c $out/greenwave_rt.c -o $out/greenwave_rt.o

# Builds and runs a C++ file. Any further arguments are for the compiler.
run_file() {
  file=$1
  shift
  program=$out/$(basename "$file" .cpp)
  c++ -std=c++17 -Wall -Wextra -Werror "$@" -iquote $out "$file" \
    hosts/cpp/greenwave.cpp $out/greenwave_rt.o $out/libgreenwave.a -pthread -o "$program"
  "$program"
}

# Does the same for a program in hosts/cpp, which is given by its name.
run() {
  name=$1
  shift
  run_file "hosts/cpp/$name.cpp" "$@"
}
