#!/bin/sh
# Runs README.md's example as it's shown, and then with each set of lines that can be added to it.
out=dist/readme
. hosts/cpp/run.sh

# Prints the fenced block that has this language and number.
block() {
  awk -v fence="\`\`\`$1" -v wanted="$2" '
    $0 == "```" { is_inside = 0 }
    is_inside { print }
    $0 == fence { is_inside = ++count == wanted }' README.md
}

block cpp 1 > $out/example.cpp
run_file $out/example.cpp -iquote hosts/cpp > $out/printed.txt
block text 1 | diff - $out/printed.txt

for number in 2 3; do
  block cpp $number > $out/lines.txt
  sed "/default_options/r $out/lines.txt" $out/example.cpp > $out/changed.cpp
  run_file $out/changed.cpp -iquote hosts/cpp > $out/changed.txt
  grep -q '^Use greens' $out/changed.txt

  # The lines have to make a difference.
  if cmp -s $out/printed.txt $out/changed.txt; then exit 1; fi
done
