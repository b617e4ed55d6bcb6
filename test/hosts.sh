#!/bin/sh
# Builds the library, runs the C++ tests under the sanitizers, and then runs the demo and the
# README's examples. It runs in the package's folder.
set -eu

stet build --lib c floodwater.stet -o dist/c
cc -O2 -c dist/c/floodwater_rt.c -o dist/floodwater_rt.o

link() {
  c++ -std=c++20 -Wall -Wextra -Werror -Idist/c "$@" dist/floodwater_rt.o dist/c/libfloodwater.a -pthread
}

link -O1 -g -fsanitize=address,undefined -fno-sanitize-recover=all cpp/tests.cpp -o dist/tests
dist/tests

link -O2 cpp/demo.cpp -o dist/demo
dist/demo dist/street.ppm

# Prints the README's code block in the language $1 with the number $2, counting from 1.
block() {
  awk -v fence='```'"$1" -v wanted="$2" '
    /^```/ { is_inside = $0 == fence && ++seen == wanted; next }
    is_inside' README.md
}

# The first example is a whole program, and each of the others replaces the line with its sheet.
for number in $(seq "$(grep -c '^```cpp' README.md)"); do
  block cpp "$number" >dist/example.cpp
  if [ "$number" -gt 1 ]; then
    mv dist/example.cpp dist/sheet.inc
    block cpp 1 | sed 's/.*<Cue> sheet = .*/#include "sheet.inc"/' >dist/example.cpp
  fi

  link -Icpp dist/example.cpp -o dist/example
  dist/example >dist/example.txt
  block text "$number" | diff - dist/example.txt
done
echo "The README's examples printed what it shows."
