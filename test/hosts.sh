#!/bin/sh
# Builds the library, runs the C++ tests under the sanitizers, and then runs the demo. It runs in the
# package's folder.
set -eu

stet build --lib c floodwater.stet -o dist/c
cc -O2 -c dist/c/floodwater_rt.c -o dist/floodwater_rt.o

link() {
  c++ -std=c++20 -Wall -Wextra -Werror -Idist/c "$@" dist/floodwater_rt.o dist/c/libfloodwater.a -pthread
}

link -O1 -g -fsanitize=address,undefined -fno-sanitize-recover=all cpp/tests.cpp -o dist/tests
dist/tests

link -O2 cpp/demo.cpp -o dist/demo
dist/demo dist/street.ppm
