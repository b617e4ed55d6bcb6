#!/bin/sh
# Builds the library, and runs the C++ tests under the sanitizers. It runs in the package's folder.
set -eu

stet build --lib c floodwater.stet -o dist/c
flags="-O1 -g -fsanitize=address,undefined -fno-sanitize-recover=all"
cc $flags -c dist/c/floodwater_rt.c -o dist/floodwater_rt.o
c++ $flags -std=c++20 -Wall -Wextra -Werror -Idist/c cpp/tests.cpp \
  dist/floodwater_rt.o dist/c/libfloodwater.a -pthread -o dist/tests
dist/tests
