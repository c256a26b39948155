#!/bin/sh
# Builds the library for C, and runs the C programs against it. It runs in the package's folder.
set -eu

stet build --lib c shaper.stet -o dist/c

for program in test load cafe_test cafe; do
  cc -O2 -Wall -Wextra -Werror -iquote dist/c "hosts/c/$program.c" dist/c/libshaper.a -pthread -o "dist/$program"
  "dist/$program"
done
