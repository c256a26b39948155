#!/bin/sh
# Builds the library for C, and runs the C programs against it. It runs in the package's folder.
set -eu

stet build --lib c shaper.stet -o dist/c

for program in test load cafe cafe_test; do
  cc -O2 -Wall -Wextra -Werror -iquote dist/c "hosts/c/$program.c" dist/c/libshaper.a -pthread -o "dist/$program"
done

dist/test
dist/load
dist/cafe_test

# Prints README.md's fenced blocks of one language.
blocks() {
  awk -v fence="\`\`\`$1" '/^```/ { is_inside = ($0 == fence); next } is_inside' README.md
}

# README.md's commands have to print what it shows. The build above stands in for its release.
blocks c > dist/example.c
blocks sh | grep -v '^stet release' | sh -e > dist/printed.txt
blocks text | diff - dist/printed.txt
