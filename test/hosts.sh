#!/bin/sh
# Builds the library for C, and runs the C programs against it. It runs in the package's folder.
set -eu

stet build --lib c shaper.stet -o dist/c

for program in test load cafe; do
  cc -O2 -Wall -Wextra -Werror -iquote dist/c "hosts/c/$program.c" dist/c/libshaper.a -pthread -o "dist/$program"
done
cc -O2 -DUNMARKED -iquote dist/c hosts/c/cafe.c dist/c/libshaper.a -pthread -o dist/unmarked

dist/test
dist/load

# In each phase, the shaper has to keep the line mostly full, share it evenly between the station
# with one flow and the one with eight, and keep games quick. Without it, games have to suffer.
dist/unmarked > dist/unmarked.txt
cat dist/unmarked.txt
awk '
  $1 == "plain" && $6 > 100 { good++ }
  $1 == "shaped" && $3 >= 75 && $5 < 1.3 * $4 && $6 < 5 && $7 < 25 && $8 == 0 { good++ }
  END { exit good != 10 }
' dist/unmarked.txt

# The same goes with marks, and for the uploader's game too. On the last phase's longer route, the
# lone upload leaves some of its share unused, so the other gets about 1.3 times as much, marks or no.
dist/cafe > dist/cafe.txt
cat dist/cafe.txt
awk '
  { most = NR == 12 ? 1.4 : 1.3; least_used = NR == 12 ? 72 : 75 }
  $1 == "plain" && $6 > 100 && $9 > 100 { good++ }
  $1 == "shaped" && $3 >= least_used && $5 < most * $4 && $6 < 5 && $7 < 25 && $8 == 0 && $9 < 5 { good++ }
  END { exit good != 10 }
' dist/cafe.txt

# The jitter alone moves that phase's use of the line from 72% to 78%, so it's averaged too.
cc -O2 -DJITTER_SEED='atoi(getenv("SEED"))' -iquote dist/c hosts/c/cafe.c dist/c/libshaper.a -pthread -o dist/seeded
for seed in $(seq 0 19); do
  SEED="$seed" dist/seeded | tail -n 1
done | awk '{ used += $3 } END { print "mean use:", used / NR; exit NR != 20 || used < 74 * NR }'
