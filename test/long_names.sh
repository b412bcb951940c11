#!/bin/sh
# Runs 10,000 requests of 64 characters past 1,000 guarded names and 1,000 innocent words, in the
# built program. Half are members already, so their alternatives are searched too.
set -eu

# This is part of the sample table, with each kind of line that it has.
printf 'l I 1 |\nO 0\nm rn\nw vv\nd cl\na а\no о\nN Ν\nv ν\nY Υ\nu υ\ni iU+0307\nị ịU+0307\n' > table
: > none
seq -f 'staff%.0fx' 0 999 > guarded
seq -f 'staff%.0fxer' 0 999 > innocent

seq -f 'the_quick_brown_fox_the_quick_brown_fox_the_quick_brown_fox%.0f' 10000 19999 > queue
head -n 5000 queue > existing
timeout 20 "$PROGRAM" --table table --existing existing --reserved none \
  --guarded guarded --innocent innocent queue > out
test "$(grep -c ': accepted ' out)" = 5000
test "$(grep -c '^  free: ' out)" = 5000
