#!/bin/sh
# Runs 10,000 requests past 1,000 guarded names and 1,000 innocent words, in the built program.
set -eu

check() {
  timeout 60 "$PROGRAM" --table table --existing none --reserved none \
    --guarded guarded --innocent innocent queue > out
}

printf 'm rn nn\nl I 1\na а\n' > table
: > none
{ seq -f 'admin%.0fx' 500; seq -f 'админ%.0fя' 500; } > guarded
{ seq -f 'badmin%.0fx' 500; seq -f 'бадмин%.0fя' 500; } > innocent

# In each script, 500 requests have a match that counts, and 500 have one that's excused.
for form in 'the_ad.rnin%.0fx' 'Badmin%.0fx_fan' 'наш_aдмйн%.0fя' 'Бадмин%.0fя_фан'; do
  seq -f "$form" 2500
done > queue
check
test "$(grep -c ': accepted ' out)" = 9000
test "$(grep -c 'reads as the guarded name' out)" = 1000

# The slowest requests are mostly marks or invisible characters, whose runs can't share any work.
for filler in '\314\201' '\302\264' '\342\200\213'; do
  half=$(yes "$(printf "$filler")" | head -n 28 | tr -d '\n')
  echo "x${half}admin7x${half}"
done > queue
check
test "$(grep -c 'at 30 to 36, reads as the guarded name admin7x' out)" = 3
