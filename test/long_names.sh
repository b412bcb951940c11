#!/bin/sh
# Runs requests of up to 64 characters past 1,000 guarded names and 1,000 innocent words, in the
# built program. Half are members already, so their alternatives are searched too.
set -eu

# Takes the number of requests, and what they begin with.
check() {
  echo "$2"
  seq -f "$2%.0f" 10000 $((9999 + $1)) > queue
  head -n $(($1 / 2)) queue > existing
  timeout 20 "$PROGRAM" --table table --existing existing --reserved none \
    --guarded guarded --innocent innocent queue > out
  test "$(grep -c ': accepted ' out)" = $(($1 / 2))
  test "$(grep -c '^  free: ' out)" = $(($1 / 2))
}

# This is part of the sample table, with each kind of line that it has.
printf 'l I 1 |\nO 0\nm rn\nw vv\nd cl\na а\no о\nN Ν\nv ν\nY Υ\nu υ\ni iU+0307\nị ịU+0307\n' > table
: > none
seq -f 'staff%.0fx' 0 999 > guarded
seq -f 'staff%.0fxer' 0 999 > innocent

check 10000 the_quick_brown_fox_the_quick_brown_fox_the_quick_brown_fox

# Names with accents, in other scripts, or with marks in another style.
check 1000 nguyễn_thị_hồng_nhung_nguyễn_thị_hồng_nhung_nguyễn_thị_hồng
check 1000 дмитрий_иванович_менделеев_дмитрий_иванович_менделеев_дмитр
check 1000 ﾄﾞﾗｺﾞﾝ_ﾎﾞｰﾙ_ﾄﾞﾗｺﾞﾝ_ﾎﾞｰﾙ_ﾄﾞﾗｺﾞﾝ_ﾎﾞｰﾙ_ﾄﾞﾗｺﾞﾝ_ﾎﾞｰﾙ_ﾄﾞﾗｺﾞﾝ_ﾎﾞｰﾙ

# Names that nearly have a match all along, or have matches that are excused.
check 2000 staff1_staff2_staff3_staff4_staff5_staff6_staff7_staff8_sta
check 2000 staff7xer_of_the_quick_brown_fox_and_the_lazy_staff42xer_no

# A table that makes punctuation pass for accents, and has sequences of common letters.
printf "' U+0301\n_ U+0323\nrn nn\ncl ci\n" >> table
check 1000 nguyễn_thị_hồng_nhung_nguyễn_thị_hồng_nhung_nguyễn_thị_hồng
