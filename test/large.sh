#!/bin/sh
# Runs a large site, and some huge requests, through the built program.
set -eu

check() {
  timeout "${1:-120}" "$PROGRAM" --table table --existing existing --reserved reserved ${2:-} \
    queue > out
}

repeat() { yes "$(printf "$1")" | head -n "$2" | tr -d '\n'; }

printf 'm rn nn\nl I 1\n' > table
echo admin > reserved

# Half of these requests imitate a member.
{ seq -f 'member%.0f' 50000; seq -f 'Гость%.0f' 50000; } > existing
{ seq -f 'rnember%.0f' 47501 52500; seq -f 'гость%.0f' 47501 52500; } > queue
check
test "$(grep -c ': accepted ' out)" = 5000
test "$(grep -c '^  free: ' out)" = 5000

# Members are protected at any length. One has a stack of 400,000 accents in the worst order for
# normalizing, and the other is imitated by the longest request there can be.
{ printf x; repeat '\314\201' 200000; repeat '\314\243' 200000; echo; } > existing
{ repeat '\342\200\213' 100000; repeat rn 64; } >> existing
repeat m 64 > queue
check
test "$(grep -c 'passes for rn' out)" = 64

# Requests of a million characters, of the kinds that are slowest to rewrite, to describe and to
# normalize. Each takes a few seconds at most, and gets the same three lines.
echo 'w vv uu' > table
: > existing
for halves in 'vu w' 'a \314\201' '\314\201 \314\243' '\341\276\202 \360\235\205\240' '\357\267\272 \342\200\213'; do
  { repeat "${halves% *}" 500000; repeat "${halves#* }" 500000; } > queue
  check 20
  printf '1: refused\n  the name is longer than 64 characters\n  free: user user2 user3\n' | cmp - out
done

# With --plain, a million ligatures aren't respelled.
repeat '\357\254\203' 1000000 > queue
check 20 --plain
printf '1: refused\n  the name is longer than 64 characters\n  free: user user2 user3\n' | cmp - out

# 10,000 requests of 64 characters, mostly in full width. The second half repeat the first.
wide=$(repeat '\357\275\201' 60)
seq -f "${wide}%.0f" 5000 9999 > half
cat half half > queue
check 120 --plain
test "$(grep -c ': accepted a\{60\}[0-9]*$' out)" = 5000
test "$(grep -c "^  typed as $wide" out)" = 5000
test "$(grep -c '^  free: a\{60\}[0-9]* ' out)" = 5000
