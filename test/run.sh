#!/bin/sh
# Tests the output and exit codes of the built program, $PROGRAM. It runs in an empty folder.
set -eu

check() { "$PROGRAM" --table table --existing existing --reserved reserved "$@"; }

echo 'm rn' > table
echo 'José' > existing
echo 'admin' > reserved
printf 'Zoë\nadrnin\nJose\314\201\n' | check > out
diff - out <<'END'
1: accepted Zoë
2: refused adrnin
  looks like the reserved word admin
  at 3, passes for m: U+0072 LATIN SMALL LETTER R, U+006E LATIN SMALL LETTER N
  free: adrnin2 adrnin3 adrnin4
3: refused José
  looks like the existing name José
  free: José2 José3 José4
END

code=0
check missing 2> err || code=$?
test "$code" = 2
grep -q 'no such file or folder' err
