#!/bin/sh
# Runs the built program, $PROGRAM, on a tiny scan. It starts in an empty folder.
set -e

printf 'v 0 0 0\nv 4 0 0\nv 0 4 0\nf 1 2 3\n' > scan.obj
printf 'v 0 0 1\nv 4 0 1\nv 0 4 1\nf 1 2 3\n' > cage.obj
"$PROGRAM" encode scan.obj cage.obj -t 0.5 -o model -m map.ply > report
grep -q '1 height-coded, 0 fallback' report
"$PROGRAM" decode model -o back.obj
grep -qx 'v 4 0 0' back.obj

# A link to the scan is still the scan.
cp scan.obj original.obj
ln -s scan.obj link
code=0
"$PROGRAM" encode scan.obj cage.obj -t 0.5 -o link -m map.ply 2> error || code=$?
test "$code" = 2
cmp scan.obj original.obj

# The report would follow the model down the pipe.
"$PROGRAM" encode scan.obj cage.obj -t 0.5 -o /dev/stdout -m map.ply 2> error | cat > piped
test ! -s piped
grep -qx 'relief: /dev/stdout is standard output, where the report goes' error
