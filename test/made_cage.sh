#!/bin/sh
# Encodes the demo's tooth with no cage.
set -e

demo="$(dirname "$0")/../demo"

python3 "$demo/make_tooth.py"
for limit in 0.002:170000 0.01:30000 0.05:8500; do
  "$PROGRAM" encode tooth.ply -t "${limit%:*}" -o one -m one.ply > one.report
  test "$(wc -c < one)" -le "${limit#*:}"
  cp one "${limit%:*}.frm"
done

# README.md's first example has 100,670 triangles.
"$PROGRAM" decode 0.01.frm -o back.stl
test "$(wc -c < back.stl)" = 5033584

# Two steps give the same, on any number of cores.
STET_CORES=1 "$PROGRAM" cage tooth.ply -t 0.05 -o made.obj > printed
test ! -s printed
"$PROGRAM" encode tooth.ply made.obj -t 0.05 -o two -m two.ply > two.report
cmp one two
cmp one.ply two.ply
cmp one.report two.report

# A link to the scan is still the scan.
ln tooth.ply link.ply
code=0
"$PROGRAM" cage tooth.ply -t 0.05 -o link.ply 2> error || code=$?
test "$code" = 2

# Watertight means that each edge is used once in each direction.
python3 "$demo/make_tooth.py" --intact
"$PROGRAM" encode tooth.ply -t 0.01 -o one -m one.ply > one.report
"$PROGRAM" decode one -o back.obj
awk '
  $1 == "f" { uses[$2, $3]++; uses[$3, $4]++; uses[$4, $2]++; faces++ }
  END {
    for (edge in uses) {
      split(edge, ends, SUBSEP)
      if (uses[edge] != 1 || !((ends[2], ends[1]) in uses)) exit 1
    }
    exit faces == 0
  }' back.obj
