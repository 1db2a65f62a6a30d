#!/bin/sh
# Encodes the demo's tooth in its own cage, but with that in meters. slow/unsuited_cages.py measures
# the memory that this and others like it take.
set -e

python3 "$(dirname "$0")/../demo/make_tooth.py"
"$PROGRAM" cage tooth.ply -t 0.002 -o fine.obj
awk '$1 == "v" { print "v", $2 / 1000, $3 / 1000, $4 / 1000; next } { print }' fine.obj > meters.obj

timeout 30 "$PROGRAM" encode tooth.ply meters.obj -t 0.01 -o model -m map.ply > report
grep -q '^stored  *0 heights, 479689 ordinary triangles' report
test "$(grep -c '^fallback' report)" = "$(grep -c '^f' meters.obj)"
"$PROGRAM" decode model -o back.stl
