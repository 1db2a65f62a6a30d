#!/bin/sh
# Encodes and decodes a scan of over four million triangles.
set -e

python3 "$(dirname "$0")/../demo/make_tooth.py" --cells 600
"$PROGRAM" encode tooth.ply cage.obj -t 0.002 -o model -m map.ply > report
"$PROGRAM" decode model -o back.ply
grep -q '4317464 triangles' report
test "$(wc -c < model)" -lt 300000
"$PROGRAM" decode model -o back.stl
faces=$(head -n 8 back.ply | sed -n 's/^element face //p')
test "$(wc -c < back.stl)" = $((84 + 50 * faces))

# At nearly the largest tolerance, the whole tooth rounds to a few points.
timeout 120 "$PROGRAM" encode tooth.ply cage.obj -t 30 -o model -m map.ply > report

code=0
timeout 120 "$PROGRAM" encode tooth.ply cage.obj -t 1000 -o model -m map.ply 2> error || code=$?
test "$code" = 2
grep -q 'diagonal of 30\.' error
rm tooth.ply map.ply back.ply back.stl
