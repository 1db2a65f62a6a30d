#!/bin/sh
# Encodes the demo's curved, open jaw with no cage.
set -e

python3 "$(dirname "$0")/../demo/make_jaw.py"
"$PROGRAM" encode jaw.ply -t 0.01 -o model -m map.ply > report
test "$(wc -c < model)" -le 70000

# Little more than a strip at each open end is kept as triangles.
test "$(awk '$1 == "stored" { print $4 }' report)" -le 2000

# A cage of few faces still follows the jaw, so that nearly all of it is in reach.
"$PROGRAM" cage jaw.ply -t 0.05 -o cage.ply --faces 501
"$PROGRAM" encode jaw.ply cage.ply -t 0.05 -o model -m map.ply > report
grep -q '^cage  *501 faces' report
test "$(awk '$1 == "unreached" { print $2 }' report)" -le 3000
