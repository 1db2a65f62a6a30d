#!/bin/sh
# Encodes a scan of over four million triangles with no cage. Run it in an empty folder, with
# $PROGRAM set to the built program.
set -e

python3 "$(dirname "$0")/../demo/make_tooth.py" --cells 600
timeout 120 "$PROGRAM" encode tooth.ply -t 0.002 -o model -m map.ply > report
test "$(wc -c < model)" -le 120000
rm tooth.ply map.ply
