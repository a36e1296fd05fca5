#!/bin/sh
# Grows the largest mobile with the built program, $PROGRAM. It takes about 20 s, 1.5 GB of memory
# and 8 GB of disk.
set -eu

folder=$(mktemp -d)
trap 'rm -r "$folder"' EXIT

summary=$("$PROGRAM" "$folder/largest.pdf" -n 100000 --seed 4)
[ "$summary" = "Mobile 4 has 100,000 creatures on 40,000 sticks." ]
[ "$(tail -n 1 "$folder/largest.pdf")" = "%%EOF" ]
