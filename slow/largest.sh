#!/bin/sh
# Grows the largest mobile with the built program, $PROGRAM. Each run takes about 20 s, 1.5 GB of
# memory and up to 8 GB of disk.
set -eu

folder=$(mktemp -d)
trap 'rm -r "$folder"' EXIT

summary=$("$PROGRAM" "$folder/largest.pdf" -n 100000 --seed 4)
[ "$summary" = "Mobile 4 has 100,000 creatures on 40,000 sticks." ]
[ "$(tail -n 1 "$folder/largest.pdf")" = "%%EOF" ]

# These materials give the largest weights and the most pages of strips.
summary=$("$PROGRAM" /dev/null -n 100000 --seed 4 --stick-length 600 --ten-sticks 300 --card-weight 1500)
[ "$summary" = "Mobile 4 has 100,000 creatures on 40,000 sticks." ]

# The largest punch regrows the most creatures.
summary=$("$PROGRAM" /dev/null -n 100000 --seed 4 --eye-punch 6)
[ "$summary" = "Mobile 4 has 100,000 creatures on 40,000 sticks." ]
