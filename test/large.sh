#!/bin/sh
# Runs edits far larger than a feature film through the built program, $PROGRAM.
set -eu

# Draws 50,000 cuts of 40 frames on one line, from frame $1. A logo hides 20 frames of each.
draw() {
  awk -v start="$1" 'BEGIN {
    printf "frame "
    for (i = 0; i <= 50000; i++) printf "%-20d", start + i * 40
    printf "\nV2    "
    for (i = 0; i < 50000; i++) printf "     [logo 101]     "
    printf "\nV1    "
    for (i = 0; i < 50000; i++) printf "%-19s]", "[sh" i " 1001"
    printf "\n"
  }'
}

expect_last_line() {
  expected=$1
  shift
  "$PROGRAM" "$@" > out
  [ "$(tail -n 1 out)" = "$expected" ] || { echo "$*: got $(tail -n 1 out)"; exit 1; }
}

draw 0 > wide
draw 86400 > moved
expect_last_line '1,000,020 frames seen, 2,600,036 needed with 8 spare at each end.' list wide
expect_last_line 'No new work, and every frame is still needed.' compare wide moved

# The longest clip that a ruler allows, and a whole day at 24 frames a second played at double speed.
printf 'frame 0           999999999\nV1    [a 0       ]\n' > longest
printf 'frame 0           2073600\nV1    [a 0 200%%  ]\n' > fast
expect_last_line '999,999,999 frames seen, 1,000,000,007 needed with 8 spare at each end.' list longest
expect_last_line '0 frames of new work (0 seen), 997,926,399 no longer needed.' compare longest fast -s 0
