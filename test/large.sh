#!/bin/sh
# Runs edits far larger than a feature film through the built program, $PROGRAM.
set -eu

# Draws 50,000 cuts of 40 frames on one line, from frame $1. A logo hides 20 frames of each.
draw() {
  awk -v start="$1" 'BEGIN {
    printf "frame "
    for (i = 0; i <= 50000; i++) printf "%-20d", start + i * 40
    printf "\nV2    "
    for (i = 0; i < 50000; i++) printf "     [logo 101]     "
    printf "\nV1    "
    for (i = 0; i < 50000; i++) printf "%-19s]", "[sh" i " 1001"
    printf "\n"
  }'
}

expect_last_line() {
  expected=$1
  shift
  "$PROGRAM" "$@" > out
  [ "$(tail -n 1 out)" = "$expected" ] || { echo "$*: got $(tail -n 1 out)"; exit 1; }
}

draw 0 > wide
draw 86400 > moved
expect_last_line '1,000,020 frames seen, 2,600,036 needed with 8 spare at each end.' list wide
expect_last_line 'No new work, and every frame is still needed.' compare wide moved

# The longest clip that a ruler allows, and a whole day at 24 frames a second played at double speed.
printf 'frame 0           999999999\nV1    [a 0       ]\n' > longest
printf 'frame 0           2073600\nV1    [a 0 200%%  ]\n' > fast
expect_last_line '999,999,999 frames seen, 1,000,000,007 needed with 8 spare at each end.' list longest
expect_last_line '0 frames of new work (0 seen), 997,926,399 no longer needed.' compare longest fast -s 0

# Stretches: half of the wide edit, the longest there is, and a moment of the longest fast clip.
printf 'frame 0           999999999\nV1    [a 0 200%%  ]\n' > longest_fast
expect_last_line '500,020 frames seen, 1,300,036 needed with 8 spare at each end.' list wide --during 1000000-999999999
expect_last_line 'No new work, and every frame is still needed.' compare wide moved --during 0-999999
expect_last_line '999,999,999 frames seen, 1,000,000,007 needed with 8 spare at each end.' list longest --during 0-999999999
expect_last_line '10 frames seen, 35 needed with 8 spare at each end.' list longest_fast --during 999999989-999999999
expect_last_line '0 frames of new work (0 seen), 997,926,399 no longer needed.' compare longest fast -s 0 --during 0-999999999

# Sheets of 100,000 lines: two for each shot of the wide edit, and then all for one shot, backward.
awk 'BEGIN {
  for (i = 0; i < 50000; i++) print "done sh" i " 1001-1018,1031\nfilmed sh" i " 1001-1044"
}' > many
awk 'BEGIN { for (i = 99999; i >= 0; i--) print "done a " i * 10000 "-" i * 10000 + 8999 }' > one
# Each shot shows 1001-1010 and 1031-1040, so 1024-1030 and 1032-1044 are new. The logo adds 36.
expect_last_line '1,000,036 frames of new work (450,020 seen), 0 no longer needed.' todo wide many
expect_last_line '99,999,999 frames of new work (99,999,999 seen), 0 no longer needed.' todo longest one -s 0

# Every shot but the logo is warned of, and no warning is dropped.
echo 'filmed logo 0-999' > logo
expect_last_line '2,600,036 frames of new work (1,000,020 seen), 0 no longer needed.' todo wide logo 2> err
[ "$(grep -c "has no 'filmed' line" err)" = 50000 ] || { echo 'some warnings are missing'; exit 1; }

"$PROGRAM" todo longest one --least 8 --as-done > finished
cat finished >> one
expect_last_line 'No new work, and every frame is still needed.' todo longest one --least 8

# The longest plain range, 100,000 times over, and the fast clip's day as one stepped range.
awk 'BEGIN { for (i = 0; i < 100000; i++) print "done a 0-999999999" }' > whole
echo 'done a 0-4147198x2' > stepped
expect_last_line '0 frames of new work (0 seen), 1 no longer needed.' todo longest whole -s 0
expect_last_line 'No new work, and every frame is still needed.' todo fast stepped
