#!/bin/sh
# Tests the output and exit codes of the built program, $PROGRAM. It runs in an empty folder.
set -eu

# Runs a command, saves what it prints in the files out and err, and checks its exit code.
expect_exit() {
  expected_code=$1
  shift
  code=0
  "$@" > out 2> err || code=$?
  if [ "$code" != "$expected_code" ]; then
    echo "$*: expected exit code $expected_code, but got $code: $(cat err)"
    exit 1
  fi
}

expect_text() {
  grep -qF -- "$2" "$1" || { echo "expected '$2' in $1, but got: $(cat "$1")"; exit 1; }
}

rule='--web top --top-flange center --bottom-flange center'

printf 'ST\nSI\n' > short.nc1
expect_exit 1 "$PROGRAM" short.nc1 $rule
expect_text out 'line 2: the file ends without EN'

# Far more than a real beam has: 20,000 holes, against 500 round openings and a 1,000-point outline.
awk 'BEGIN {
  print "ST"
  count = split("1 1 1 B1 S355 1 HEB400 I 100000 400 300 24 13.5 27 155 1.9 0 0 0 0", fields, " ")
  for (i = 1; i <= count; i++) print "  " fields[i]
  print "BO"
  for (i = 0; i < 20000; i++) print "  v " (100 + i * 4) "o 60 3"
  print "  v 100o 200 22"
  print "AK"
  for (i = 0; i <= 1000; i++) print "  v " (i * 100) "o " (i % 2 * 10)
  print "  100000 400\n  0 400\n  0 0"
  for (i = 0; i < 500; i++) {
    x = 100 + i * 190
    print "IK\n  v " x "o 150 50\n  " x " 250 50\n  " x " 150"
  }
  print "EN"
}' > large.nc1
expect_exit 1 "$PROGRAM" large.nc1 $rule
expect_text out 'line 20023: the hole at x 100.00, y 200.00 is off the web'
expect_text out 'REJECTED for 1 problem'

# One notch has every hole judged twice. This one takes the first three.
awk '$0 == "  0 0" { print "  110 60t 5" } { print }' large.nc1 > notched.nc1
expect_exit 1 "$PROGRAM" notched.nc1 $rule
expect_text out 'line 25: the hole at x 108.00, y 60.00 may be off the web: the notches of'
expect_text out 'REJECTED for 4 problems, with 1 item unchecked'

# Each hole is measured to every contour, both ways, and to every hole before it. They're 4 mm apart.
# A last one repeats the first that's clear of the notch.
awk '$0 == "AK" { print "  v 116o 60 3" } { print }' notched.nc1 > crowded.nc1
expect_exit 1 "$PROGRAM" crowded.nc1 $rule --edge-distance 2 --root-gap 7.5 --spacing 1.33
expect_text out 'line 26: the hole at x 112.00, y 60.00 is too near the outer contour from line 20025: 2.00 mm'
expect_text out 'line 20024: the hole at x 116.00, y 60.00 is too near the hole on line 27: 0.00 mm'
expect_text out 'REJECTED for 6 problems, with 1 item unchecked'

# Every line is waived. The two shortfalls go, and the four holes that may not be on the steel stay.
expect_exit 1 "$PROGRAM" crowded.nc1 $rule --edge-distance 2 --root-gap 7.5 --spacing 1.33 \
  --waive "$(awk '{ printf "%d,", NR } END { print 999999999 }' crowded.nc1)"
expect_text out 'line 25: only a lack of clearance can be waived'
expect_text out 'line 20024: the hole at x 116.00, y 60.00 is too near the hole on line 27: 0.00 mm'
expect_text out 'line 999999999: nothing to waive'
expect_text out 'REJECTED for 4 problems, with 2 problems waived and 1 item unchecked'

# Each side is compared with every earlier one. Of these 20,000, none meets one until the very end.
{
  sed '/^BO$/,$d' large.nc1
  awk 'BEGIN {
    print "AK"
    for (i = 0; i <= 20000; i++) print "  v " (i * 5) "o " (i % 2 * 10)
    print "  100000 400\n  5 400\n  5 5\n  0 0\nEN"
  }'
} > tangled.nc1
expect_exit 1 "$PROGRAM" tangled.nc1 $rule
expect_text out 'line 20025: the contour meets itself: the side from here crosses or touches the side from line 23'
expect_text out 'REJECTED for 1 problem'

expect_exit 2 "$PROGRAM" missing $rule
expect_text err 'no such file or folder'

expect_exit 0 "$PROGRAM" --help
expect_text out usage
