#!/bin/sh
# A technician waits for the repair list, so a dead block may not make it much slower than the frame.
# They're compared by processor time, which holds on any machine.
set -e

# Prints a map of 400 by 96, with the top five lamps of its last column stuck on. The block's lamps
# are dead, from its first column to its last, and from its first row to its last.
block() {
  awk -v left="$1" -v right="$2" -v top="$3" -v bottom="$4" 'BEGIN {
    for (y = 1; y <= 96; y++) {
      row = ""
      for (x = 1; x <= 400; x++) {
        is_dead = x >= left && x <= right && y >= top && y <= bottom
        row = row (is_dead ? "x" : y <= 5 && x == 400 ? "*" : ".")
      }
      print row
    }
  }'
}

# Allows ten times as long as the frame alone takes, and 5 s more.
expect_prompt_list() {
  ("$PROGRAM" map "$@" --repairs 0 > frame; times) > used
  limit=$(awk 'NR == 2 { split($1, t, /[ms]/); print int(10 * (60 * t[1] + t[2])) + 5 }' used)
  (ulimit -t "$limit"; "$PROGRAM" map "$@" > out) || { echo "no list in $limit s: $*"; exit 1; }
  [ "$(grep -c '^[1-5]\. Row ' out)" = 5 ]
}

expect_only_stray_lights() {
  [ "$(grep -c 'column 400 (stuck on): puts out a stray light$' out)" = 5 ]
}

# The standard font, at three times its size.
awk '/-gap/ { for (i = 2; i <= NF; i++) $i *= 3 }
  /^[.# ]+$/ { gsub(/[.#]/, "&&&"); print; print }
  { print }' "$(dirname "$0")/../fonts/standard.font" > big.font

short='RIGHT LANE CLOSED AHEAD MERGE LEFT'
long='CRASH AHEAD RIGHT LANE CLOSED 2 MILES USE EXIT 42 FOR AIRPORT EXPECT DELAYS OF 20 MINUTES'

block 177 224 1 96 > map
expect_prompt_list "$short" --font big.font
expect_only_stray_lights

block 1 200 1 96 > map
expect_prompt_list "$long"
expect_only_stray_lights

# The same goes for a large block that's anywhere, so long as the message can be shown.
state=1
draw() { state=$((state * 16807 % 2147483647)); drawn=$((state / 7 % $1)); }
for _ in 1 2 3 4; do
  draw 100; width=$((100 + drawn))
  draw 48; height=$((48 + drawn))
  draw $((399 - width)); left=$((1 + drawn))
  draw $((97 - height)); top=$((1 + drawn))
  block "$left" $((left + width - 1)) "$top" $((top + height - 1)) > map
  expect_prompt_list "$long"
done
