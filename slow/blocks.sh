#!/bin/sh
# Times the repair list on boards with dead blocks. Run it by its whole path in an empty folder, with
# the built program in $PROGRAM.
set -e
. "$(dirname "$0")/../test/helpers"

# The standard font, at three times its size.
awk '/-gap/ { for (i = 2; i <= NF; i++) $i *= 3 }
  /^[.# ]+$/ { gsub(/[.#]/, "&&&"); print; print }
  { print }' "$(dirname "$0")/../fonts/standard.font" > big.font

short='RIGHT LANE CLOSED AHEAD MERGE LEFT'
block 177 224 1 96 > map
expect_prompt_list "$short" --font big.font
expect_only_stray_lights

# The same goes for a large block that's anywhere, so long as the message can be shown.
state=1
draw() { state=$((state * 16807 % 2147483647)); drawn=$((state / 7 % $1)); }
for _ in 1 2 3 4; do
  draw 100; width=$((100 + drawn))
  draw 48; height=$((48 + drawn))
  draw $((399 - width)); left=$((1 + drawn))
  draw $((97 - height)); top=$((1 + drawn))
  block "$left" $((left + width - 1)) "$top" $((top + height - 1)) > map
  expect_prompt_list "$long_message"
done
