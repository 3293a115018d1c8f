#!/bin/sh
# Runs the built program on a large, worn board, and on one with a dead module. It checks its own
# frame against the rules, so a bad layout would end it with a panic.
set -e
. "$(dirname "$0")/helpers"

worn_board 400 96 100 4 1 > map
"$PROGRAM" map "$long_message" > out
[ "$(grep -c '^[.#]\{400\}$' out)" = 96 ]
[ "$(sed -n 's/^Row [0-9]*, column [0-9]*: //p' out | paste -s -d ' ' -)" = "$long_message" ]
[ "$(grep -c '^[1-5]\. Row ' out)" = 5 ]

# The word doesn't fit on either side of these 16 dead columns.
worn_board 48 7 2147483647 4 1 | sed 's/^\(.\{16\}\).\{16\}/\1xxxxxxxxxxxxxxxx/' > map
code=0
"$PROGRAM" map DETOUR --repairs 112 > out 2> err || code=$?
[ "$code" = 1 ]
grep -q 'refused: no layout is readable' err

# Making the listed repairs, up to the one that's said to be enough, lets the message be shown.
grep -q 'makes the message readable' out
sed -n '2,/makes the message readable/s/.*Row \([0-9]*\), column \([0-9]*\).*/\1s,.,.,\2/p' out > repairs
sed -f repairs map > repaired
"$PROGRAM" repaired DETOUR > out

# Three phases show each word once, in order, and no line has parts of two phrases.
phrases='CRASH AHEAD|RIGHT LANE CLOSED|USE EXIT~42||EXPECT DELAYS|20~MIN||MERGE LEFT NOW'
worn_board 400 96 100 4 1 > map
"$PROGRAM" map "$phrases" > out
[ "$(grep -c '^Phase [1-3] of 3$' out)" = 3 ]
[ "$(grep -c '^[.#]\{400\}$' out)" = 288 ]
[ "$(sed -n 's/^Row [0-9]*, column [0-9]*: //p' out | paste -s -d '|' -)" = \
  "$(echo "$phrases" | tr -s '|' | tr '~' ' ')" ]

# The most phrases that three phases have room for are in the small font, and one more is refused.
phrases=$(yes 'USE EXIT~42' | head -n 48 | paste -s -d '|' -)
"$PROGRAM" map "$phrases" --phases 3 --repairs 1 > out
[ "$(grep -c '^Row .*: USE EXIT 42$' out)" = 48 ]
code=0
"$PROGRAM" map "$phrases|NOW" --phases 3 > out 2> err || code=$?
[ "$code" = 1 ]
grep -q "font small doesn't fit the board" err

# Kept to the middle of the board, both phases light only stuck-on lamps outside those columns.
"$PROGRAM" map "$long_message || MERGE LEFT NOW" --columns 151-250 > out
grep '^[.#]\{400\}$' out | cut -c 1-150,251-400 > outside
cat map map | cut -c 1-150,251-400 | tr 'x*' '.#' | diff - outside
[ "$(sed -n 's/^Row [0-9]*, column [0-9]*: //p' out | paste -s -d ' ' -)" = "$long_message MERGE LEFT NOW" ]
