#!/bin/sh
# Very large letters on a board that's all stuck on are refused for its faults, with a repair list.
set -e

# Prints a font of 26 square letters. A is a hollow box, and each other is solid but for one lamp.
font() {
  awk -v size="$1" 'BEGIN {
    print "name giant\nletter-gap 1 1 1\nword-gap 3 3 3\nline-gap 1 1"
    for (i = 0; i < 26; i++) {
      printf "letters %c\n", 65 + i
      for (y = 0; y < size; y++) {
        row = ""
        for (x = 0; x < size; x++) {
          is_inside = x > 0 && y > 0 && x < size - 1 && y < size - 1
          row = row ((i == 0 ? is_inside : x == i && y == 1) ? "." : "#")
        }
        print row
      }
    }
  }'
}

repeated() { yes "$1" | head -n "$2" | tr -d '\n'; }

# Takes the letters' size, and how many As the board has room for.
expect_faults_blamed() {
  font "$1" > font
  word=$(repeated A "$2")
  yes "$(repeated '*' $((($1 + 1) * $2)))" | head -n "$1" > map
  code=0
  "$PROGRAM" map "$word" --font font --repairs 2 > out 2> err || code=$?
  grep -q 'refused: no layout is readable with these faults' err || { cat err; exit 1; }
  [ "$code" = 1 ]
  [ "$(grep -c "^[12]\. Row .* (stuck on): helps, but isn't enough$" out)" = 2 ]
}

expect_faults_blamed 64 30

tr '*' . < map > healthy
"$PROGRAM" healthy "$word" --font font --repairs 0 > out
grep -q "^Row 1, column 1: $word$" out
