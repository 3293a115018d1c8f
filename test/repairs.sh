#!/bin/sh
# Compares the repair list for a board of a real size, in the built-in fonts, with repairing each of
# its faulty lamps in turn and running the program afresh.
set -e

message='ROAD WORK AHEAD USE LEFT LANE'
awk 'BEGIN {
  state = 7
  for (y = 0; y < 27; y++) {
    row = ""
    for (x = 0; x < 96; x++) {
      state = state * 16807 % 2147483647
      row = row (state % 30 ? "." : int(state / 30) % 3 ? "x" : "*")
    }
    print row
  }
}' > map

# Prints the map with the lamp at a row and a column repaired.
repaired() { sed "$1s/././$2" map; }

# Prints the penalty, row and column of the best single repair. A tie goes to reading order.
best_repair() {
  awk '{ for (x = 1; x <= length; x++) if (substr($0, x, 1) != ".") print NR, x }' map |
    while read -r row column; do
      repaired "$row" "$column" > trial
      echo "$("$PROGRAM" trial "$message" --repairs 0 | sed -n 's/^Penalty: //p') $row $column"
    done | sort -k1,1n -k2,2n -k3,3n | sed -n 1p
}

"$PROGRAM" map "$message" --repairs 5 > out
sed -n 's/^[1-5]\. Row \([0-9]*\), column \([0-9]*\) .* lowers the penalty to \([0-9]*\)$/\3 \1 \2/p' \
  out > listed

for _ in 1 2 3 4 5; do
  best_repair > best
  cat best >> expected
  read -r _ row column < best
  repaired "$row" "$column" > next
  mv next map
done

diff expected listed
