#!/bin/sh
# Compares the repair list for a board of a real size, in the built-in fonts, with repairing each of
# its faulty lamps in turn and running the program afresh.
set -e
. "$(dirname "$0")/helpers"

message='ROAD WORK AHEAD USE LEFT LANE'
worn_board 96 27 30 3 7 > map

# Prints the map with the lamp at a row and a column repaired.
repaired() { sed "$1s/././$2" map; }

# Prints the penalty, row and column of the best single repair. A tie goes to reading order.
best_repair() {
  awk '{ for (x = 1; x <= length; x++) if (substr($0, x, 1) != ".") print NR, x }' map |
    while read -r row column; do
      repaired "$row" "$column" > trial
      echo "$("$PROGRAM" trial "$message" --repairs 0 | sed -n 's/^Penalty: //p') $row $column"
    done | sort -k1,1n -k2,2n -k3,3n | sed -n 1p
}

"$PROGRAM" map "$message" --repairs 5 > out
sed -n 's/^[1-5]\. Row \([0-9]*\), column \([0-9]*\) .* lowers the penalty to \([0-9]*\)$/\3 \1 \2/p' \
  out > listed

for _ in 1 2 3 4 5; do
  best_repair > best
  cat best >> expected
  read -r _ row column < best
  repaired "$row" "$column" > next
  mv next map
done

diff expected listed
