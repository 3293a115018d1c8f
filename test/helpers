# What the scripts here and in slow/ share.

long_message='CRASH AHEAD RIGHT LANE CLOSED 2 MILES USE EXIT 42 FOR AIRPORT EXPECT DELAYS OF 20 MINUTES'

# Prints a map of the given width and height, on which one lamp in so many has failed, and one
# fault in so many is stuck on. The last argument is a seed.
worn_board() {
  awk -v width="$1" -v height="$2" -v one_in="$3" -v stuck_one_in="$4" -v state="$5" 'BEGIN {
    for (y = 0; y < height; y++) {
      row = ""
      for (x = 0; x < width; x++) {
        state = state * 16807 % 2147483647
        row = row (state % one_in ? "." : int(state / one_in) % stuck_one_in ? "x" : "*")
      }
      print row
    }
  }'
}

# Prints a map of 400 by 96, with the top five lamps of its last column stuck on. The block's lamps
# are dead, from its first column to its last, and from its first row to its last.
block() {
  awk -v left="$1" -v right="$2" -v top="$3" -v bottom="$4" 'BEGIN {
    for (y = 1; y <= 96; y++) {
      row = ""
      for (x = 1; x <= 400; x++) {
        is_dead = x >= left && x <= right && y >= top && y <= bottom
        row = row (is_dead ? "x" : y <= 5 && x == 400 ? "*" : ".")
      }
      print row
    }
  }'
}

# A technician waits for the repair list, so a dead block may not make it much slower than the frame.
# This allows ten times the frame's processor time, which holds on any machine, and 5 s more.
expect_prompt_list() {
  ("$PROGRAM" map "$@" --repairs 0 > frame; times) > used
  limit=$(awk 'NR == 2 { split($1, t, /[ms]/); print int(10 * (60 * t[1] + t[2])) + 5 }' used)
  (ulimit -t "$limit"; "$PROGRAM" map "$@" > out) || { echo "no list in $limit s: $*"; exit 1; }
  [ "$(grep -c '^[1-5]\. Row ' out)" = 5 ]
}

expect_only_stray_lights() {
  [ "$(grep -c 'column 400 (stuck on): puts out a stray light$' out)" = 5 ]
}
