#!/bin/sh
# Tests the output and exit codes of the built program, $PROGRAM. It runs in an empty folder.
set -e

expect_exit() {
  expected_code=$1
  shift
  code=0
  "$PROGRAM" "$@" > out 2> err || code=$?
  [ "$code" = "$expected_code" ] || { echo "$*: exit code $code: $(cat err)"; exit 1; }
}

printf '%s\n' x.... ..... ..... ..... ..... > map
printf '%s\n' .###. ..#.. ..#.. ..#.. ..#.. > expected
expect_exit 0 map T
head -n 5 out | diff expected -

expect_exit 1 map TOO LONG
[ ! -s out ]
expect_exit 2 missing T
if [ -w /dev/full ]; then
  code=0
  "$PROGRAM" map T > /dev/full 2> err || code=$?
  [ "$code" = 3 ] || { echo "lost output: exit code $code: $(cat err)"; exit 1; }
fi

expect_exit 0 --help
grep -q usage out
grep -q 'ties two words' out
grep -q 'quoted' out
grep -q -e '--columns A-B' out
