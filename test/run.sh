#!/bin/sh
# Tests the output and exit codes of the built program, $PROGRAM. It runs in an empty folder.
set -e

printf '.x\n*.\n' > map
printf '..\n#.\n' > expected
"$PROGRAM" map > out
diff expected out
