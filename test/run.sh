#!/bin/sh
# Runs the built program, $PROGRAM, on the sample codes. It starts in an empty folder.
set -eu
codes=$(dirname "$0")/../codes.json

"$PROGRAM" "$codes" > out
grep -qx 'C1 Goods or services not received' out
