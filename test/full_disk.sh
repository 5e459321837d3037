#!/bin/sh
# Runs README.md's example with standard output on a full disk.
set -eu
codes=$(dirname "$0")/../codes.json
[ -c /dev/full ] || { echo "there's no /dev/full" > "$SKIP_FILE"; exit 0; }

call() {
  printf '%s\n' "$(date +%F)" 49.90 'Lamp Shop' 2 1 y 'I was charged twice.' 1 | "$PROGRAM" "$codes"
}

call > report 2> questions
[ "$(head -n 1 report)" = 'Code: P1 (Duplicate charge)' ]
[ "$(tail -n 1 report)" = '  I was charged twice.' ]

status=0
call > /dev/full 2> seen || status=$?
[ "$status" = 3 ]
echo "intake: the report couldn't be written: \"standard output\": the disk is full" > why
cat questions why report | diff - seen
