#!/bin/sh
# On the real clock, a lamp that never came gets C1, with a deadline 120 days after its charge.
set -eu
codes=$(dirname "$0")/../codes.json

day() { python3 -c "import datetime as d; print(d.date.today() + d.timedelta($1))"; }

charged=$(day -40)
deadline=$(day 80)
printf '%s\n' "$charged" 49.90 'Lamp Shop' 1 y "$(day -20)" y 'It never came.' 1 |
  "$PROGRAM" "$codes" > out 2> questions
grep -qx 'Code: C1 (Goods or services not received)' out
grep -qx "Filing deadline: $deadline" out
