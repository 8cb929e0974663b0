#!/bin/sh
# A tick's work has to grow with the scenario's size, and not with its square. This run takes a
# second or two, and would take minutes if a list were searched once for each item of another.
set -eu
ulimit -t 20

echo '{"ticks": 16010, "machines": [{"name": "pool", "cpus": 8000, "memory": 8000}],
  "teams": [{"name": "t0", "cpus": 1, "memory": 1, "tasks": 8000, "duration": 99999}]}' > scenario.json
"$PROGRAM" --quiet scenario.json > out || { echo "8000 tasks on one machine: exit code $?"; exit 1; }
grep -qE '^t0 +8000 +8000 ' out
